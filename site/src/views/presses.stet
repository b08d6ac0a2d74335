// The track that holds a caller's presses, and the fields for the one that's selected.
import icons { Icon }
import ../rules/call { Call }
import ../rules/caller { Delay, MadePress, Press, latest_press }
import ../rules/flags { flag_of }
import ../rules/marks { mark_of }
import ../rules/menu { PhoneKey }
import ../rules/receiver { Outcome }
import ../rules/tenths { seconds }
import ../state/drag { DragButton }
import ../state/player
import ../state/screen
import ../state/trial
import ../state/viewport
import ./seconds_field { SecondsField }

pub view PressLane(call: Call, scale: Int) {
  fn place_press(event: PointerEvent) {
    made_at = (event.x / F64(scale)).round().to_int() else return
    Window.focus("press-{trial.add_press(:one, made_at - call.delay)}")
  }

  // A phone shows only a few seconds at a time.
  task show_selected {
    restart on trial.made?.id, screen.width

    await next_draw()
    if drag.is_pressed or player.is_playing { return }
    viewport.center_on(".press[aria-pressed=true]")
  }

  <div class="track" tabindex="-1">
    <div class="ground" role="presentation" on.click={place_press(event)}></div>
    if trial.press is some(press) and trial.made is some(made) {
      <div
        class="wait"
        style.left="{(made.made_at(call.delay) - press.wait) * scale}px"
        style.width="{press.wait * scale}px"
      ></div>
    }
    // Keeping them in order of id lets a press pass another without losing the focus.
    for outcome in call.outcomes.sorted_by(other => other.press.id) key outcome.press.id {
      <PressKey call={call} outcome={outcome} scale={scale}/>
    }
  </div>
}

view PressKey(call: Call, outcome: Outcome, scale: Int) {
  live press = outcome.press
  live mark = mark_of(call, outcome)
  live made_at = @press.made_at(call.delay)

  fn select() {
    trial.select_press(@press.id)
    Window.focus("press-{@press.id}")
  }

  <DragButton
    grip={:press(trial.caller.id, @press.id)}
    scale={scale}
    id="press-{@press.id}"
    class="plain press mark-{@mark.name}"
    style.left="{@made_at * scale}px"
    aria-label="{@press.phone_key.symbol} at {seconds(@made_at)}: {@mark.label}"
    aria-pressed={trial.press?.id == @press.id}
    on.click={trial.select_press(@press.id)}
    on.focus={trial.select_press(@press.id)}
    on.keydown={edit_by_key(event)}
    on.tap={select()}
  >
    {@press.phone_key.symbol}
    if flag_of(call, outcome) is not none { <span class="flag"><Icon name={icons.flag}/></span> }
  </DragButton>
}

fn edit_by_key(event: KeyEvent) {
  if event.ctrl or event.meta or event.alt { return }

  step = if event.shift { 10 } else { 1 }
  match event.key {
    "ArrowLeft" => trial.nudge_press(-step)
    "ArrowRight" => trial.nudge_press(step)
    "Delete" | "Backspace" => trial.remove_press()
    else => {
      // While a call plays, a digit dials a new press instead.
      if player.is_playing { return }
      phone_key = PhoneKey.with_symbol(event.key) else return
      trial.change_press(it => it.phone_key = phone_key)
    }
  }

  event.prevent_default()
  event.stop_propagation()
}

pub view PressFields(press: Press, made: MadePress?, delay: Delay) {
  <div class="fields">
    <label>
      "Key"
      <select
        aria-label="Key pressed"
        value={press.phone_key}
        on.change={trial.change_press(it => it.phone_key = value)}
      >
        for phone_key in PhoneKey.all {
          <option value={phone_key.name}>{phone_key.symbol}</option>
        }
      </select>
    </label>
    if made is some(moment) {
      <div class="time">
        <SecondsField
          label="Pressed at"
          tenths={moment.made_at(delay)}
          least={delay}
          most={latest_press + delay}
          usual_most={300}
          on.set={trial.move_press(value - delay)}
        />
      </div>
    }
    <button class="small ghost" on.click={trial.remove_press()}>
      <Icon name={icons.trash_2}/>"Remove press"
    </button>
  </div>
}
