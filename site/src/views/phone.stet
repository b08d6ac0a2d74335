// The caller's handset, which shows what they hear at the playhead and takes their presses.
import icons { Icon }
import ../rules/menu { PhoneKey }
import ../rules/story
import ../rules/tenths { seconds }
import ../rules/turn { Clip }
import ../state/player
import ../state/sound
import ../state/trial
import ./slider { Slider }

pub view Phone() {
  <section class="phone dark" aria-label="The caller’s phone">
    <div class="screen">
      <small class="clock">{seconds(player.now)}</small>
      <p class="caption"><Caption/></p>
    </div>
    <Slider
      aria-label="Playhead"
      aria-valuetext={seconds(player.now)}
      least={0}
      most={player.end}
      thumb={player.now}
      on.slide={player.seek(value)}
    />
    <div class="transport">
      <button
        class="ghost icon"
        aria-label="Back to the start"
        data-tip="Back to the start"
        on.click={player.seek(0)}
      >
        <Icon name={icons.skip_back}/>
      </button>
      <button class="play" on.click={player.toggle()}>
        if player.is_playing {
          <Icon name={icons.pause}/>"Pause"
        } else {
          <Icon name={icons.play}/>"Play"
        }
      </button>
      <button
        class="ghost icon"
        aria-label="Sound"
        data-tip="Sound"
        aria-pressed={sound.is_on}
        on.click={sound.toggle()}
      >
        <Icon name={if sound.is_on { icons.volume_2 } else { icons.volume_x }}/>
      </button>
    </div>
    <div class="keypad">
      for phone_key in PhoneKey.all {
        <button aria-label="Dial {phone_key.symbol}" on.click={player.dial(phone_key)}>
          {phone_key.symbol}
        </button>
      }
    </div>
    <button
      class="small ghost"
      data-tip="Plays a new call, and records the keys that you press"
      on.click={player.start_own_call()}
    >
      <Icon name={icons.phone_outgoing}/>"Call it yourself"
    </button>
  </section>
}

view Caption() {
  if player.now == 0 and not player.is_playing {
    "Play {trial.caller.title()}’s call."
  } else if trial.current.clip_at(player.heard) is some(clip) {
    if clip.block.kind.is_spoken {
      (said, to_come) = story.split_words(Clip { ..clip, end: player.heard + 1 })
      <b>{said}</b> " {to_come}"
    } else {
      "(quiet)"
    }
  } else if player.heard < 0 {
    "Connecting…"
  } else {
    "Call ended."
  }
}
