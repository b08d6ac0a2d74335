// The selected press's cue and its wait.
import ../rules/call { Call }
import ../rules/caller { Press, latest_press }
import ../rules/cue { Cue }
import ../rules/cueing
import ../rules/story
import ../rules/tenths { seconds }
import ../state/trial
import ../state/work
import ./seconds_field { SecondsField }

pub view CueFields(call: Call, press: Press) {
  live offered = cueing.offered(call, press)

  fn choose(chosen: Str) {
    if @offered.first_where(cue => option_value(cue.0) == chosen) is some((cue, _)) {
      trial.choose_cue(cue)
    }
  }

  <div class="cue-fields">
    <label>
      "Cue"
      <select
        aria-label="Cue"
        id="press-cue"
        value={option_value(press.cue)}
        on.change={choose(value)}
      >
        if call.hearings.start_of(press.cue) is none {
          <option value={option_value(press.cue)} disabled>
            {story.cue_title(work.project.menu, press.cue)}
          </option>
        }
        for i, (cue, start) in @offered key i {
          <CueOption cue={cue} heard_at={start + call.delay}/>
        }
      </select>
    </label>
    <div class="wait">
      <SecondsField
        label="Wait"
        tenths={press.wait}
        least={if press.cue == :start { 0 } else { 1 }}
        most={latest_press}
        usual_most={100}
        on.set={trial.change_press(it => it.wait = value, field: "wait")}
      />
    </div>
  </div>
}

view CueOption(cue: Cue, heard_at: Int) {
  live title = story.cue_title(work.project.menu, cue)

  <option value={option_value(cue)}>"{@title}, at {seconds(heard_at)}"</option>
}

fn option_value(cue: Cue) -> Text {
  match cue {
    :start => "start"
    :clip(clip) => "{clip.question_id} {clip.block_id} {clip.nth}"
    :deleted_clip | :deleted_question => "deleted"
  }
}
