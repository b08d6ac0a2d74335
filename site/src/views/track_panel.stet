// The timeline, with the caller's settings above it and its own controls below.
import icons { Icon }
import ../rules/leeway
import ../rules/story
import ../state/trial
import ./caller_settings { CallerSettings }
import ./cue_fields { CueFields }
import ./presses { PressFields }
import ./timeline { Timeline }

// These are pixels for each tenth of a second.
const scales = [1, 2, 3, 5, 8, 12]

pub view TrackPanel() {
  var zoom = if Window.matches_media("(max-width: 30rem)") { 2 } else { 3 }

  <section class="panel" aria-label="Timeline">
    <CallerSettings caller={trial.caller}/>
    <Timeline call={trial.current} zones={trial.zones} scale={scales[@zoom]}/>
    <footer>
      <div class="selected">
        if trial.press is some(press) {
          <PressFields key={press.id} press={press} made={trial.made} delay={trial.caller.delay}/>
          if trial.made is some(made) {
            <p>{leeway.describe(trial.zones, made.heard)}</p>
          } else if trial.current.lapse_of(press) is some(lapse) {
            <p><span class="tag mark-not_made">"Not made"</span> " {story.explain_lapse(lapse)}"</p>
          }
        } else {
          <p class="muted">"Click the caller’s track to add a press."</p>
        }
      </div>
      <button
        class="ghost icon"
        aria-label="Zoom out"
        data-tip="Zoom out"
        disabled={@zoom == 0}
        on.click={@zoom -= 1}
      >
        <Icon name={icons.zoom_out}/>
      </button>
      <button
        class="ghost icon"
        aria-label="Zoom in"
        data-tip="Zoom in"
        disabled={@zoom == scales.size - 1}
        on.click={@zoom += 1}
      >
        <Icon name={icons.zoom_in}/>
      </button>
    </footer>
    <div class="cueing">
      if trial.press is some(press) {
        <CueFields key={press.id} call={trial.current} press={press}/>
      }
      <button
        class="small"
        data-tip="Gives a cue to each press that’s timed from the start"
        disabled={trial.caller.presses.all(press => press.cue != :start)}
        on.click={trial.cue_all()}
      >
        "Cue all presses"
      </button>
    </div>
  </section>
}
