// The timeline, with the caller's settings above it and its own controls below.
import icons { Icon }
import ../rules/leeway
import ../state/trial
import ./caller_settings { CallerSettings }
import ./presses { PressFields }
import ./timeline { Timeline }

// These are pixels for each tenth of a second.
const scales = [1, 2, 3, 5, 8, 12]

pub view TrackPanel() {
  var zoom = if Window.matches_media("(max-width: 30rem)") { 2 } else { 3 }

  <section class="panel" aria-label="Timeline">
    <CallerSettings caller={trial.caller}/>
    <Timeline call={trial.current} zones={trial.zones} scale={scales[@zoom]}/>
    <footer>
      <div class="selected">
        if trial.made is some(press) {
          <PressFields key={press.id} press={press} delay={trial.caller.delay}/>
          <p>{leeway.describe(trial.zones, press.heard)}</p>
        } else {
          <p class="muted">"Click the caller’s track to add a press."</p>
        }
      </div>
      <button
        class="ghost icon"
        aria-label="Zoom out"
        data-tip="Zoom out"
        disabled={@zoom == 0}
        on.click={@zoom -= 1}
      >
        <Icon name={icons.zoom_out}/>
      </button>
      <button
        class="ghost icon"
        aria-label="Zoom in"
        data-tip="Zoom in"
        disabled={@zoom == scales.size - 1}
        on.click={@zoom += 1}
      >
        <Icon name={icons.zoom_in}/>
      </button>
    </footer>
  </section>
}
