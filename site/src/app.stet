import icons { Icon }
import widgets/dialog
import widgets/tabs
import widgets/toasts
import widgets/tooltips
import ./speaker { BrowserSpeaker, Speaker }
import ./state/commands
import ./state/trial
import ./state/work
import ./views/callers { CallerTabs }
import ./views/ledger { Ledger }
import ./views/phone { Phone }
import ./views/questions { Questions }
import ./views/toolbar { Toolbar }
import ./views/track_panel { TrackPanel }
import ./views/transcript { CallTime, Transcript }

with Speaker = BrowserSpeaker {}

view Page() {
  // Anywhere on the page, the focus or the pointer can end a step of Undo. See rules/history.stet.
  <div
    class="app"
    on.keydown={commands.hear(event)}
    on.focusout={work.note_gesture(:moved_focus)}
    on.pointerdown={work.note_gesture(:put_pointer_down)}
  >
    <header>
      <span class="logo"><Icon name={icons.phone_call}/></span>
      <h1>"Voice Menu Prompt Timer"</h1>
      <p>"See where each key press really lands, before a caller gets the wrong crop."</p>
      <Toolbar/>
    </header>
    <aside aria-label="The menu"><Questions/></aside>
    <main>
      if work.is_unreadable {
        <p class="alert warning">"Your saved menu couldn’t be read, so this is the sample."</p>
      }
      <CallerTabs/>
      <tabs.Panel id="callers" class="preview">
        <TrackPanel/>
        <div class="report">
          <div class="handset"><Phone/></div>
          <div class="caller-side">
            <CallTime call={trial.current}/>
            <Transcript call={trial.current} goal={trial.caller.goal}/>
          </div>
          <div class="system-side"><Ledger call={trial.current} unmade={trial.unmade}/></div>
        </div>
      </tabs.Panel>
    </main>
    <dialog.ConfirmDialog/>
    <tooltips.Tooltips/>
    <toasts.ToastList/>
  </div>
}
