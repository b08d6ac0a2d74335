import icons { Icon }
import widgets/tabs
import ./state/trial
import ./views/callers { CallerTabs }
import ./views/ledger { Ledger }
import ./views/timeline { Timeline }
import ./views/transcript { CallTime, Transcript }

view Page() {
  <div class="app">
    <header>
      <span class="logo"><Icon name={icons.phone_call}/></span>
      <h1>"Voice Menu Prompt Timer"</h1>
      <p>"See where each key press really lands, before a caller gets the wrong crop."</p>
    </header>
    <main>
      <CallerTabs/>
      <tabs.Panel id="callers" class="preview">
        <section class="panel" aria-label="Timeline">
          <Timeline call={trial.current} scale={5}/>
        </section>
        <div class="report">
          <Transcript call={trial.current}/>
          <Ledger call={trial.current}/>
          <CallTime call={trial.current}/>
        </div>
      </tabs.Panel>
    </main>
  </div>
}
