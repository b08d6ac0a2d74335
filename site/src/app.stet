import icons { Icon }
import widgets/tabs
import ./state/trial
import ./views/callers { CallerTabs }
import ./views/timeline { Timeline }

view Page() {
  <div class="app">
    <header>
      <span class="logo"><Icon name={icons.phone_call}/></span>
      <h1>"Voice Menu Prompt Timer"</h1>
      <p>"See where each key press really lands, before a caller gets the wrong crop."</p>
    </header>
    <main>
      <CallerTabs/>
      <tabs.Panel id="callers" class="preview">
        <section class="panel" aria-label="Timeline">
          <Timeline call={trial.current} scale={5}/>
        </section>
      </tabs.Panel>
    </main>
  </div>
}
