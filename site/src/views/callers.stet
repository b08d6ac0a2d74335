import icons { Icon }
import page
import widgets/tabs
import ../rules/call { replay }
import ../rules/caller { Caller }
import ../rules/flags { count_flags }
import ../rules/tenths { seconds }
import ../rules/verdicts { verdict_of }
import ../state/trial
import ../state/work

pub view CallerTabs() {
  // Only the tabs are scrolled. Scrolling the page would move the keypad as "Call it yourself" adds
  // a caller.
  task show_chosen {
    restart on trial.caller.id

    await next_draw()
    frame = page.rect(".caller-tabs") else return
    first = page.rect(".caller-tabs [role=tab]") else return
    chosen = page.rect(".caller-tabs [aria-selected=true]") else return
    if frame.y <= chosen.y and chosen.y + chosen.height <= frame.y + frame.height { return }

    top = chosen.y - first.y - (frame.height - chosen.height) / 2.0
    Window.scroll("callers", 0, top.to_int() else return)
  }

  <tabs.Tabs
    id="callers"
    class="caller-tabs"
    aria-label="Trial callers"
    items={work.project.callers.map(other => other.id)}
    selected={trial.caller.id}
    on.select={trial.choose(value)}
  >
    view label(id) {
      if work.project.callers.first_where(other => other.id == id) is some(found) {
        <Summary caller={found}/>
      }
    }
  </tabs.Tabs>
}

view Summary(caller: Caller) {
  live call = replay(work.project.menu, caller)
  live verdict = verdict_of(@call, caller.goal)
  live flags = count_flags(@call)
  live unmade = @call.unmade(caller).size

  <span class="heading">
    <strong>{caller.title()}</strong><span class="call-time">{seconds(@call.length)}</span>
  </span>
  <span class="tags">
    <span class="tag verdict-{@verdict.name}">{@verdict.label}</span>
    if @call.ending == :out_of_time { <span class="tag out-of-time">"Out of time"</span> }
    if @flags > 0 {
      <span class="tag mark-crossed">
        <Icon name={icons.flag}/><span>"{@flags}"<span class="noun">" flagged"</span></span>
      </span>
    }
    if @unmade > 0 {
      <span class="tag mark-not_made">
        <Icon name={icons.circle_off}/><span>"{@unmade}"<span class="noun">" not made"</span></span>
      </span>
    }
  </span>
}
