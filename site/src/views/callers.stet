import icons { Icon }
import widgets/tabs
import ../rules/call { replay }
import ../rules/caller { Caller }
import ../rules/findings { count_flags, verdict_of }
import ../rules/tenths { seconds }
import ../state/trial
import ../state/work

pub view CallerTabs() {
  <tabs.Tabs
    id="callers"
    class="caller-tabs"
    aria-label="Trial callers"
    items={work.project.callers.map(other => other.id)}
    selected={trial.caller.id}
    on.select={trial.choose(value)}
  >
    view label(id) {
      if work.project.callers.first_where(other => other.id == id) is some(found) {
        <Summary caller={found}/>
      }
    }
  </tabs.Tabs>
}

view Summary(caller: Caller) {
  live call = replay(work.project.menu, caller)
  live verdict = verdict_of(@call, caller.goal)
  live flags = count_flags(@call)
  live unmade = @call.unmade(caller).size

  <span class="heading">
    <strong>{caller.title()}</strong><span class="call-time">{seconds(@call.length)}</span>
  </span>
  <span class="tags">
    <span class="tag verdict-{@verdict.name}">{@verdict.label}</span>
    if @flags > 0 {
      <span class="tag mark-crossed">
        <Icon name={icons.flag}/><span>"{@flags}"<span class="noun">" flagged"</span></span>
      </span>
    }
    if @unmade > 0 {
      <span class="tag mark-not_made">
        <Icon name={icons.circle_off}/><span>"{@unmade}"<span class="noun">" not made"</span></span>
      </span>
    }
  </span>
}
