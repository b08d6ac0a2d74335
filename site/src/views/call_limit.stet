// The menu's call limit. It has no switch, so that setting one is a single step of Undo.
import ../rules/limit { CallLimit, longest_limit, shortest_limit }
import ../state/work
import ./seconds_field { SecondsField }

pub view CallLimitField(limit: CallLimit?) {
  <div class="call-limit">
    <SecondsField
      label="Call limit"
      tenths={limit}
      least={shortest_limit}
      most={longest_limit}
      usual_most={600}
      can_be_off={true}
      on.set={set_limit(value)}
      on.turn_off={set_limit(none)}
    />
    <button
      class="small ghost"
      aria-label="Turn off the call limit"
      disabled={limit is none}
      on.click={work.change(project => project.menu.limit = none)}
    >
      "Turn off"
    </button>
  </div>
}

fn set_limit(limit: CallLimit?) {
  work.change(project => project.menu.limit = limit, field: "call limit")
}
