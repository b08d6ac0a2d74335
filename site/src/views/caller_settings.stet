import icons { Icon }
import widgets/menus
import ../rules/caller { Caller, longest_delay }
import ../state/trial
import ../state/work
import ./question_select { QuestionSelect }
import ./seconds_field { SecondsField }

pub view CallerSettings(caller: Caller) {
  <div class="settings">
    <input
      aria-label="Caller’s name"
      placeholder="Caller’s name"
      id="caller-name"
      value={caller.name}
      on.input={trial.change(it => it.name = value, field: "caller name")}
    />
    <div class="goal">
      "Wants"
      <QuestionSelect
        label="Wants"
        chosen={caller.goal}
        nothing="Nothing in particular"
        on.choose={trial.change(it => it.goal = value)}
      />
    </div>
    <div class="delay">
      <SecondsField
        label="Line delay"
        tenths={caller.delay}
        least={0}
        most={longest_delay}
        usual_most={longest_delay}
        on.set={trial.change(it => it.delay = value, field: "delay")}
      />
    </div>
    <menus.Menu>
      view label() { "Callers" <Icon name={icons.chevron_down}/> }
      <menus.MenuItem on.click={add_caller(Caller { id: 0, name: "" })}>
        "Add a caller"
      </menus.MenuItem>
      <menus.MenuItem on.click={add_caller(Caller { ..caller, name: "{caller.title()} (copy)" })}>
        "Copy this caller"
      </menus.MenuItem>
      <menus.MenuItem disabled={work.project.callers.size == 1} on.click={trial.remove_caller()}>
        "Delete this caller"
      </menus.MenuItem>
    </menus.Menu>
  </div>
}

fn add_caller(model: Caller) {
  trial.add_caller(model)
  Window.focus("caller-name")
}
