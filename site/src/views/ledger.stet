// What the system understood: its way through the menu, and a row for every press.
import fields
import icons { Icon }
import extra/data_table
import ../rules/call { Call, Unmade }
import ../rules/marks { Mark, mark_of }
import ../rules/receiver { Outcome }
import ../rules/story
import ../rules/tenths { seconds }
import ../state/trial

data Row { id: Int, symbol: Text, made: Int?, arrived: Int?, mark: Mark, explanation: Text }
Row is fields.Fields

fn row_for(call: Call, outcome: Outcome) -> Row {
  Row {
    id: outcome.press.id,
    symbol: outcome.press.phone_key.symbol,
    made: outcome.press.made_at(call.delay),
    arrived: outcome.press.arrives_at(call.delay),
    mark: mark_of(call, outcome),
    explanation: story.explain(call, outcome),
  }
}

fn row_for_unmade(unmade: Unmade) -> Row {
  Row {
    id: unmade.press.id,
    symbol: unmade.press.phone_key.symbol,
    made: none,
    arrived: none,
    mark: :not_made,
    explanation: story.explain_lapse(unmade.lapse),
  }
}

fn time_or_dash(tenths: Int?) -> Text { tenths.map(time => seconds(time)) else "–" }

pub view Ledger(call: Call, unmade: List<Unmade>) {
  <section class="panel stack ledger">
    <h2>"What the system understood"</h2>
    <ol class="route">
      for i, turn in call.turns key i {
        <li>
          {turn.question.title()} if story.understood(turn) is some(answer) { ": " <b>{answer}</b> }
        </li>
      }
    </ol>
    <Presses call={call} unmade={unmade}/>
  </section>
}

view Presses(call: Call, unmade: List<Unmade>) {
  live columns = [
    data_table.column("symbol", "Key", sortable: false, width: 48),
    data_table.column("made", "Pressed", sortable: false, width: 68, numeric: true),
    data_table.column("arrived", "Arrived", sortable: false, width: 68, numeric: true),
    data_table.column("explanation", "Result", sortable: false),
  ]
  live rows = call.outcomes.map(outcome => row_for(call, outcome)) + unmade.map(row_for_unmade)
  live table = data_table.table(@rows, row => "{row.id}", @columns, is_paged: false)

  <data_table.Table table={@table} label="Key presses" empty="This caller presses nothing.">
    view cell(row, field) {
      match field {
        "symbol" => <span class="symbol mark-{row.mark.name}">{row.symbol}</span>
        "made" => "{time_or_dash(row.made)}"
        "arrived" => "{time_or_dash(row.arrived)}"
        else => <p class="result">
          <span class="tag mark-{row.mark.name}">
            if row.mark is :crossed | :too_soon { <Icon name={icons.flag}/> }
            {row.mark.label}
          </span>
          " {row.explanation}"
          if row.mark == :not_made { " " <SelectButton row={row}/> }
        </p>
      }
    }
  </data_table.Table>
}

// A press that isn't made has no place on the timeline, so it's selected here.
view SelectButton(row: Row) {
  <button
    class="small"
    aria-label="Select the {row.symbol} that isn’t made"
    aria-pressed={trial.press?.id == row.id}
    on.click={
      trial.select_press(row.id)
      Window.focus("press-cue")
    }
  >
    "Select"
  </button>
}
