// Every day so far, beside what was forecast for it.
import fields
import extra/data_table
import ./amount { Amount }
import ./challenges { Challenge }
import ./forecast { risk_text }
import ./game
import ./season { Day }

data Entry {
  day: Int,
  turns: Int,
  forecast: Int,
  profit: Int,
  risk: Int,
  shelves: Text,
  won: Challenge?,
}

Entry is fields.Fields

fn entry_for(number: Int, day: Day) -> Entry {
  Entry {
    day: number,
    turns: day.turns,
    forecast: day.promise.profit,
    profit: day.accounts.profit(),
    risk: day.promise.risk,
    shelves: if day.emptied.is_empty() { "Held" } else { "Ran out" },
    won: day.won,
  }
}

pub view LedgerPanel() {
  live ledger = game.season.ledger
  live entries = List.filled_by(@ledger.size, index => entry_for(index + 1, @ledger[index]))
  live columns = [
    data_table.column("day", "Day"),
    data_table.column("shelves", "Shelves"),
    data_table.column("risk", "Risk", numeric: true),
    data_table.column("turns", "Turns", numeric: true),
    data_table.column("forecast", "Forecast", numeric: true),
    data_table.column("profit", "Profit", numeric: true),
  ]
  live table = data_table.table(
    @entries,
    entry => "{entry.day}",
    @columns,
    default_sort: "-day",
    is_paged: false,
  )

  <data_table.Table
    table={@table}
    label="Ledger"
    empty="Your first afternoon will be written here."
    cards={false}
    class="plain-table ledger"
    style.max-height="17rem"
  >
    view cell(entry, field) {
      match field {
        "forecast" => <Amount cents={entry.forecast}/>
        "profit" => {
          <b class.danger={entry.profit < 0}><Amount cents={entry.profit}/></b>
          if entry.won is some(won) { <small class="prize-won">"Won {won.label}"</small> }
        }
        "risk" => "{risk_text(entry.risk)}"
        else => "{@table.cell_text(entry, field)}"
      }
    }
  </data_table.Table>
  if not @entries.is_empty() {
    <p class="totals" style.margin="0.5rem 0 0">
      "In {@entries.size.with_noun("day", "days")} you've made "
      <b><Amount cents={@entries.sum(entry => entry.profit)}/></b>
      ", against forecasts of "
      <Amount cents={@entries.sum(entry => entry.forecast)}/>
      "."
    </p>
  }
}
