// Every day so far, beside what was forecast for it.
import fields
import extra/data_table
import ./amount { Amount }
import ./challenges { Challenge }
import ./forecast { chance_text }
import ./game
import ./season { Day }

data LedgerLine {
  day: Int,
  turns: Int,
  forecast: Int,
  profit: Int,
  risk: Int,
  shelves: Text,
  won: Challenge?,
}

LedgerLine is fields.Fields

fn line_for(number: Int, day: Day) -> LedgerLine {
  LedgerLine {
    day: number,
    turns: day.turns,
    forecast: day.promise.profit,
    profit: day.accounts.profit(),
    risk: day.promise.risk,
    shelves: if day.emptied.is_empty() { "Held" } else { "Ran out" },
    won: day.won,
  }
}

pub view LedgerPanel() {
  live ledger = game.season.ledger
  live lines = List.filled_by(@ledger.size, index => line_for(index + 1, @ledger[index]))
  live columns = [
    data_table.column("day", "Day"),
    data_table.column("shelves", "Shelves"),
    data_table.column("risk", "Risk", numeric: true),
    data_table.column("turns", "Turns", numeric: true),
    data_table.column("forecast", "Forecast", numeric: true),
    data_table.column("profit", "Profit", numeric: true),
  ]
  live table =
    data_table.table(@lines, line => "{line.day}", @columns, default_sort: "-day", is_paged: false)

  <data_table.Table
    table={@table}
    label="Ledger"
    empty="Your first afternoon will be written here."
    cards={false}
    class="plain-table ledger"
    style.max-height="17rem"
  >
    view cell(line, field) {
      match field {
        "forecast" => <Amount cents={line.forecast}/>
        "profit" => {
          <b class.danger={line.profit < 0}><Amount cents={line.profit}/></b>
          if line.won is some(won) { <small class="prize-won">"Won {won.label}"</small> }
        }
        "risk" => "{chance_text(line.risk)}"
        else => "{@table.cell_text(line, field)}"
      }
    }
  </data_table.Table>
  if not @lines.is_empty() {
    <p class="totals" style.margin="0.5rem 0 0">
      "In {@lines.size.with_noun("day", "days")} you've made "
      <b><Amount cents={@lines.sum(line => line.profit)}/></b>
      ", against forecasts of "
      <Amount cents={@lines.sum(line => line.forecast)}/>
      "."
    </p>
  }
}
