// The challenge that's entered: its odds beside the posted ones, and the turns sold towards it.
import fields
import extra/data_table
import ./afternoon { Afternoon }
import ./challenges { Challenge, Standing }
import ./columns { unsorted_column }
import ./game
import ./money { short_dollars }
import ./odds
import ./prize_art { PrizeIcon }
import ./prizes { Prize }

data Comparison { prize: Prize, wanted: Text, posted: Text, standing: Standing }

Comparison is fields.Fields

pub view EntryPanel(entry: Challenge) {
  live columns = [
    unsorted_column("prize", "Prize"),
    unsorted_column("wanted", "Wanted"),
    unsorted_column("posted", "Posted"),
    unsorted_column("standing", "The odds are"),
  ]
  live comparisons = entry.wants().map(want => Comparison {
    prize: want.prize,
    wanted: want.chance.text(),
    posted: odds.of_prize(game.booth, want.prize).text(),
    standing: entry.standing(game.booth, want.prize),
  })

  live table = data_table.table(@comparisons, comparison => comparison.prize.name, @columns)

  <section class="panel contest" aria-label="Your entry">
    <header>
      <h2>"{entry.label}, for {short_dollars(entry.purse)}"</h2>
      if game.today is some(today) {
        <Turns today={today} wanted={entry.turns}/>
      } else {
        <p class="turns">"Sell {entry.turns} turns, and empty no shelf."</p>
      }
    </header>
    <data_table.Table table={@table} label="Wanted odds" cards={false} class="plain-table">
      view cell(comparison, field) {
        match field {
          "prize" => <span class="name">
            <PrizeIcon prize={comparison.prize}/>{comparison.prize.label}
          </span>
          "wanted" => <b>{comparison.wanted}</b>
          "posted" => <b>{comparison.posted}</b>
          else => <Badge standing={comparison.standing}/>
        }
      }
    </data_table.Table>
  </section>
}

view Badge(standing: Standing) {
  <span class="standing badge" class.success={standing == :met} class.warning={standing != :met}>
    {standing.label}
  </span>
}

view Turns(today: Afternoon, wanted: Int) {
  <p class="turns">
    <progress aria-label="Turns sold" max={wanted} value={today.turns_sold()}></progress>
    <span>
      "{today.turns_sold()} of {wanted} turns"
      if not today.emptied.is_empty() { <b class="danger">", but a shelf was emptied"</b> }
    </span>
  </p>
}
