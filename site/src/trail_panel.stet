// The way from the village green to the pier, and the button that buys the next row.
import widgets/dialog
import ./challenges { Challenge }
import ./game
import ./money { dollars, short_dollars }
import ./season { winning_profit }
import ./venues { Venue }

pub view TrailPanel() {
  live reached = Int(game.booth.venue())

  <section class="panel trail" aria-label="Bigger boards" tabindex="-1">
    <div class="words">
      <ol>
        for venue in Venue.all {
          <li class.reached={Int(venue) <= @reached}>
            <span class="sr-only">{venue.label}</span>
          </li>
        }
        <li class="rosette" class.reached={game.season.winning_day() is not none}>
          <span class="sr-only">"Best in Show"</span>
        </li>
      </ol>
      <p class="goal"><Goal/></p>
    </div>
    if game.booth.next_venue() is some(next) {
      <button
        disabled={not game.is_morning or game.booth.cash < next.cost}
        class.primary={game.is_morning and game.booth.cash >= next.cost}
        on.click={await add_row(next)}
      >
        "Add a row for {short_dollars(next.cost)}"
      </button>
    }
  </section>
}

view Goal() {
  live to_win = Challenge.all.size - game.season.rosettes().size

  if game.season.winning_day() is some(day) {
    <b>"Best in Show on day {day}. "</b>
    if game.season.is_grand_champion() {
      "With all nine rosettes, you're " <b>"Grand Champion. "</b>
      "The pier is yours for as long as you like."
    } else {
      "Win {@to_win.with_noun("more challenge", "more challenges")} to be Grand Champion."
    }
  } else if game.booth.next_venue() is some(next) {
    <b>"Next: {next.label}, "</b>
    "with {next.visitors} visitors."
  } else {
    <b>"For Best in Show, "</b>
    "make {short_dollars(winning_profit)} in an afternoon without emptying a shelf. "
    "The judge's purses don't count."
  }
}

// A row is the one purchase that can't be returned, so this asks first.
fn add_row(next: Venue) {
  left = dollars(game.booth.cash - next.cost)
  detail =
    "A row can't be returned. You'll have {left} in the till, and a larger crowd to stock for."
  is_sure = await dialog.confirm("Move to the {next.label}?", detail: detail, accept: "Buy the row")

  // Another tab may have bought this row while the question was open.
  if is_sure and game.booth.next_venue() == next { game.prepare(:add_row) }
}
