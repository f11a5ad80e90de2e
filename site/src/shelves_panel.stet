// The table of prizes: their odds, their stock, and how likely each is to run out.
import fields
import icons { Icon }
import unicode
import extra/data_table
import widgets/toasts
import ./afternoon
import ./booth { Count, shelf_size }
import ./columns { unsorted_column }
import ./forecast { chance_text, risk_level }
import ./game
import ./money { dollars }
import ./odds
import ./opening
import ./prize_art { PrizeIcon }
import ./prizes { Prize }

data Shelf { prize: Prize }

Shelf is fields.Fields

pub view ShelvesPanel() {
  live columns = [
    unsorted_column("prize", "Prize"),
    unsorted_column("odds", "Posted odds", has_data: false),
    unsorted_column("stock", "In stock", has_data: false),
    unsorted_column(
      "risk",
      if game.is_morning { "Runs out first" } else { "Won today" },
      has_data: false,
    ),
  ]
  live shelves = Prize.all.reversed().map(prize => Shelf { prize })
  live table = data_table.table(@shelves, shelf => shelf.prize.name, @columns)

  <data_table.Table table={@table} label="Prizes" cards={false} class="plain-table">
    view cell(shelf, field) {
      match field {
        "prize" => <Name prize={shelf.prize}/>
        "odds" => <Odds prize={shelf.prize}/>
        "stock" => <Stepper prize={shelf.prize}/>
        else => {
          if game.today is some(today) {
            <b class="won">"{today.times_won(shelf.prize)}"</b>
          } else {
            <span class="risk-room"><Risk prize={shelf.prize}/></span>
          }
        }
      }
    }
  </data_table.Table>
  <footer>
    <p>
      "The odds total exactly 1. Stock goes back for what it cost, but packing up each evening "
      "costs {afternoon.packing_percent}% of what's left."
    </p>
    <button disabled={not game.is_morning} on.click={game.prepare(:stock_for_a_lucky_day)}>
      "Stock for a lucky day"
    </button>
  </footer>
}

view Name(prize: Prize) {
  <span class="name">
    <PrizeIcon prize={prize}/>
    <span class="lines">{prize.label} <small>{dollars(prize.cost)}</small></span>
  </span>
}

view Odds(prize: Prize) {
  live chance = odds.of_prize(game.booth, prize)

  <span class="lines odds"><b>{@chance.text()}</b> <small>{@chance.in_words()}</small></span>
}

view Stepper(prize: Prize) {
  live stock = game.booth.stock(prize)

  fn set(count: Count) -> ignorable Bool { game.prepare(:stock(prize, count)) }

  // The field holds text, since one that's tied to a number says only "This isn't valid".
  fn set_typed(typed: Str) -> Bool {
    if read_count(typed) is some(count) { return set(count) }
    toasts.show("A shelf holds a whole number from 0 to {shelf_size}.", kind: :warning)
    false
  }

  <fieldset class="stepper" disabled={not game.is_morning}>
    <button
      class="icon small"
      aria-label="Return a {prize.label.lower_ascii()}"
      disabled={@stock == 0}
      on.click={set(@stock - 1)}
    >
      <Icon name={icons.minus}/>
    </button>
    <input
      inputmode="numeric"
      aria-label="Stock of {prize.plural}"
      value="{@stock}"
      on.change={opening.hear_count(is_stocked: set_typed(value))}
    />
    <button
      class="icon small"
      aria-label="Buy a {prize.label.lower_ascii()}"
      disabled={@stock == shelf_size or game.booth.cash < prize.cost}
      on.click={set(@stock + 1)}
    >
      <Icon name={icons.plus}/>
    </button>
  </fieldset>
}

// The digits may be those of any keyboard.
fn read_count(typed: Str) -> Count? {
  var plain = ""
  for char in unicode.trim(typed).chars {
    if unicode.digit_value(char) is some(digit) {
      plain.add("{digit}")
    } else {
      plain.push_char(char)
    }
  }

  Count.of(try plain.to_int())
}

view Risk(prize: Prize) {
  live risk = game.forecast.risk_of(prize)
  live level = risk_level(@risk)

  if not game.booth.can_award(prize) {
    <span class="shelf-risk muted">"–"</span>
  } else if game.booth.stock(prize) == 0 {
    <span class="shelf-risk badge danger">"Empty"</span>
  } else {
    <span
      class="shelf-risk badge"
      class.warning={@level == :middling}
      class.danger={@level == :high}
    >
      {chance_text(@risk)}
    </span>
  }
}
