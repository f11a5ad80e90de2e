// The cards that are pinned over the board: when sales pause, and when the day is done.
import ./afternoon { Afternoon, runner_cost }
import ./amount { Amount }
import ./challenges { Challenge, Standing }
import ./forecast { chance_text }
import ./game
import ./judge { Fault }
import ./money { dollars, short_dollars }
import ./prize_art { PrizeIcon }
import ./prizes { Prize, names_of }
import ./rosettes { RosetteArt }
import ./saving
import ./season { Day, winning_profit }

// A card takes the focus and not its buttons, so that a key meant for Pause chooses nothing.
pub view Notice() {
  match game.season.phase {
    // This goes at the first save, so anywhere else it would move the page under that press.
    :morning if saving.is_unreadable => <p class="lost-save" role="alert">
      "Your saved season couldn't be read, so this is a new one."
    </p>
    :open(today) if today.is_stalled() => {
      if today.booth.sold_out().first() is some(prize) { <SoldOut today={today} prize={prize}/> }
    }
    :open(today) if today.is_holding() => <p class="holding">"Sales wait for a marble to land"</p>
    :evening(today) => {
      if game.season.ledger.last() is some(day) { <Receipt day={day} today={today}/> }
    }
    else => {}
  }
}

view SoldOut(today: Afternoon, prize: Prize) {
  live load = today.runner_load(prize)

  <section class="panel notice" role="alert" tabindex="-1" autofocus>
    <h2><PrizeIcon prize={prize}/>"Out of {prize.plural}!"</h2>
    <p>
      "The next marble could win one, so sales are paused with "
      "{today.to_come().with_noun("visitor", "visitors")} still to come."
    </p>
    if @load > 0 {
      <p>"A runner can fetch {prize.counted(@load)} at twice the usual cost."</p>
      <button class="primary" on.click={send_runner(prize)}>
        "Send the runner for {dollars(runner_cost(prize, @load))}"
      </button>
    } else {
      <p>"A runner would want {dollars(runner_cost(prize, 1))} for one, which you don't have."</p>
    }
    <button on.click={game.close()}>"Pack up early"</button>
  </section>
}

view Receipt(day: Day, today: Afternoon) {
  live accounts = day.accounts
  live is_crowned = game.season.winning_day() == game.season.day()
  live is_new_champion = game.season.is_grand_champion() and (@is_crowned or day.won is not none)

  <section class="panel notice" aria-label="The day's takings" tabindex="-1" autofocus>
    if @is_crowned or @is_new_champion { <Rosette/> }
    <h2>
      if @is_crowned {
        "Best in Show!"
      } else if not day.emptied.is_empty() {
        "You ran out of {names_of(day.emptied)}"
      } else if day.missed > 0 {
        "You packed up early"
      } else {
        "The shelves held"
      }
    </h2>
    if game.entry is some(entry) { <Verdict entry={entry} day={day} today={today}/> }
    if @is_new_champion { <p class="champion">"★ You're Grand Champion! ★"</p> }
    <dl>
      <ReceiptLine label={day.turns.with_noun("turn", "turns")} cents={@accounts.takings}/>
      <ReceiptLine label="Prizes won" cents={-@accounts.prizes}/>
      if @accounts.runner > 0 {
        <ReceiptLine label="Runner's extra" cents={-@accounts.runner}/>
      }
      <ReceiptLine label="Packing up" cents={-@accounts.packing}/>
      if day.won is not none {
        <ReceiptLine label="Judge's purse" cents={@accounts.purse}/>
      }
      <ReceiptLine label="Profit" cents={@accounts.profit()}/>
    </dl>
    <p class="aside">
      if day.missed > 0 {
        "{day.missed.with_noun("visitor", "visitors")} found the booth shut. "
      }
      "The forecast was "
      <Amount cents={day.promise.profit}/>
      ", with a risk of {chance_text(day.promise.risk)}."
    </p>
    <button class="primary" on.click={next_morning()}>"Next morning"</button>
  </section>
}

view Verdict(entry: Challenge, day: Day, today: Afternoon) {
  <div class="verdict" class.success={day.won is not none}>
    if day.won is none {
      <b>"{entry.label} wasn't won."</b>
      <ul>
        for fault in judge.faults(today, entry) { <li>{reason_for(fault, entry, today)}</li> }
      </ul>
    } else {
      <b>"You won {entry.label}!"</b>
      if day.venue == :grand_pier and game.season.winning_day() is none {
        <p>"The purse doesn't count towards Best in Show's {short_dollars(winning_profit)}."</p>
      }
    }
  </div>
}

fn reason_for(fault: Fault, entry: Challenge, today: Afternoon) -> Text {
  match fault {
    :wrong_odds => {
      clauses = [Standing.too_high, Standing.too_low].filter_map(standing => {
        named = Prize.all.filter(prize => entry.standing(today.booth, prize) == standing)
        if named.is_empty() { none } else { "{standing.label} for {names_of(named)}" }
      })

      "The odds were {clauses.join(", and ")}."
    }
    :too_few_turns => "{entry.turns} turns were wanted, and you sold {today.turns_sold()}."
    :emptied_shelf => "You ran out of {names_of(today.emptied)}."
  }
}

// These take away the button that was pressed, so they give the focus somewhere to go.
fn send_runner(prize: Prize) {
  game.send_runner(prize)
  Window.focus("today")
}

fn next_morning() {
  game.next_morning()
  Window.focus("today")
}

view ReceiptLine(label: Str, cents: Int) {
  <div class="receipt-line"><dt>{label}</dt><dd><Amount cents={cents}/></dd></div>
}

view Rosette() {
  <svg class="rosette" viewBox="-40 -36 80 96" aria-hidden="true"><RosetteArt prize={:bear}/></svg>
}
