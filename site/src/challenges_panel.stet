// The list of the judge's challenges, where one is entered or withdrawn.
import fields
import extra/data_table
import ./challenges { Challenge }
import ./columns { unsorted_column }
import ./game
import ./money { short_dollars }
import ./season { winning_profit }

data Listing { challenge: Challenge }

Listing is fields.Fields

pub view ChallengesPanel() {
  live columns = [
    unsorted_column("challenge", "Challenge and odds"),
    unsorted_column("turns", "Turns", numeric: true, has_data: false),
    unsorted_column("purse", "Purse", numeric: true, has_data: false),
    unsorted_column("entry", "Entry", has_data: false),
  ]
  live listings = Challenge.all.map(challenge => Listing { challenge })
  live table = data_table.table(@listings, listing => listing.challenge.name, @columns)

  <p class="rules">
    "Enter one in the morning, for free. To win it, post exactly its odds, sell its turns and "
    "empty no shelf. Purses don't count towards Best in Show's {short_dollars(winning_profit)}."
  </p>
  <data_table.Table table={@table} label="Challenges" cards={false} class="plain-table challenges">
    view cell(listing, field) {
      match field {
        "challenge" => <Terms challenge={listing.challenge}/>
        "turns" => "{listing.challenge.turns}"
        "purse" => "{short_dollars(listing.challenge.purse)}"
        else => <Status challenge={listing.challenge}/>
      }
    }
  </data_table.Table>
}

view Terms(challenge: Challenge) {
  <span class="terms">
    <b>{challenge.label}</b>
    <small>
      for index, want in challenge.wants() {
        if index > 0 { ", " }
        <span>"{want.prize.name} {want.chance.text()}"</span>
      }
    </small>
  </span>
}

view Status(challenge: Challenge) {
  live is_entered = game.entry == challenge
  live verb = if @is_entered { "Withdraw" } else { "Enter" }

  if game.season.has_won(challenge) {
    <span class="state badge success">"Won"</span>
  } else if game.season.is_open(challenge) {
    <span class="offer">
      <span class="state" class.entered={@is_entered}>
        if @is_entered { "Entered" } else { "Open" }
      </span>
      // This is one button either way, so that it keeps the focus when it's pressed.
      <button
        class="small"
        aria-label="{@verb} {challenge.label}"
        disabled={not game.is_morning}
        on.click={game.enter(if @is_entered { none } else { challenge })}
      >
        {@verb}
      </button>
    </span>
  } else {
    <span class="state waiting">"Opens at {challenge.venue.label}"</span>
  }
}
