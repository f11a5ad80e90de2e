// What the owner is told when a change is refused, or the money falls short.
import ./booth { Booth, Refusal }
import ./money { dollars }
import ./stocking { Shortfall }

pub const stuck = "This season can't go on, as there isn't enough left for a sticker. Press Start over for a new one."

pub table for_refusal(refusal: Refusal) -> Str {
  :too_dear        => "There isn't enough in the till. Stock and pegs can go back for what they cost."
  :marbles_falling => "Wait until the marbles have landed."
  :largest_board   => "This is the largest board there is."
  :nothing_left    => "That would leave nothing to buy a prize with, so you could never open again."
}

pub fn for_shortfall(shortfall: Shortfall, booth: Booth) -> Text {
  match shortfall {
    :for_a_lucky_day(cents) => "The money fell {dollars(cents)} short of a lucky day's stock."
    :to_open(cents) =>
      "Opening would take {dollars(cents)} more, so nothing was bought. {way_to_open(booth)}"
  }
}

fn way_to_open(booth: Booth) -> Text {
  if booth.is_stuck() { return stuck }
  if booth.board.value() == 0 { return "Try offering cheaper prizes." }
  "Try offering cheaper prizes, or sending back a deflector or a ramp."
}
