// The "Open the booth" button. A click or a tap on it takes the focus from a stock field, which
// enters the count that was typed there. If that's refused, the stock isn't what the owner meant to
// open with, so that press leaves the booth shut.
import ./clock
import ./game

// Whether a count has been refused since the pointer went down on the button.
var has_refused_count = false

// A stock field calls this for each count that's typed in it.
pub fn hear_count(is_stocked: Bool) { @has_refused_count = not is_stocked }

pub view OpenButton(...button) {
  <button
    disabled={not game.booth.can_sell()}
    on.pointerdown={@has_refused_count = false}
    on.click={open(is_by_key: event.click_count == 0)}
    ...
  >
    "Open the booth"
  </button>
}

// By keyboard the focus has already left the field, so any refusal has been seen.
fn open(is_by_key: Bool) {
  if @has_refused_count and not is_by_key { return }
  game.open()
  clock.set_paused(false)
}
