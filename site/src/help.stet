// How to play.
import widgets/dialog
import ./money { short_dollars }
import ./season { winning_profit }

pub view Help(on.close) {
  <dialog.Dialog aria-label="How to play" class="light" on.close={on.close()}>
    <div class="stack">
      // With the focus on the button, a phone would open this scrolled to its end.
      <h2 tabindex="-1" autofocus style.outline="0">"How to play"</h2>
      <p>
        "Every slot holds a prize, so everyone wins something. Make the odds tempting enough to "
        "draw a crowd, but not so kind that a lucky afternoon empties your shelves."
      </p>
      <ol style.display="grid" style.gap="0.6rem">
        <li>
          <b>"Bend the odds. "</b>
          "Pick a peg to fit a deflector or a ramp, and a slot to change its prize. The fractions "
          "under the slots are exact, and every marble obeys them."
        </li>
        <li>
          <b>"Set the price. "</b>
          "Some visitors read the odds, some want only the giant bear, and some play because they "
          "saw a winner go by. The mix changes every day."
        </li>
        <li>
          <b>"Stock the shelves. "</b>
          "A turn is sold only if there's a prize for it wherever it lands, even if every marble "
          "that's falling lands there too. With one bear left, they go one at a time."
        </li>
        <li>
          <b>"Grow. "</b>
          "Each new row earns a pitch at a bigger fair. Make {short_dollars(winning_profit)} in "
          "one afternoon at the Grand Pier, without emptying a shelf, to win Best in Show."
        </li>
        <li>
          <b>"Please the judge. "</b>
          "In the morning, enter one of the Challenges for free. Post exactly its odds, sell its "
          "turns and empty no shelf, to win its purse and a rosette. Purses don't count towards "
          "Best in Show, but with that and all nine rosettes you're Grand Champion."
        </li>
        <li>
          <b>"Quit while you're ahead. "</b>
          "Pack up now ends the afternoon at once, and the judge doesn't mind. You lose the "
          "visitors still to come, and any marbles that are falling still win their prizes."
        </li>
      </ol>
      <button class="primary" on.click={on.close()}>"Roll up!"</button>
    </div>
  </dialog.Dialog>
}
