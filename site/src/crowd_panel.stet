// The price of a turn, and what each kind of visitor makes of it.
import ./booth { Price, max_price, min_price }
import ./crowd { Kind }
import ./game
import ./money { dollars }
import ./odds
import ./visitor_art { VisitorArt }

pub view CrowdPanel() {
  live price = game.booth.price
  live cost = odds.average_cost(game.booth)

  fn set_price(cents: Price) { game.prepare(:price(cents)) }

  <div class="price">
    <label for="price">"Price of a turn"</label>
    <input
      id="price"
      type="range"
      min={min_price}
      max={max_price}
      step="25"
      aria-valuetext={dollars(@price)}
      disabled={not game.is_morning}
      value={@price}
      on.input={set_price(value)}
    />
    <strong>{dollars(@price)}</strong>
  </div>
  <p class="margin" class.danger={@price < @cost}>
    "The average prize costs you {dollars(@cost)}, so each turn "
    if @price < @cost {
      "loses {dollars(@cost - @price)}."
    } else {
      "makes {dollars(@price - @cost)}."
    }
  </p>
  <ul>
    for kind in Kind.all { <Group kind={kind}/> }
  </ul>
}

view Group(kind: Kind) {
  live appeal = crowd.appeal_of(game.booth)
  live tempted = @appeal.percent_tempted(kind, game.booth.price)

  <li>
    <svg viewBox="-26 -72 52 72" aria-hidden="true">
      <VisitorArt kind={kind} look={Int(kind)} is_smiling={@tempted >= 50}/>
    </svg>
    <div class="about">
      <b>{kind.label}</b>
      " "
      <span class="share">"{game.occasion.share(kind)}% of today's crowd"</span>
      <p>{thinking_of(kind, @appeal.top_price(kind))}</p>
    </div>
    <div class="tempted">
      <strong>"{@tempted}%"</strong>
      <small>
        if kind == :follower { "after a win" } else { "will play" }
      </small>
    </div>
  </li>
}

fn thinking_of(kind: Kind, top_price: Int) -> Text {
  limit = "The keenest will pay {dollars(top_price)}."
  match kind {
    :reader => "They never pay more than the average prize looks worth. {limit}"
    :chaser if not game.booth.can_award(:bear) => "There's no giant bear to win, so they walk on."
    :chaser => "They pay more for better odds of the giant bear. {limit}"
    :follower if top_price == 0 =>
      "Stickers and lollipops are too small to be seen, so they walk on."
    :follower =>
      "They play while a winner carries a prize past, and bigger ones stay in sight longer. {limit}"
  }
}
