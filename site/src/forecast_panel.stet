// Shows the forecast's two figures, and a chart of all its rehearsals.
import ./amount { Amount }
import ./challenges { Challenge }
import ./crowd
import ./forecast { Bar, Forecast, chance_text, risk_level }
import ./game
import ./money { dollars, short_dollars }
import ./room { Room }

pub view ForecastPanel() {
  live forecast = game.forecast
  live risk = @forecast.risk()
  live level = risk_level(@risk)

  <section class="panel forecast" aria-label="Forecast">
    <dl>
      <div>
        <dt>"Average profit"</dt>
        <dd class="figure profit" class.bad={@forecast.average_profit() < 0}>
          <Amount cents={@forecast.average_profit()}/>
        </dd>
      </div>
      <div>
        <dt>"Chance of running out"</dt>
        <dd class="figure risk" class.bad={@level == :high} class.uneasy={@level == :middling}>
          {chance_text(@risk)}
        </dd>
      </div>
    </dl>
    <Chart bars={@forecast.bars()}/>
    if game.entry is some(entry) { <Chance entry={entry}/> }
    <Summary turns={@forecast.average_turns()} usual={@forecast.usual_range()}/>
  </section>
}

// A piece of the summary. `key` has the color of the bars that it explains.
type Phrase = words(Text) | amount(cents: Int) | key(Text)

fn summary(turns: Int, usual: (Int, Int)) -> List<Phrase> {
  [
    :words("Forecast from {forecast.rehearsals} rehearsals: about "),
    :words("{turns.with_noun("turn", "turns")}, and nine in ten made "),
    :amount(usual.0),
    :words(" to "),
    :amount(usual.1),
    :words(". "),
    :key("Red ones ran out"),
    :words(" and packed up."),
  ]
}

fn Phrase.text(self) -> Text {
  match self {
    :words(text) | :key(text) => text
    :amount(cents) => dollars(cents)
  }
}

// No day's profit or loss has more digits than this.
const widest_amount = -9_999_99

const longest_summary =
  summary(crowd.most_visitors, (widest_amount, widest_amount)).map(phrase => phrase.text()).join("")

view Summary(turns: Int, usual: (Int, Int)) {
  <p class="summary">
    <Room longest={longest_summary}>
      for index, phrase in summary(turns, usual) key index {
        match phrase {
          :words(text) => "{text}"
          :amount(cents) => <Amount cents={cents}/>
          :key(text) => <span class="key">{text}</span>
        }
      }
    </Room>
  </p>
}

view Chance(entry: Challenge) {
  <p class="chance">
    if entry.is_met_by(game.booth) {
      "Chance of winning {entry.label}: "
      <b>{chance_text(game.forecast.chance_of_winning())}</b>
      <small>" Each win's profit has the {short_dollars(entry.purse)} purse."</small>
    } else {
      <strong class="uneasy">"These odds can't win {entry.label}."</strong>
    }
  </p>
}

const chart_width = 320.0
const chart_height = 84.0

// A profit beyond every rehearsal's is marked at the end of the chart.
fn place_of(profit: Int, bars: [Bar]) -> F64 {
  (from, to) = (bars[0].from, bars[bars.size - 1].to)
  chart_width * F64(profit.clamp(from, to) - from) / F64(to - from)
}

view Chart(bars: List<Bar>) {
  live pitch = chart_width / F64(bars.size)
  live scale = chart_height / F64(bars.map(bar => bar.stocked + bar.ran_out).max() else 1)
  live label_every = bars.size.ceil_div(5)

  <svg
    viewBox="-18 -4 {chart_width + 36.0} {chart_height + 22.0}"
    role="img"
    aria-label="A chart of the rehearsals' profits"
  >
    for index, bar in bars key index {
      (stocked, ran_out) = (F64(bar.stocked) * @scale, F64(bar.ran_out) * @scale)
      <g transform="translate({F64(index) * @pitch} {chart_height})">
        <rect class="ran-out" x="0.5" y={-ran_out} width={@pitch - 1.0} height={ran_out}/>
        <rect class="stocked" x="0.5" y={-ran_out - stocked} width={@pitch - 1.0} height={stocked}/>
        if bar.from == 0 {
          <path class="axis" d="M0 0V{-chart_height}" stroke-dasharray="3"/>
        }
        if bar.from % (@label_every * (bar.to - bar.from)) == 0 {
          <text y="15">{short_dollars(bar.from)}</text>
        }
      </g>
    }
    <path class="axis" d="M0 {chart_height}H{chart_width}"/>
    if game.season.phase is :evening(today) {
      <g class="today" transform="translate({place_of(today.accounts.profit(), bars)} 0)">
        <path d="M0 10V{chart_height}"/>
        <text y="6">"Today"</text>
      </g>
    }
  </svg>
}
