// Shows the forecast's two figures, and a chart of all its rehearsals.
import ./amount { Amount }
import ./challenges { Challenge }
import ./forecast { Bar, Forecast, risk_text }
import ./game
import ./money { short_dollars }
import ./room { Room }

const longest_summary = "Forecast from 500 rehearsals: about 234 turns, and nine in ten made "
  + "−$0,000.00 to −$0,000.00. Red ones ran out and packed up."

pub view ForecastPanel() {
  live outlook = game.outlook
  live usual = @outlook.usual_range()
  live risk = @outlook.risk()

  <section class="panel forecast" aria-label="Forecast">
    <dl>
      <div>
        <dt>"Average profit"</dt>
        <dd class="figure profit" class.bad={@outlook.average_profit() < 0}>
          <Amount cents={@outlook.average_profit()}/>
        </dd>
      </div>
      <div>
        <dt>"Chance of running out"</dt>
        <dd class="figure risk" class.bad={@risk > 20} class.uneasy={5 < @risk <= 20}>
          {risk_text(@risk)}
        </dd>
      </div>
    </dl>
    <Chart bars={@outlook.bars()}/>
    if game.entry is some(entry) { <Chance entry={entry}/> }
    <p class="summary">
      <Room longest={longest_summary}>
        "Forecast from {forecast.rehearsals} rehearsals: about "
        "{@outlook.average_turns().with_noun("turn", "turns")}, and nine in ten made "
        <Amount cents={@usual.0}/> " to " <Amount cents={@usual.1}/> ". "
        <span class="key">"Red ones ran out"</span>
        " and packed up."
      </Room>
    </p>
  </section>
}

view Chance(entry: Challenge) {
  <p class="chance">
    if entry.is_met_by(game.booth) {
      "Chance of winning {entry.label}: "
      <b>{risk_text(game.outlook.chance_of_winning())}</b>
      <small>" Each win's profit has the {short_dollars(entry.purse)} purse."</small>
    } else {
      <strong class="uneasy">"These odds can't win {entry.label}."</strong>
    }
  </p>
}

const chart_width = 320.0
const chart_height = 84.0

// A profit beyond every rehearsal's is marked at the end of the chart.
fn place_of(profit: Int, bars: [Bar]) -> F64 {
  (from, to) = (bars[0].from, bars[bars.size - 1].to)
  chart_width * F64(profit.clamp(from, to) - from) / F64(to - from)
}

view Chart(bars: List<Bar>) {
  live pitch = chart_width / F64(bars.size)
  live scale = chart_height / F64(bars.map(bar => bar.stocked + bar.ran_out).max() else 1)
  live label_every = bars.size.ceil_div(5)

  <svg
    viewBox="-18 -4 {chart_width + 36.0} {chart_height + 22.0}"
    role="img"
    aria-label="A chart of the rehearsals' profits"
  >
    for index, bar in bars key index {
      (stocked, ran_out) = (F64(bar.stocked) * @scale, F64(bar.ran_out) * @scale)
      <g transform="translate({F64(index) * @pitch} {chart_height})">
        <rect class="ran-out" x="0.5" y={-ran_out} width={@pitch - 1.0} height={ran_out}/>
        <rect class="stocked" x="0.5" y={-ran_out - stocked} width={@pitch - 1.0} height={stocked}/>
        if bar.from == 0 {
          <path class="axis" d="M0 0V{-chart_height}" stroke-dasharray="3"/>
        }
        if bar.from % (@label_every * (bar.to - bar.from)) == 0 {
          <text y="15">{short_dollars(bar.from)}</text>
        }
      </g>
    }
    <path class="axis" d="M0 {chart_height}H{chart_width}"/>
    if game.season.phase is :evening(today) {
      <g class="today" transform="translate({place_of(today.accounts.profit(), bars)} 0)">
        <path d="M0 10V{chart_height}"/>
        <text y="6">"Today"</text>
      </g>
    }
  </svg>
}
