// The season as the views see it, and what the owner can do to it.
import widgets/toasts
import ./afternoon { Afternoon }
import ./booth { Refusal }
import ./challenges { Challenge }
import ./forecast { Forecast }
import ./prizes { Prize }
import ./saving { press }
import ./season { Change, Promise, Season }
import ./warnings

pub live season = saving.season

pub live today: Afternoon? = @season.afternoon()

pub live booth = @today?.booth else @season.booth

pub live is_morning = @season.phase is :morning

pub live occasion = @season.occasion()

pub live entry = @season.entry

// This is a value of its own, so that the forecast isn't run again at each beat of the afternoon.
live morning_booth = @season.booth

pub live forecast = Forecast(@morning_booth, @occasion, @entry)

// Returns false if the change was refused.
pub fn prepare(change: Change) -> ignorable Bool {
  shortfall = press(it => it.prepare(change)) catch refusal {
    explain(refusal)
    return false
  }

  if shortfall is some(short) {
    toasts.show(warnings.for_shortfall(short, @booth), kind: :warning, duration: 10s)
  }

  true
}

pub fn enter(challenge: Challenge?) { press(it => it.enter(challenge)) }

pub fn open() {
  seed = Random.bytes(8).load_le64(0)
  promise = Promise { profit: @forecast.average_profit(), risk: @forecast.risk() }
  press(it => it.open(seed, promise))
}

pub fn skip_ahead() { press(it => it.skip_ahead()) }

pub fn send_runner(prize: Prize) {
  press(it => it.send_runner(prize)) catch refusal { explain(refusal) }
}

pub fn close() { press(it => it.close()) }

pub fn next_morning() { press(it => it.next_morning()) }

pub fn start_over() { press(it => it = Season()) }

fn explain(refusal: Refusal) { toasts.show(warnings.for_refusal(refusal), kind: :warning) }
