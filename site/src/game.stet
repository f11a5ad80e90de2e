// The page's state. The season is saved at every change, so a reload carries on where it was.
import storage
import widgets/toasts
import ./afternoon { Afternoon }
import ./booth { Refusal }
import ./challenges { Challenge }
import ./forecast { Forecast }
import ./money { dollars }
import ./prizes { Prize }
import ./season { Change, Promise, Season }
import ./stocking { Shortfall }

pub const stuck_news = "This season can't go on, as there isn't enough left for a sticker. Press Start over for a new one."

live saved = storage.slot("season", Season())

pub live season = @saved.value

// This lasts until the next save, which moves the old text to the key "season.unread".
pub live is_save_unreadable = @saved.is_unreadable

pub live today: Afternoon? = match @season.phase {
  :morning => none
  :open(afternoon) | :evening(afternoon) => afternoon
}

pub live booth = @today?.booth else @season.booth

pub live is_morning = @season.phase is :morning

pub live occasion = @season.occasion()

pub live entry = @season.entry

// This is a value of its own, so that the forecast isn't run again at each beat of the afternoon.
live morning_booth = @season.booth

pub live outlook = Forecast(@morning_booth, @occasion, @entry)

pub fn prepare(change: Change) {
  shortfall = @saved.change(it => it.prepare(change)) catch refusal { return explain(refusal) }
  if shortfall is some(short) { toasts.show(news_of(short), kind: :warning, duration: 10s) }
}

pub fn enter(challenge: Challenge?) { @saved.change(it => it.enter(challenge)) }

pub fn open() {
  seed = Random.bytes(8).load_le64(0)
  promise = Promise { profit: @outlook.average_profit(), risk: @outlook.risk() }
  @saved.change(it => it.open(seed, promise))
}

pub fn step() { @saved.change(it => it.step()) }

// Jumps to closing time, or to the moment when a shelf is emptied.
pub fn skip_ahead() {
  @saved.change(it => {
    it.play_out()
    it.step()
  })
}

pub fn send_runner(prize: Prize) {
  @saved.change(it => it.send_runner(prize)) catch refusal { explain(refusal) }
}

pub fn close() { @saved.change(it => it.close()) }

pub fn next_morning() { @saved.change(it => it.next_morning()) }

pub fn start_over() { @saved.set(Season()) }

fn explain(refusal: Refusal) { toasts.show(reason_for(refusal), kind: :warning) }

table reason_for(refusal: Refusal) -> Str {
  :too_dear        => "There isn't enough in the till. Stock and pegs can go back for what they cost."
  :marbles_falling => "Wait until the marbles have landed."
  :largest_board   => "This is the largest board there is."
  :nothing_left    => "That would leave nothing to buy a prize with, so you could never open again."
}

fn news_of(shortfall: Shortfall) -> Text {
  match shortfall {
    :for_a_lucky_day(cents) => "The money fell {dollars(cents)} short of a lucky day's stock."
    :to_open(cents) =>
      "Opening would take {dollars(cents)} more, so nothing was bought. {way_to_open()}"
  }
}

fn way_to_open() -> Text {
  if @booth.is_stuck() { return stuck_news }
  if @booth.board.value() == 0 { return "Try offering cheaper prizes." }
  "Try offering cheaper prizes, or sending back a deflector or a ramp."
}
