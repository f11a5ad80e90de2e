// The page's state. The season is saved at every change, so a reload carries on where it was.
import storage
import widgets/toasts
import ./afternoon { Afternoon }
import ./booth { Refusal }
import ./challenges { Challenge }
import ./forecast { Forecast }
import ./memory { Memory }
import ./money { dollars }
import ./prizes { Prize }
import ./season { Change, Promise, Season }
import ./stocking { Shortfall }

pub const stuck_news = "This season can't go on, as there isn't enough left for a sticker. Press Start over for a new one."

live saved = storage.slot("season", Season(), on.outside_change: hear_save())

// No clock writes to this key, so a window hears of a press even if its own beat has replaced that
// save, and the window that was pressed has been closed. The season is saved without it.
live last_press = storage.slot(
  "season.pressed",
  Memory(Season()),
  shows_notice: false,
  on.outside_change: hear_press(),
)

var memory: Memory = Memory(@saved.value)

pub live season = @memory.season

// This lasts until the next save, which moves the old text to the key "season.unread".
pub live is_save_unreadable = @saved.is_unreadable

pub live today: Afternoon? = @season.afternoon()

pub live booth = @today?.booth else @season.booth

pub live is_morning = @season.phase is :morning

pub live occasion = @season.occasion()

pub live entry = @season.entry

// This is a value of its own, so that the forecast isn't run again at each beat of the afternoon.
live morning_booth = @season.booth

pub live outlook = Forecast(@morning_booth, @occasion, @entry)

// Changes the newest save, or what this window knows if that save is a late beat.
fn save<R: Owned, E>(make_change: pure fn(edit Season) -> R fails E) -> R fails E {
  known = @memory
  answer = @saved.change(it => {
    if known.is_past(it) { it = copy known.season }
    make_change(edit it)
  })

  @memory.move_on(@saved.value)
  answer
}

// Saves a change that the owner asked for.
fn press<R: Owned, E>(make_change: pure fn(edit Season) -> R fails E) -> R fails E {
  answer = save(make_change)
  @last_press.set(@memory)
  answer
}

fn hear_save() { @memory.hear(@saved.value) }

fn hear_press() {
  @saved.read_again()
  @memory = @last_press.value
  hear_save()
}

task undo_late_beat {
  run while @memory.is_past(@saved.value)

  // A window that was held up may have more presses to hear of, and mustn't save over those.
  await sleep(100ms)
  save(_ => {})
}

// Returns false if the change was refused.
pub fn prepare(change: Change) -> ignorable Bool {
  shortfall = press(it => it.prepare(change)) catch refusal {
    explain(refusal)
    return false
  }

  if shortfall is some(short) { toasts.show(news_of(short), kind: :warning, duration: 10s) }
  true
}

pub fn enter(challenge: Challenge?) { press(it => it.enter(challenge)) }

pub fn open() {
  seed = Random.bytes(8).load_le64(0)
  promise = Promise { profit: @outlook.average_profit(), risk: @outlook.risk() }
  press(it => it.open(seed, promise))
}

pub fn step() { save(it => it.step()) }

pub fn skip_ahead() { press(it => it.skip_ahead()) }

pub fn send_runner(prize: Prize) {
  press(it => it.send_runner(prize)) catch refusal { explain(refusal) }
}

pub fn close() { press(it => it.close()) }

pub fn next_morning() { press(it => it.next_morning()) }

pub fn start_over() { press(it => it = Season()) }

fn explain(refusal: Refusal) { toasts.show(reason_for(refusal), kind: :warning) }

table reason_for(refusal: Refusal) -> Str {
  :too_dear        => "There isn't enough in the till. Stock and pegs can go back for what they cost."
  :marbles_falling => "Wait until the marbles have landed."
  :largest_board   => "This is the largest board there is."
  :nothing_left    => "That would leave nothing to buy a prize with, so you could never open again."
}

fn news_of(shortfall: Shortfall) -> Text {
  match shortfall {
    :for_a_lucky_day(cents) => "The money fell {dollars(cents)} short of a lucky day's stock."
    :to_open(cents) =>
      "Opening would take {dollars(cents)} more, so nothing was bought. {way_to_open()}"
  }
}

fn way_to_open() -> Text {
  if @booth.is_stuck() { return stuck_news }
  if @booth.board.value() == 0 { return "Try offering cheaper prizes." }
  "Try offering cheaper prizes, or sending back a deflector or a ramp."
}
