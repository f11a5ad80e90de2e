// Saves the season at every change, and keeps every window in step.
//
// A browser has no lock on its storage, so one window's clock can save a beat over a press in
// another that it hasn't yet heard of. That's a late beat. To see through it, the season is held in
// three places:
//
// - `memory` is what this window knows. The page shows that, and nothing else.
// - `newest_save` is what any window saved last. It replaces `memory` unless it's a late beat. Then
//   `memory` wins, and is saved over it.
// - `last_press` is the `memory` of whichever window was pressed last. A press elsewhere replaces
//   `memory` with it, and `newest_save` is then weighed against that.
//
// A window that has just opened goes by `newest_save` alone.
import storage
import ./memory { Memory }
import ./season { Season }

live newest_save = storage.slot("season", Season(), on.outside_change: hear_save())

// No clock writes to this key, so a window hears of a press even if its own beat has replaced that
// save, and the window that was pressed has been closed. If it can't be written, the season may
// still have been saved, so it gives no notice.
live last_press = storage.slot(
  "season.pressed",
  Memory(Season()),
  shows_notice: false,
  on.outside_change: hear_press(),
)

var memory: Memory = Memory(@newest_save.value)

pub live season = @memory.season

// This lasts until the next save, which moves the old text to the key "season.unread".
pub live is_unreadable = @newest_save.is_unreadable

// Saves a change that the owner asked for.
pub fn press<R: Owned, E>(make_change: pure fn(edit Season) -> R fails E) -> R fails E {
  answer = save(make_change)
  @last_press.set(@memory)
  answer
}

// Plays and saves one beat of the clock.
pub fn beat() { save(it => it.step()) }

// Changes the newest save, or what this window knows if that save is a late beat.
fn save<R: Owned, E>(make_change: pure fn(edit Season) -> R fails E) -> R fails E {
  known = @memory
  answer = @newest_save.change(it => {
    if known.is_past(it) { it = copy known.season }
    make_change(edit it)
  })

  @memory.move_on(@newest_save.value)
  answer
}

fn hear_save() { @memory.hear(@newest_save.value) }

// The press saved the season too, but this window may not have been told of that yet.
fn hear_press() {
  @newest_save.read_again()
  @memory = @last_press.value
  hear_save()
}

// Without this, a reload would bring the late beat back.
task undo_late_beat {
  run while @memory.is_past(@newest_save.value)

  // A window that was held up may have more presses to hear of, and mustn't save over those.
  await sleep(100ms)

  // There's nothing to change, since saving is itself what replaces a late beat. Unlike a plain
  // `set`, it looks at the storage first, and so keeps any news that has come in meanwhile.
  save(_ => {})
}
