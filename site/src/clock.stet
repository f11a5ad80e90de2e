// Plays the afternoon in real time.
import ./afternoon { Afternoon }
import ./game
import ./saving
import ./sound
import ./tune

const beat_ms = 480.0

// The afternoon that this window was told to play, as it was then. Being told lasts for just that
// one, since another window may open the next.
var told_to_play: Afternoon? = none

pub live is_paused =
  not (@told_to_play is some(told) and game.today is some(today) and today.is_same_as(told))

pub var is_fast = false

var is_behind_dialog = false

// How far it is from one beat to the next, from 0 to 1.
pub var progress = 0.0

pub live beat_length = if @is_fast { beat_ms / 3.0 } else { beat_ms }

pub live is_ticking = not @is_paused
  and not @is_behind_dialog
  and game.season.phase is :open(today)
  and not today.is_stalled()

pub fn set_paused(is_now_paused: Bool) {
  @told_to_play = if is_now_paused { none } else { game.today }
}

// A dialog puts Pause out of reach, so this holds the clock until `show_dialog` has returned.
pub fn wait_behind<R>(show_dialog: fn() -> R) -> R {
  @is_behind_dialog = true
  on_exit(() => @is_behind_dialog = false)
  await show_dialog()
}

pub fn toggle_speed() { @is_fast = not @is_fast }

task tick {
  run while @is_ticking

  var last_frame = await Window.next_frame()
  loop {
    now = await Window.next_frame()

    // A hidden tab gets no frames, so a long gap counts as one beat at most.
    @progress += min((now - last_frame) / @beat_length, 1.0)
    last_frame = now
    if @progress >= 1.0 {
      @progress -= 1.0
      play_beat()
    }
  }
}

fn play_beat() {
  earlier_wins = game.today?.wins.size else 0
  saving.beat()
  today = game.today else return
  cheers = today.wins[min(earlier_wins, today.wins.size)..].flat_map(win => tune.cheer(win.prize))
  sound.play(tune.rattle(today) + cheers, @beat_length / 1000.0)
}
