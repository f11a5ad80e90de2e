import ./booth { Booth }
import ./helpers/booths { booth_with }
import ./helpers/crowds { players }
import ./helpers/moves { Move, make }
import ./helpers/starts { Save, afternoon_save }

test "a window takes in every move, and no beat that was played before one" (moves: List<Move>) {
  var season = Save { booth: booth_with(500_00) }.season()
  var memory = Memory(season), late_beats = List<Season>()
  for index, move in [Move.open(0)] + moves {
    var beat = copy season
    beat.step()
    earlier = copy season

    // As on the page, no two afternoons have the same seed.
    make(edit season, if move is :open(_) { :open(u64(index)) } else { move })
    if beat != earlier and season != earlier { late_beats.push(beat) }

    memory.hear(season)
    expect memory.season == season
    for late_beat in late_beats {
      memory.hear(late_beat)
      expect memory.season == season
    }
  }
}

test "a window can play an afternoon whose crowd it has seen before" {
  var season = Season(), memory = Memory(Season())
  for move in [Move.open(1), :start_over, :open(1), :beats(1)] {
    make(edit season, move)
    memory.move_on(season)
    expect not memory.is_past(season)
  }
}

test "the runner takes no beat, but a save from before the runner is still out of date" {
  var season = afternoon_save(Booth(), players(Booth(), :crown, 10)).season()
  season.skip_ahead()
  stalled = copy season
  season.send_runner(:crown)
  expect season.afternoon()?.beat == stalled.afternoon()?.beat
  expect Memory(season).is_past(stalled) and not Memory(stalled).is_past(season)
}
