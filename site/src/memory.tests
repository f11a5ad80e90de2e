import ./helpers/booths { booth_with }
import ./helpers/starts { Save }
import ./prizes { Prize }
import ./season { Promise }

type Move = beats(u8) | open | skip | runner | pack_up | next_morning | restock | start_over

fn make(edit season: Season, move: Move, seed: u64) {
  match move {
    :beats(count) => for _ in 0..count { season.step() }
    :open => season.open(seed, Promise { profit: 0, risk: 0 })
    :skip => {
      season.play_out()
      season.step()
    }
    :runner => for prize in Prize.all { season.send_runner(prize) }
    :pack_up => season.close()
    :next_morning => season.next_morning()
    :restock => for prize in Prize.all {
      _ = season.prepare(:stock(prize, 2)) catch _ {}
    }
    :start_over => season = Season()
  }
}

test "a window takes in every move, and no beat that was played before one" (moves: List<Move>) {
  var season = Save { booth: booth_with(500_00) }.season()
  var memory = Memory(season), late_beats = List<Season>()
  for index, move in [Move.open] + moves {
    var beat = copy season
    beat.step()
    earlier = copy season
    make(edit season, move, u64(index))
    if beat != earlier and season != earlier { late_beats.push(beat) }

    memory.hear(season)
    expect memory.season == season
    for late_beat in late_beats {
      memory.hear(late_beat)
      expect memory.season == season
    }
  }
}

test "a window can play an afternoon whose crowd it has seen before" {
  var season = Season(), memory = Memory(Season())
  for move in [Move.open, :start_over, :open, :beats(1)] {
    make(edit season, move, 1)
    memory.move_on(season)
    expect not memory.is_past(season)
  }
}
