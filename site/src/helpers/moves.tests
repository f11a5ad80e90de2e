// All that can happen to a season, for tests that draw a list of moves.
import ../challenges { Challenge }
import ../prizes { Prize }
import ../season { Change, Promise, Season }

pub const promise = Promise { profit: 10_00, risk: 25 }

// `skip` is the page's Skip, and `play_out` is the same but leaves the booth open.
pub type Move =
  | change(Change)
  | two_of_each_prize
  | enter(Challenge?)
  | open(seed: u64)
  | beats(u8)
  | play_out
  | skip
  | runner(Prize)
  | runner_for_any_prize
  | close
  | next_morning
  | start_over

// A change that's refused does nothing.
pub fn make(edit season: Season, move: Move) {
  match move {
    :change(change) => {
      _ = season.prepare(on_board(change, season.booth.board.rows())) catch _ {}
    }
    :two_of_each_prize => for prize in Prize.all {
      _ = season.prepare(:stock(prize, 2)) catch _ {}
    }
    :enter(entry) => season.enter(entry)
    :open(seed) => season.open(seed, promise)
    :beats(count) => for _ in 0..count { season.step() }
    :play_out => season.play_out()
    :skip => season.skip_ahead()
    :runner(prize) => season.send_runner(prize)
    :runner_for_any_prize => for prize in Prize.all { season.send_runner(prize) }
    :close => season.close()
    :next_morning => season.next_morning()
    :start_over => season = Season()
  }
}

// The page has buttons only for the pegs and slots that there are.
fn on_board(change: Change, rows: Int) -> Change {
  match change {
    :fit(row, column, peg) =>
      :fit(row.floor_mod(rows), column.floor_mod(row.floor_mod(rows) + 1), peg)
    :offer(slot, prize) => :offer(slot.floor_mod(rows + 1), prize)
    else => change
  }
}
