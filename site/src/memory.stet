// What one window knows of the season, and how it tells a late beat from news. saving.stet says how
// a beat comes to be saved late.
import json { Json }
import ./afternoon { Afternoon }
import ./season { Season }

// `over` has a mark for each afternoon that has been followed by a morning.
pub type Memory { pub readonly season: Season, over: List<u64> = [] }

pub Memory is Json

pub fn Memory.new(take season: Season) -> Memory { Memory { season } }

// Whether the season has already gone past this save.
pub fn Memory.is_past(self, save: Season) -> Bool {
  // A clock never saves a morning, so a morning is always news.
  theirs = save.afternoon() else return false
  if @season.afternoon() is some(ours) and ours.is_same_as(theirs) {
    return match (@season.phase, save.phase) {
      (:open(_), :open(_)) => progress_of(theirs) < progress_of(ours)
      (:open(_), _) => false
      (_, :open(_)) => true
      // Of two closings, the one that came first in the day stands.
      else => theirs.beat > ours.beat
    }
  }

  @over.has(theirs.mark())
}

// How far an open afternoon has got. The runner comes between two beats, so only the runner's bill
// tells a save from before that trip from one after it.
fn progress_of(afternoon: Afternoon) -> (Int, Int) { (afternoon.beat, afternoon.accounts.runner) }

// Takes in what this window has saved.
pub fn Memory.move_on(edit self, season: Season) {
  if season.phase == :morning and @season.afternoon() is some(ended) { @over.push(ended.mark()) }
  @season = season
}

// Takes in what another window has saved, unless it's out of date.
pub fn Memory.hear(edit self, save: Season) {
  claim @season == save or identical(self, old self)
  claim if save.phase == :morning { @season == save }

  // A day that's been packed up isn't opened again, or played any further.
  claim if old @season.phase is :evening(packed) and save.afternoon()?.line == packed.line {
    @season.phase is :evening(later) and later.beat <= packed.beat
  }

  // A window that's still playing the afternoon does hear that it has been packed up.
  claim if old @season.phase is :open(running) and save.phase is :evening(packed) {
    packed.line != running.line or @season == save
  }

  if not @is_past(save) { @move_on(save) }
}

// One window plays a beat, while another packs up and goes on to the next morning, or else starts
// over. At each of those points, the beat is known to be out of date.
pub fn late_beat_undoes_nothing(playing: Season) -> Bool {
  require playing.phase is :open(afternoon) and not afternoon.is_over()
  claim result

  var beat = copy playing, season = copy playing, memory = Memory(playing)
  beat.step()
  season.close()
  memory.move_on(season)
  stays_packed = memory.is_past(beat)
  season.next_morning()
  memory.move_on(season)
  stays_morning = memory.is_past(beat)

  var restarted = Memory(playing)
  restarted.move_on(Season())
  stays_packed and stays_morning and restarted.is_past(beat)
}
