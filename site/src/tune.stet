// Works out what a beat of the afternoon sounds like.
import ./afternoon { Afternoon, beats_to_fall }
import ./prizes { Prize }

// `delay` is in beats, and `pitch` in semitones above middle C.
pub data Note { delay: F64, pitch: Int, is_chime: Bool = false }

// A pentatonic scale, so that any marbles sound well together. Each column of pegs has a note.
const scale: List<Int> = [12, 14, 16, 19, 21, 24, 26, 28, 31, 33]

const fanfare: List<Int> = [0, 4, 7, 12, 16, 19]

// A note for each peg that's struck before the next beat.
pub fn rattle(today: Afternoon) -> List<Note> {
  rows = today.booth.board.rows()
  var notes = List<Note>()
  for marble in today.booth.falling {
    route = today.booth.board.route(marble.ticket)
    for row in 0..rows {
      delay = F64((row + 1) * beats_to_fall) / F64(rows + 1) - F64(today.beat - marble.sold_at)
      if 0.0 <= delay < 1.0 { notes.push(Note { delay, pitch: scale[route[row]] }) }
    }
  }

  notes
}

// The grander the prize, the higher the fanfare climbs.
pub fn cheer(prize: Prize) -> List<Note> {
  List.filled_by(Int(prize) + 1, step => Note {
    delay: 0.18 * F64(step),
    pitch: fanfare[step],
    is_chime: true,
  })
}
