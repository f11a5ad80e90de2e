import ./booth { Booth }
import ./helpers/crowds { for_bear, keen }

test "a marble sounds each peg of its route once" {
  var today = Afternoon(Booth(), [keen(:reader, for_bear)]), pitches = List<Int>()
  while not today.is_over() {
    today.step()
    pitches.append(rattle(today).map(note => note.pitch))
  }

  expect pitches == [12, 14, 16, 19]
}

expect cheer(:sticker).size == 1 and cheer(:bear).size == 6
