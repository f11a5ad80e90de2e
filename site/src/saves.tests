// What a browser may hold. The golden files are one season's second day, as the first release saved
// it: after a runner has been, and then after packing up early.
import json
import ./season { Season }

const afternoon_save: Str = embed "golden/afternoon.json"
const evening_save: Str = embed "golden/evening.json"

fn is_refused(save: Str, was: Str, now: Str) -> Bool {
  if not save.contains(was) { panic("the save doesn't have {was}") }
  json.try_decode<Season>(save.replace(was, now)) is none
}

test "an afternoon that the first release saved plays on to the evening that it saved" {
  var season = json.decode<Season>(afternoon_save)
  season.play_out()
  season.close()
  expect season == json.decode<Season>(evening_save)
}

test "a save can't give a visitor two marbles, two prizes, or one of each" {
  marble = `"ticket":45,"player":8`
  expect is_refused(afternoon_save, marble, `"ticket":85,"player":6`)
  expect is_refused(afternoon_save, marble, `"ticket":166,"player":0`)
  expect is_refused(afternoon_save, `{"player":4,"slot":3`, `{"player":2,"slot":3`)
}

test "a save's accounts have to match its marbles and prizes" {
  expect is_refused(afternoon_save, `"takings":2100`, `"takings":2400`)
  expect is_refused(afternoon_save, `"prizes":2160`, `"prizes":160`)
}

test "a save can't hold a marble in the air for ever, or forget a bare shelf" {
  expect is_refused(afternoon_save, `"sold_at":15`, `"sold_at":9000000000000`)
  expect is_refused(evening_save, `"emptied":["duck","bear"]`, `"emptied":["duck"]`)
}
