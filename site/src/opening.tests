// What a press on "Open the booth" does, and what it mustn't.
import test_tabs { BoundingBox, BrowserTab, css, open_tab, wait }
import ./helpers/starts { open_text }
import ./helpers/steps { mute_for_speed, press_at, till }

with test_tabs

const too_dear = "There isn't enough in the till."
const not_a_count = "A shelf holds a whole number from 0 to 999."

// The windows in which the buttons' places are measured.
const widths: List<Int> = [320, 360, 390, 440, 460, 480, 576, 580, 768, 1000, 1280, 1920]

fn open_quietly() -> BrowserTab {
  tab = open_tab("/")
  mute_for_speed(tab)
  tab
}

fn is_open(tab: BrowserTab) -> Bool {
  tab.is_visible("Pack up now") and tab.count(css(".notice")) == 0
}

test "the booth won't open without a prize that could be won" {
  tab = open_tab("/")
  expect tab.is_visible("A sunny afternoon will bring 40 visitors.")
  tab.click("Slot 3: Sticker, odds 3/8")
  tab.click("Tin robot")
  expect tab.is_visible("You can't open until you have tin robots in stock.")
  expect tab.is_disabled("Open the booth")
  tab.click("Buy a tin robot")
  expect not tab.is_disabled("Open the booth")
}

test "once the booth is open, nothing about it can be changed" {
  tab = open_tab("/")
  expect tab.count(css(".fitting")) == 15
  tab.click("Open the booth")
  expect tab.count(css(".fitting")) == 0 and tab.is_focused("Pause")
  expect tab.is_disabled("Buy a crown") and tab.is_disabled("Stock for a lucky day")
  tab.click("Price and crowd")
  expect tab.is_disabled("Price of a turn")
}

test "a click that gets a typed count refused leaves the booth shut, and the next opens it" {
  (typed, message) = each(("5", too_dear), ("x", not_a_count))
  tab = open_quietly()
  tab.type("Stock of giant bears", typed)
  tab.click("Open the booth")
  expect not is_open(tab) and tab.has_text(css(".toast"), message)
  expect tab.value("Stock of giant bears") == "2" and till(tab) == "$30.00"

  wait(1s)
  tab.click("Open the booth")
  expect is_open(tab) and tab.is_visible("2 giant bears")
}

type Press = click | tap | enter_key

fn press_open(tab: BrowserTab, press: Press) {
  match press {
    :click => tab.click("Open the booth")
    :tap => tab.tap("Open the booth")
    :enter_key => tab.press_in("Open the booth", "enter")
  }
}

// By keyboard, the count is always dealt with first, as the focus leaves its field.
test "the booth opens with the count that was typed, unless its refusal has already been shown" {
  set_time_limit(120s)
  (typed, bears, cash) = each(("3", 3, "$10.00"), ("5", 2, "$30.00"), ("", 2, "$30.00"))
  (key, press) = (each<Str?>(none, "enter", "tab"), Press.all[each(0..Press.all.size)])
  tab = open_quietly()
  tab.type("Stock of giant bears", typed)
  if key is some(name) { tab.press(name) }
  press_open(tab, press)
  if typed != "{bears}" and key is none and press != :enter_key {
    expect not is_open(tab) and tab.count(css(".toast")) == 1
    press_open(tab, each(press, :enter_key))
  }

  expect is_open(tab) and tab.is_visible("{bears} giant bears") and till(tab) == cash
}

test "one press opens the booth, if the count that it enters fills the last empty shelf" {
  set_time_limit(120s)
  tab = open_quietly()
  for press in ["Slot 2: Lollipop, odds 1/4", "Tin robot"] { tab.click(press) }
  tab.type("Stock of tin robots", "9")
  tab.press("enter")
  tab.type("Stock of tin robots", "3")

  // The button is disabled until the press has taken the focus from the field.
  button = tab.bounding_box("Open the booth")
  press_at(tab, button.x + 20.0, button.y + 20.0, is_touch: each(false, true))
  expect is_open(tab) and tab.is_visible("3 tin robots")
}

test "a press that's let go elsewhere doesn't cost the next one" {
  set_time_limit(120s)
  tab = open_quietly()
  tab.type("Stock of giant bears", "5")
  tab.point_at("Open the booth", 20.0, 20.0)
  tab.pointer_down()
  tab.point_at(css("h1"), 20.0, 20.0)
  tab.pointer_up()
  expect not is_open(tab) and tab.has_text(css(".toast"), too_dear)
  press_open(tab, Press.all[each(0..Press.all.size)])
  expect is_open(tab)
}

test "a double click anywhere on Open the booth leaves the booth open" {
  set_time_limit(120s)
  tab = open_quietly()
  tab.resize(each(1280, 390), 800)

  // These are its left, middle and right.
  tab.point_at("Open the booth", each(10.0, 90.0, 170.0), 25.0)
  tab.double_click("Open the booth")
  expect is_open(tab)
}

test "a second press on the same spot, however slow, neither skips nor packs up" {
  set_time_limit(120s)
  width = each(390, 320, 768, 1280)
  tab = open_quietly()
  tab.resize(width, 800)
  tab.set_frame_rate(4)
  for share in [0.04, 0.5, 0.96] {
    for delay in [600ms, 1s, 2s] {
      tab.hover("Open the booth")
      button = tab.bounding_box("Open the booth")
      (x, y) = (button.x + share * button.width, button.y + button.height / 2.0)
      press_at(tab, x, y, is_touch: width < 768)
      wait(delay)
      press_at(tab, x, y, is_touch: width < 768)
      expect is_open(tab)
      start_over(tab)
    }
  }
}

fn start_over(tab: BrowserTab) {
  for press in ["Start over", "Start again"] { tab.click(press) }
  wait(600ms)
}

// The page scrolls if the focus goes out of sight, and a warning goes at the first save.
test "nothing that ends the afternoon comes up where Open the booth was, wherever that is" {
  set_time_limit(120s)
  (width, has_warning) = (widths[each(0..widths.size)], each(false, true))
  tab = open_text("\{}")
  mute_for_speed(tab)
  tab.resize(width, 1200)
  for room_below in [400.0, 0.0, -20.0] {
    if has_warning { tab.store(:local, "season", "damaged") }

    // A wide page's picture shrinks with the window, but the button stays where it is.
    tab.scroll_by(css(".page"), 0.0, -2000.0)
    wait(600ms)
    unscrolled = tab.bounding_box("Open the booth")
    tab.resize(width, (unscrolled.y + unscrolled.height + room_below).to_int_clamped(0, 2000))
    whole = tab.bounding_box("Open the booth")

    // Only the part that's in the window can be pressed.
    button = BoundingBox { ..whole, height: whole.height + min(room_below, 0.0) }
    press_at(tab, button.x + 10.0, button.y + 10.0)
    wait(600ms)
    for label in ["Skip", "Pack up now"] { expect not tab.bounding_box(label).overlaps(button) }
    expect not tab.overflows_horizontally(css(".today"))
    start_over(tab)
  }
}

// A slow double click counts as two presses.
test "Pack up now fits beside Skip at any width, and is never where Open the booth was" {
  set_time_limit(120s)
  tab = open_tab("/")
  var places = List<BoundingBox>()
  for width in widths {
    tab.resize(width, 1200)
    places.push(tab.bounding_box("Open the booth"))
  }

  tab.click("Open the booth")
  tab.click("Pause")
  for index, width in widths {
    tab.resize(width, 1200)
    place = tab.bounding_box("Pack up now")
    expect not place.overlaps(places[index]) and place.y == tab.bounding_box("Skip").y
    expect not tab.overflows_horizontally(css(".today"))
  }
}

test "Skip works at once for whoever aims at it" {
  set_time_limit(120s)
  tab = open_quietly()
  tab.resize(each(390, 1280), 800)
  for press in ["Open the booth", "Skip"] { tab.tap(press) }
  expect tab.count(css(".notice")) == 1
}
