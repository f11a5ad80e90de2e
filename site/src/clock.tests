import test_tabs { BrowserTab, css, open_tab, wait }
import ./booth { Booth }
import ./helpers/crowds { for_crown, keen, stingy }
import ./helpers/starts { open_running, open_running_quietly }
import ./helpers/steps { mute_for_speed, till }

with test_tabs

fn state_of(tab: BrowserTab) -> List<Text> { tab.texts(css(".till, .news, .shelf > text")) }

test "pausing stops the afternoon, and Fast runs it at three times the pace" {
  tab = open_running(Booth(), List.filled(30, stingy))
  wait(1100ms)
  tab.click("Pause")
  wait(10s)
  expect tab.is_visible("2 of 30 have come by, and 0 played.")
  tab.click("Fast")
  tab.click("Go on")
  wait(1s)
  expect tab.is_visible("8 of 30 have come by, and 0 played.")
}

test "a reload keeps the marbles that are falling, and waits" {
  tab = open_running(Booth(), [keen(:reader, for_crown)])
  wait(1s)
  tab.reload()
  wait(10s)
  expect tab.count(css(".marble")) == 1 and till(tab) == "$33.00"
  tab.click("Skip")
  expect tab.is_visible("3 crowns") and tab.count(css(".marble")) == 0
}

test "Fast lasts from one day to the next, but a reload turns it off and pauses" {
  tab = open_tab("/")
  mute_for_speed(tab)
  for press in ["Open the booth", "Fast", "Pack up now", "Next morning", "Open the booth"] {
    tab.click(press)
  }

  wait(400ms)
  expect tab.is_visible("Pause") and tab.attribute("Fast", "aria-pressed") == "true"
  expect tab.texts(css(".news"))[0].starts_with("2 of 40 have come by")

  earlier = state_of(tab)
  tab.reload()
  wait(2s)
  expect tab.is_visible("Day 2 · Village Green") and state_of(tab) == earlier
  expect tab.is_visible("Go on") and tab.attribute("Fast", "aria-pressed") == "false"
}

test "the afternoon waits behind How to play, and then goes on, still fast" {
  tab = open_running_quietly()
  tab.click("Fast")
  wait(400ms)
  expect tab.is_visible("2 of 40 have come by, and 0 played.")
  earlier = state_of(tab)
  tab.click("How to play")
  wait(1m)
  expect state_of(tab) == earlier
  tab.click("Roll up!")
  wait(1s)
  expect tab.is_visible("8 of 40 have come by, and 1 played.")
}

test "whichever button opens a dialog, the clock waits, and is then as it was left" {
  set_time_limit(120s)
  (control, served) = each<(Str?, Int)>((none, 2), ("Fast", 6), ("Pause", 0))
  tab = open_running_quietly()
  if control is some(label) { tab.click(label) }
  var dialogs = List<Text>()
  for button in tab.texts(css("nav button")) {
    tab.click(button)
    if tab.count(css("dialog")) == 0 {
      tab.click(button)
      continue
    }

    dialogs.push(button)
    earlier = state_of(tab)
    wait(1m)
    expect state_of(tab) == earlier
    tab.press("escape")
  }

  expect dialogs == ["How to play", "Start over"]
  wait(1100ms)
  expect tab.texts(css(".news"))[0].starts_with("{served} of 40 have come by")
}

test "declining to start over lets the clock go on, and so does a new season's first afternoon" {
  tab = open_running_quietly()
  tab.click("Start over")
  for press in each<List<Str>>(["Cancel"], ["Start again", "Open the booth"]) { tab.click(press) }
  wait(1100ms)
  expect tab.texts(css(".news"))[0].starts_with("2 of 40 have come by")
}
