import json
import test_tabs { css, open_tab, role, wait }
import ./afternoon { Afternoon }
import ./booth { Booth }
import ./helpers/booths { booth_with }
import ./helpers/crowds { for_sticker, keen }
import ./helpers/starts { Save, open_morning, open_save, open_text }
import ./helpers/steps { till }
import ./season { Season }

with test_tabs

test "the first board shows its pegs, prizes, odds and shelves" {
  tab = open_tab("/")
  expect tab.count(css(".scene .peg")) == 10
  expect tab.texts(css(".posted text")) == ["1", "16", "1", "4", "3", "8", "1", "4", "1", "16"]
  expect tab.attribute(css(".slot:nth-last-of-type(1) .prize"), "data-prize") == "bear"
  expect tab.texts(css(".shelf[data-prize=bear] > text")) == ["2 giant bears"]
  expect tab.count(css(".shelf .prize[data-prize=bear]")) == 2
  expect tab.texts(css(".till strong")) == ["$30.00"]
}

test "the help opens and closes" {
  tab = open_tab("/")
  tab.click("How to play")
  expect tab.has_text(css("dialog"), "Make $400 in one afternoon")
  expect tab.has_text(css("dialog"), "Post exactly its odds, sell its turns and empty no shelf")
  expect tab.has_text(css("dialog"), "Pack up now ends the afternoon at once")
  tab.click("Roll up!")
  expect tab.count(css("dialog")) == 0
}

test "starting over asks first, and works in the middle of an afternoon" {
  tab = open_morning(booth_with(77_00))
  tab.click("Start over")
  tab.press("escape")
  expect till(tab) == "$77.00"

  tab.click("Open the booth")
  wait(2s)
  tab.click("Start over")
  tab.click("Start again")
  wait(2s)
  expect till(tab) == "$30.00" and tab.count(css(".marble")) == 0
  expect tab.is_visible("Open the booth") and tab.is_visible("2 giant bears")
}

test "a save that's damaged, or breaks a rule, gives a new season" {
  saved = Save { booth: booth_with(77_00) }.text()
  expect saved.contains(`"cash":7700`) and saved.contains(`"crown",`)
  tab = open_text(each(saved[..40], saved.replace("7700", "-1"), saved.replace(`"crown",`, "")))
  expect till(tab) == "$30.00" and tab.is_visible("Open the booth")
}

test "a save that leaves parts out has a new season's in their place" {
  expect json.decode<Season>("\{}") == Season()
  tab = open_text(`{"entry":"bear_hunt"}`)
  expect till(tab) == "$30.00" and tab.is_visible("Bear Hunt, for $20")
}

test "the owner is told when a save can't be read, and its text is kept" {
  warning = "Your saved season couldn't be read, so this is a new one."
  expect not open_tab("/").is_visible(warning)
  saved = Save { booth: booth_with(77_00) }.text()
  expect not open_text(saved).is_visible(warning)

  // The last is what a later version of the page might leave behind.
  damaged = each(saved[..40], saved.replace("7700", "-1"), saved.replace("crown", "goldfish"))
  tab = open_text(damaged)
  expect tab.is_visible(warning)
  tab.click("Buy a crown")
  expect not tab.is_visible(warning) and tab.stored(:local, "season.unread") == damaged
}

test "the season loads without its copy from the last press, or with a damaged one" {
  tab = open_tab("/")
  tab.click("Buy a crown")
  expect tab.stored(:local, "season.pressed") is not none
  tab.store(:local, "season.pressed", each<Str?>(none, "damaged"), is_heard: each(false, true))
  tab.reload()
  expect tab.is_visible("5 crowns") and till(tab) == "$28.00"
  expect tab.count(css(".lost-save, .toast")) == 0 and tab.texts(role(:alert)).all(it => it == "")
  tab.click("Buy a crown")
  tab.reload()
  expect tab.is_visible("6 crowns") and till(tab) == "$26.00"
}

test "a saved afternoon that lists a marble twice doesn't give four prizes to three visitors" {
  booth = Booth()
  var afternoon = Afternoon(booth, List.filled(3, keen(:reader, for_sticker)))
  afternoon.step()
  marble = json.encode(afternoon.booth.falling[0])
  saved = Save { booth, phase: :open(afternoon) }.text()
  expect open_text(saved).is_visible("Go on")

  tab = open_text(saved.replace(marble, "{marble},{marble}"))
  expect not tab.is_visible("Go on") and tab.is_visible("Open the booth")
}

test "a saved evening with no line in the ledger doesn't leave the owner with no way on" {
  var afternoon = Afternoon(Booth(), [])
  afternoon.pack_up()
  tab = open_save(Save { phase: :evening(afternoon) })
  expect tab.is_visible("Day 1 · Village Green") and not tab.is_disabled("Open the booth")
}

test "nothing that a person presses makes the page fail" {
  set_time_limit(120s)
  tab = open_morning(booth_with(each(0, 900_00)))
  tab.set_frame_rate(4)
  tab.run_random_steps(80)
}

test "the sound stays off once it's been turned off" {
  tab = open_tab("/")
  expect tab.attribute("Sound", "aria-pressed") == "true"
  tab.click("Sound")
  tab.reload()
  expect tab.attribute("Sound", "aria-pressed") == "false"
}

test "the longest fractions fit on a phone" {
  var booth = booth_with(2000_00)
  for _ in 0..6 { booth.add_row() }
  for row in 0..10 { booth.fit(row, row, :left_deflector) }
  tab = open_morning(booth)
  tab.resize(390, 800)
  expect tab.texts(css(".odds b"))[0] == "1/1048576"
  expect not tab.overflows_horizontally(css("html"))
  expect not tab.overflows_horizontally(css(".plain-table"))
}
