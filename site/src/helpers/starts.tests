// Ways to start from a season that a test has made up.
import json { Json }
import test_tabs { BrowserTab, open_blank_tab }
import ../afternoon { Accounts }
import ../booth { Booth }
import ../challenges { Challenge }
import ../crowd { Visitor }
import ../season { Day, Phase, Promise, Season }
import ./booths { hunting_booth }
import ./crowds { crowd_led_by, for_sticker, hunters, keen, served_up_to, stingy }
import ./steps { mute_for_speed }

// A season as it's saved. Unlike a Season, any test can build one, even one that breaks the rules.
pub data Save is Json {
  booth: Booth = Booth(),
  phase: Phase = :morning,
  ledger: List<Day> = [],
  entry: Challenge? = none,
}

pub fn Save.text(self) -> Text { json.encode(self) }

pub fn Save.season(self) -> Season {
  json.decode<Season>(@text()) catch e { panic("{e}") }
}

// A line for a made-up ledger, from a day at the Grand Pier on which the shelves held.
pub fn day_of(won: Challenge?, takings: Int = 0) -> Day {
  accounts = Accounts { takings, purse: won?.purse else 0 }
  promise = Promise { profit: 0, risk: 0 }
  Day { venue: :grand_pier, promise, accounts, turns: 100, missed: 0, emptied: [], won }
}

// An afternoon with these visitors, at the beat when `served` of them have come by.
pub fn afternoon_save(
  booth: Booth,
  line: List<Visitor>,
  entry: Challenge? = none,
  served: Int = 0,
) -> Save {
  Save { booth, phase: :open(served_up_to(served, booth, line)), entry }
}

// Bear Hunt, once 28 of 40 have come by and every marble has landed. It takes 6 stickers to have
// sold enough turns.
pub fn late_in_the_hunt(stickers: Int) -> Save {
  afternoon_save(hunting_booth(), crowd_led_by(hunters(stickers)), entry: :bear_hunt, served: 28)
}

// Opens the page with any text where the season is saved. Each browser has storage of its own.
pub fn open_text(text: Str, browser: Str = "tab") -> BrowserTab {
  tab = open_blank_tab(browser: browser)
  tab.store(:local, "season", text)
  tab.visit("/")
  tab
}

// A saved afternoon always opens paused.
pub fn open_save(save: Save, browser: Str = "tab") -> BrowserTab {
  open_text(save.text(), browser: browser)
}

pub fn open_morning(booth: Booth, entry: Challenge? = none) -> BrowserTab {
  open_save(Save { booth, entry })
}

pub fn open_paused(
  booth: Booth,
  line: List<Visitor>,
  entry: Challenge? = none,
  served: Int = 0,
) -> BrowserTab {
  open_save(afternoon_save(booth, line, entry: entry, served: served))
}

pub fn open_running(booth: Booth, line: List<Visitor>) -> BrowserTab {
  tab = open_paused(booth, line)
  tab.click("Go on")
  tab
}

// A muted afternoon of 40 visitors, of whom only the third buys a turn.
pub fn open_running_quietly() -> BrowserTab {
  tab = open_running(Booth(), crowd_led_by([stingy, stingy, keen(:reader, for_sticker)]))
  mute_for_speed(tab)
  tab.set_frame_rate(25)
  tab
}
