// Ways to open the page on a season that a test has made up.
import json
import test_tabs { BrowserTab, open_blank_tab }
import ../afternoon { Afternoon }
import ../booth { Booth }
import ../challenges { Challenge }
import ../crowd { Visitor }

pub fn open_saved(season: Str) -> BrowserTab {
  tab = open_blank_tab()
  tab.store(:local, "season", season)
  tab.visit("/")
  tab
}

// Opens the page on a morning with this booth.
pub fn open_with(booth: Booth) -> BrowserTab { open_saved(`{"booth":` + json.encode(booth) + "}") }

// Opens the page on a morning with this booth, and enters this challenge.
pub fn open_entered(booth: Booth, entry: Challenge) -> BrowserTab {
  open_saved(`{"booth":` + json.encode(booth) + `,"entry":` + json.encode(entry) + "}")
}

// The same, but at the start of an afternoon with these visitors, which is paused.
pub fn open_contest(booth: Booth, entry: Challenge, line: List<Visitor>) -> BrowserTab {
  phase = `,"phase":{"open":` + json.encode(Afternoon(booth, line)) + "}"
  open_saved(`{"booth":` + json.encode(booth) + phase + `,"entry":` + json.encode(entry) + "}")
}

// Opens the page at the start of an afternoon with these visitors, and sets it going.
pub fn open_afternoon(booth: Booth, line: List<Visitor>) -> BrowserTab {
  phase = `{"open":` + json.encode(Afternoon(booth, line)) + "}"
  tab = open_saved(`{"booth":` + json.encode(booth) + `,"phase":` + phase + "}")
  tab.click("Go on")
  tab
}
