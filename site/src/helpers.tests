// Steps and questions that the page tests share.
import json
import test_tabs { BrowserTab, css, open_blank_tab }
import ./booth { Booth }

// Opens the page on a morning with this booth.
pub fn open_with(booth: Booth) -> BrowserTab { open_saved(`{"booth":` + json.encode(booth) + "}") }

pub fn open_saved(season: Str) -> BrowserTab {
  tab = open_blank_tab()
  tab.store(:local, "season", season)
  tab.visit("/")
  tab
}

// The first booth, with this much in the till.
pub fn booth_with(cash: Int) -> Booth {
  var booth = Booth()
  booth.pay(booth.cash - cash) catch _ { panic("the till can't be overdrawn") }
  booth
}

pub fn till(tab: BrowserTab) -> Text { tab.texts(css(".till strong")).join("") }

// The numbers of the fractions under the slots, from left to right.
pub fn posted(tab: BrowserTab) -> Text { tab.texts(css(".posted text")).join(" ") }
