// Two windows that save at the same instant. Chromium gives each its own copy of the storage, and
// passes the saves between them a moment later. So each is in a browser of its own here, and the
// test says when they hear of each other.
import json
import test_tabs { BrowserTab, becomes_true, css, open_blank_tab, wait }
import ./booth { Booth }
import ./challenges { Challenge }
import ./crowd { Visitor }
import ./helpers { hunters, hunting_booth, served_up_to, stingy, till }

with test_tabs

// `shared` is what was in the storage when they last heard of each other.
data Windows { first: BrowserTab, second: BrowserTab, shared: Map<Text, Text> }

// Opens both, paused, when this many of the line have come by.
fn open_both(count: Int, booth: Booth, entry: Challenge?, line: List<Visitor>) -> Windows {
  phase = `,"phase":{"open":` + json.encode(served_up_to(count, booth, line)) + "}"
  season = `{"booth":` + json.encode(booth) + phase + `,"entry":` + json.encode(entry) + "}"
  (first, second) = (open_blank_tab(browser: "first"), open_blank_tab(browser: "second"))
  for tab in [first, second] {
    tab.store(:local, "season", season)
    tab.store(:local, "muted", "true")
    tab.visit("/")
  }

  Windows { first, second, shared: storage_of(first) }
}

fn storage_of(tab: BrowserTab) -> Map<Text, Text> {
  Map.of(tab.stored_keys(:local), key => (key, tab.stored(:local, key) else ""))
}

// Each hears of the other's saves. Where both have saved under one key, the first's came later.
fn Windows.exchange(edit self) {
  var merged = copy @shared
  for tab in [@second, @first] {
    for key, text in storage_of(tab) {
      if @shared.get(key) != text { merged[key] = text }
    }
  }

  for tab in [@second, @first] {
    unheard = merged.filter((key, text) => tab.stored(:local, key) != text)
    for key, text in unheard { tab.store(:local, key, text) }
  }

  @shared = merged
}

// Lets time pass, with each soon hearing of the other.
fn Windows.go_on(edit self, time: Duration) {
  for _ in 0..time.ms() / 250 {
    @exchange()
    wait(250ms)
  }
}

// The first's clock saves a beat, before it has heard of what the second has done.
fn Windows.save_a_late_beat(self) {
  earlier = storage_of(@first)
  expect becomes_true(1s, () => storage_of(@first) != earlier)
}

fn open_hunt() -> Windows {
  open_both(28, hunting_booth(), :bear_hunt, hunters(stickers: 6) + List.filled(25, stingy))
}

fn shows_the_hunt_won(tab: BrowserTab) -> Bool {
  tab.click("Ledger")
  tab.texts(css(".notice h2")) == ["You packed up early"]
    and tab.is_visible("You won Bear Hunt!")
    and tab.texts(css(".entry dd")).last() == "$37.79"
    and till(tab) == "$85.04"
    and tab.count(css(".ledger tbody tr")) == 1
}

test "a day that's packed up in one window isn't opened again by the other's beat" {
  set_time_limit(120s)
  var windows = open_hunt()
  both = [windows.first, windows.second]
  windows.first.click("Go on")
  windows.second.click("Pack up now")
  windows.save_a_late_beat()
  for time in [1s, 10s] {
    windows.go_on(time)
    expect both.all(tab => shows_the_hunt_won(tab))
  }

  for tab in both { tab.reload() }
  expect both.all(tab => shows_the_hunt_won(tab))

  both[each(0, 1)].click("Next morning")
  windows.go_on(1s)
  expect both.all(tab => tab.is_visible("Day 2 · Village Green") and till(tab) == "$85.04")

  player = both[each(0, 1)]
  for press in ["Start over", "Start again"] { player.click(press) }
  windows.go_on(1s)
  for tab in both {
    tab.click("Ledger")
    expect tab.is_visible("Day 1 · Village Green") and till(tab) == "$30.00"
    expect tab.count(css(".ledger tbody tr")) == 0
  }

  player.click("Open the booth")
  windows.go_on(750ms)
  expect both.all(tab => tab.texts(css(".news"))[0].starts_with("1 of 40 have come by"))
}
