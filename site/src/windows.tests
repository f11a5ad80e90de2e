// The game in two windows. In the first tests, each hears of the other's saves at once.
import random
import test_tabs { BrowserTab, becomes_true, css, open_tab, role, wait }
import ./afternoon { Afternoon }
import ./booth { Booth }
import ./helpers/booths { booth_of, booth_with, hunting_booth }
import ./helpers/crowds { for_bear, for_sticker, hunters, keen, players, stingy }
import ./helpers/receipt
import ./helpers/starts {
  Save, late_in_the_hunt, open_morning, open_paused, open_running, open_running_quietly, open_save,
}
import ./helpers/steps { ledger_text, mute_for_speed, till }
import ./prizes { Prize }

with test_tabs

test "two tabs that both run the afternoon serve each visitor once" {
  set_time_limit(120s)
  first = open_running(Booth(), List.filled(6, keen(:reader, for_sticker)))
  second = open_tab("/")
  second.click("Go on")
  wait(9s)
  for tab in [first, second] {
    expect tab.texts(css(".tally")) == ["0", "0", "6", "0", "0"] and tab.is_visible("12 stickers")

    // Six turns took $18.00, and packing the $63.90 of stock that was left cost $3.19.
    expect till(tab) == "$44.81"
  }
}

test "two tabs that both run a winning afternoon are paid one purse" {
  set_time_limit(120s)
  first = open_paused(hunting_booth(), hunters(stickers: 6), entry: :bear_hunt)
  mute_for_speed(first)
  second = open_tab("/")
  for tab in [first, second] {
    tab.set_frame_rate(4)
    tab.click("Go on")
  }

  wait(30s)
  for tab in [first, second] {
    expect tab.is_visible("You won Bear Hunt!") and till(tab) == "$85.04"
  }
}

test "packing up in one tab ends the afternoon that two are playing" {
  first = open_save(late_in_the_hunt(stickers: 6))
  mute_for_speed(first)
  second = open_tab("/")
  for tab in [first, second] { tab.click("Go on") }
  wait(600ms)
  second.click("Pack up now")
  wait(10s)
  for tab in [first, second] {
    expect receipt.heading(tab) == "You packed up early" and till(tab) == "$85.04"
    expect ledger_text(tab).starts_with("1 Held") and tab.count(css(".ledger tbody tr")) == 1
  }
}

test "Pause holds, though another tab was used to play yesterday's afternoon" {
  yesterday = open_running(Booth(), [stingy])
  yesterday.click("Skip")
  tab = open_tab("/")
  tab.click("Next morning")
  tab.click("Open the booth")
  tab.click("Pause")
  wait(2s)
  expect tab.is_visible("0 of 40 have come by, and 0 played.")
}

test "a tab plays only an afternoon that it was asked to, however the last one ended" {
  set_time_limit(120s)
  (visitor, presses) = each(
    (stingy, "Skip, Next morning"),
    (keen(:chaser, for_bear), "Skip, Pack up early, Next morning, Buy a giant bear"),
    (stingy, "Start over, Start again"),
  )

  earlier = open_running(Booth(), List.filled(3, visitor))
  mute_for_speed(earlier)
  tab = open_tab("/")
  is_hidden = each(false, true)
  ender = if is_hidden or each(false, true) { tab } else { earlier }
  if is_hidden { earlier.hide() }
  for press in presses.split_text(", ") { ender.click(press) }
  tab.click("Open the booth")
  tab.click("Pause")
  if is_hidden { earlier.show() }
  wait(1100ms)
  expect earlier.is_visible("0 of 40 have come by, and 0 played.")
  earlier.click("Go on")
  wait(600ms)
  expect tab.texts(css(".news"))[0].starts_with("1 of 40 have come by")
}

test "a dialog in one window doesn't hold up another's clock" {
  tab = open_running_quietly()
  open_tab("/").click("How to play")
  wait(1100ms)
  expect tab.is_visible("2 of 40 have come by, and 0 played.")
}

test "two tabs that are asked about the same row buy it once" {
  first = open_morning(booth_with(500_00))
  second = open_tab("/")
  for tab in [first, second] { tab.click("Add a row for $40") }
  for tab in [first, second] {
    tab.click("Buy the row")
    wait(100ms)
  }

  expect till(first) == "$460.00" and till(second) == "$460.00"
}

test "the booth opens without meeting its entry, which is then fixed in every tab" {
  tab = open_morning(booth_of(4), entry: :bear_hunt)
  other = open_tab("/")
  other.click("Challenges")
  expect not other.is_disabled("Enter Fair Shares")
  tab.click("Open the booth")
  wait(100ms)
  expect other.is_disabled("Enter Fair Shares") and other.is_disabled("Withdraw Bear Hunt")
}

test "a menu's odds go quietly when another tab opens the booth" {
  tab = open_morning(booth_of(4), entry: :bear_hunt)
  tab.click(each("Row 1, peg 1: Plain peg", "Slot 1: Crown, odds 1/16"))
  expect tab.count(css(".preview")) > 0
  other = open_tab("/")
  mute_for_speed(other)
  tab.hide()
  other.click("Open the booth")
  wait(3s)
  tab.show()
  expect tab.count(css(".preview")) == 0 and tab.count(css(".marble")) > 0
}

// In the rest, two windows save at the same instant. Chromium gives each its own copy of the
// storage, and passes the saves between them a moment later. So each is in a browser of its own
// here, and the test says when they hear of each other.

// `shared` is what was in the storage when they last heard of each other.
data Windows { first: BrowserTab, second: BrowserTab, shared: Map<Text, Text> }

// Opens both on this save, with their clocks paused.
fn open_apart(save: Save) -> Windows {
  (first, second) = (open_save(save, browser: "first"), open_save(save, browser: "second"))
  for tab in [first, second] {
    mute_for_speed(tab)
    tab.set_frame_rate(12)
  }

  Windows { first, second, shared: storage_of(first) }
}

fn storage_of(tab: BrowserTab) -> Map<Text, Text> {
  Map.of(tab.stored_keys(:local), key => (key, tab.stored(:local, key) else ""))
}

// Each hears of the other's saves. Where both have saved under one key, the first's came later.
fn Windows.exchange(edit self) {
  var merged = copy @shared
  for tab in [@second, @first] {
    for key, text in storage_of(tab) {
      if @shared.get(key) != text { merged[key] = text }
    }
  }

  for tab in [@second, @first] {
    unheard = merged.filter((key, text) => tab.stored(:local, key) != text)
    for key, text in unheard { tab.store(:local, key, text) }
  }

  @shared = merged
}

// Lets time pass, with each soon hearing of the other.
fn Windows.go_on(edit self, time: Duration) {
  for _ in 0..time.ms() / 250 {
    @exchange()
    wait(250ms)
  }
}

// The first's clock saves a beat, before it has heard of what the second has done.
fn Windows.save_a_late_beat(self) {
  earlier = storage_of(@first)
  expect becomes_true(1s, () => storage_of(@first) != earlier)
}

fn shows_the_hunt_won(tab: BrowserTab) -> Bool {
  tab.click("Ledger")
  receipt.heading(tab) == "You packed up early"
    and tab.is_visible("You won Bear Hunt!")
    and receipt.amounts(tab).last() == "$37.79"
    and till(tab) == "$85.04"
    and tab.count(css(".ledger tbody tr")) == 1
}

test "a day that's packed up in one window isn't opened again by the other's beat" {
  set_time_limit(120s)
  var windows = open_apart(late_in_the_hunt(stickers: 6))
  both = [windows.first, windows.second]
  windows.first.click("Go on")
  windows.second.click("Pack up now")
  windows.save_a_late_beat()
  for time in [1s, 10s] {
    windows.go_on(time)
    expect both.all(tab => shows_the_hunt_won(tab))
  }

  for tab in both { tab.reload() }
  expect both.all(tab => shows_the_hunt_won(tab))

  both[each(0, 1)].click("Next morning")
  windows.go_on(1s)
  expect both.all(tab => tab.is_visible("Day 2 · Village Green") and till(tab) == "$85.04")

  player = both[each(0, 1)]
  for press in ["Start over", "Start again"] { player.click(press) }
  windows.go_on(1s)
  for tab in both {
    tab.click("Ledger")
    expect tab.is_visible("Day 1 · Village Green") and till(tab) == "$30.00"
    expect tab.count(css(".ledger tbody tr")) == 0
  }

  player.click("Open the booth")
  windows.go_on(750ms)
  expect both.all(tab => tab.texts(css(".news"))[0].starts_with("1 of 40 have come by"))
}

// What the first window's late beat does.
type Beat = serves_a_visitor | empties_a_shelf | lands_the_last_marble | closes_the_day

fn open_before(beat: Beat) -> Windows {
  var booth = Booth()
  booth.set_stock(:crown, 1) catch _ { panic("stock can always go back") }
  prize: Prize = if beat is :serves_a_visitor | :empties_a_shelf { :crown } else { :duck }
  var afternoon = Afternoon(booth, [stingy] + players(booth, prize, 1) + players(booth, :duck, 1))
  beats = match beat {
    :serves_a_visitor => 0
    :empties_a_shelf => 6
    :lands_the_last_marble => 11
    :closes_the_day => 12
  }

  for _ in 0..beats { afternoon.step() }
  open_apart(Save { booth, phase: :open(afternoon) })
}

type Deed = pack_up | skip | send_runner | next_morning | buy | open | start_over

// Presses those of the deed's buttons that can be pressed.
fn carry_out(tab: BrowserTab, deed: Deed) {
  buttons: List<Str> = match deed {
    :pack_up => ["Pack up now", "Pack up early"]
    :skip => ["Skip"]
    :send_runner => ["Send the runner for $4.00"]
    :next_morning => ["Next morning"]
    :buy => ["Buy a crown"]
    :open => ["Open the booth", "Pause"]
    :start_over => ["Start over", "Start again"]
  }

  for button in buttons {
    if can_press(tab, button) { tab.click(button) }
  }
}

fn can_press(tab: BrowserTab, button: Str) -> Bool {
  tab.is_visible(role(:button, button)) and tab.is_enabled(button)
}

fn state_of(tab: BrowserTab) -> List<Text> {
  tab.texts(css(".till, .today h2, .news, .notice, .shelf > text"))
}

// The first window saves a beat, without having heard of anything that the second has done. What
// the second showed has to be what both show from then on, even if it was closed in the meantime.
fn Windows.expect_second_to_stand(edit self, is_closed: Bool) {
  done = state_of(@second)
  if is_closed { @second.reload() }
  @first.click("Go on")
  @save_a_late_beat()

  // A hidden window plays no more beats, and Pause is out of reach at an empty shelf.
  @first.hide()
  @go_on(1s)
  expect state_of(@first) == done and state_of(@second) == done
  expect storage_of(@first) == storage_of(@second)
  @first.reload()
  expect state_of(@first) == done
}

test "no beat undoes a press in another window" {
  set_time_limit(120s)
  deeds = each<List<Deed>>(
    [:pack_up],
    [:skip],
    [:skip, :send_runner],
    [:start_over],
    [:start_over, :open],
    [:pack_up, :next_morning, :buy, :open, :pack_up, :next_morning],
  )

  var windows = open_before(Beat.all[each(0..Beat.all.size)])
  for deed in deeds { carry_out(windows.second, deed) }
  windows.expect_second_to_stand(is_closed: each(false, true))
}

test "whatever is pressed in one window stands" {
  set_time_limit(120s)

  // A run takes seconds, so this draws just a few. memory.tests draws many more.
  var rng = random.new(u64(each(0..12)))
  var windows = open_before(Beat.all[rng.below(Beat.all.size)])
  earlier = state_of(windows.second)
  for _ in 0..10 {
    carry_out(windows.second, Deed.all[rng.below(Deed.all.size)])
  }

  expect state_of(windows.second) != earlier
  windows.expect_second_to_stand(is_closed: rng.below(2) == 0)
}

test "a day that one window's clock has closed isn't opened again by the other's" {
  var windows = open_before(:lands_the_last_marble)
  windows.second.click("Go on")
  expect becomes_true(2s, () => windows.second.is_visible("The shelves held"))
  windows.expect_second_to_stand(is_closed: false)
}

test "a window that missed the morning doesn't play the afternoon that another has paused" {
  var windows = open_before(:serves_a_visitor)
  windows.first.click("Go on")
  for deed in [Deed.pack_up, :next_morning, :open] { carry_out(windows.second, deed) }
  windows.go_on(2s)
  expect windows.second.is_visible("0 of 40 have come by, and 0 played.")
  expect windows.first.is_visible("Go on")
}

test "a press starts from the newest save, though its window slept through that" {
  var windows = open_before(:serves_a_visitor)
  for deed in [Deed.pack_up, :next_morning] { carry_out(windows.second, deed) }
  for key, text in storage_of(windows.second) {
    windows.first.store(:local, key, text, is_heard: false)
  }

  windows.first.click("Skip")
  expect state_of(windows.first) == state_of(windows.second)
}
