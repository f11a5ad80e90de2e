import test_tabs { BrowserTab, css, open_tab, wait }
import ./booth { Booth }
import ./helpers { for_sticker, keen, open_afternoon, stingy }

with test_tabs

// Opens the page on an afternoon that's running, at which the third visitor buys a turn.
fn open_running() -> BrowserTab {
  tab = open_afternoon(
    Booth(),
    [stingy, stingy, keen(:reader, for_sticker)] + List.filled(37, stingy),
  )
  tab.click("Sound")
  tab.set_frame_rate(25)
  tab
}

fn state_of(tab: BrowserTab) -> List<Text> { tab.texts(css(".till, .news, .shelf > text")) }

test "the afternoon waits behind How to play, and then goes on, still fast" {
  tab = open_running()
  tab.click("Fast")
  wait(400ms)
  expect tab.is_visible("2 of 40 have come by, and 0 played.")
  earlier = state_of(tab)
  tab.click("How to play")
  wait(1m)
  expect state_of(tab) == earlier
  tab.click("Roll up!")
  wait(1s)
  expect tab.is_visible("8 of 40 have come by, and 1 played.")
}
