// What tests press on the page, and what they read from it.
import test_tabs { BrowserTab, css }

// With no notes to play, a test stays in the simulated browser, which is far quicker than Chromium.
pub fn mute_for_speed(tab: BrowserTab) { tab.click("Sound") }

// Presses whatever is at this spot of the window, with the mouse or a finger.
pub fn press_at(tab: BrowserTab, x: F64, y: F64, is_touch: Bool = false) {
  page = tab.bounding_box(css(".page"))
  if is_touch {
    tab.finger_down(css(".page"), x - page.x, y - page.y)
    tab.finger_up()
  } else {
    tab.point_at(css(".page"), x - page.x, y - page.y)
    tab.pointer_down()
    tab.pointer_up()
  }
}

pub fn till(tab: BrowserTab) -> Text { tab.texts(css(".till strong")).join("") }

// The numbers of the fractions under the slots, from left to right.
pub fn posted(tab: BrowserTab) -> Text { tab.texts(css(".posted text")).join(" ") }

// What the list says of each challenge.
pub fn states(tab: BrowserTab) -> List<Text> {
  tab.click("Challenges")
  tab.texts(css(".state"))
}

// The ledger's cells, from the latest day back.
pub fn ledger_text(tab: BrowserTab) -> Text {
  tab.click("Ledger")
  tab.texts(css(".ledger td")).join(" ")
}
