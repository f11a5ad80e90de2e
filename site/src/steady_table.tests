// The stock table stays under the pointer while its counts change.
import test_tabs { BrowserTab, css, open_tab, wait }
import ./helpers { press_at, till }
import ./prizes { Prize }

with test_tabs

fn open_robot_booth() -> BrowserTab {
  tab = open_tab("/")
  for press in ["Slot 2: Lollipop, odds 1/4", "Tin robot"] { tab.click(press) }
  wait(600ms)
  tab
}

// From the bears down to the stickers.
fn stock(tab: BrowserTab) -> Text {
  Prize.all.reversed().map(prize => tab.value("Stock of {prize.plural}")).join(" ")
}

// Clicks at one spot, this far below the middle of where the button is now.
fn click_in_place(tab: BrowserTab, label: Str, below: F64, times: Int) {
  tab.hover(label)
  button = tab.bounding_box(label)
  for _ in 0..times {
    press_at(tab, button.x + button.width / 2.0, button.y + button.height / 2.0 + below)
    wait(700ms)
  }
}

test "clicks at one spot all go to the same shelf, as it fills and as it empties" {
  set_time_limit(120s)
  (width, height) = each((1280, 800), (1366, 768), (1920, 1080), (390, 800))
  tab = open_robot_booth()
  tab.resize(width, height)
  for below in [6.0, 0.0, -6.0] {
    click_in_place(tab, "Buy a tin robot", below, 5)
    expect stock(tab) == "2 5 4 14 14 18" and till(tab) == "$0.00"
    click_in_place(tab, "Return a tin robot", below, 7)
    expect stock(tab) == "2 0 4 14 14 18" and till(tab) == "$30.00"
    expect tab.texts(css(".news")) == ["You can't open until you have tin robots in stock."]
  }
}

test "a click on Stock for a lucky day counts, though it also enters an empty shelf's count" {
  set_time_limit(120s)
  tab = open_robot_booth()
  tab.type("Stock of tin robots", "3")
  click_in_place(tab, "Stock for a lucky day", 0.0, 1)
  expect stock(tab) == "1 9 4 14 0 20" and till(tab) == "$0.00"
}
