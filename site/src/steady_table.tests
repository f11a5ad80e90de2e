// The stock table stays under the pointer while its counts change.
import test_tabs { BoundingBox, BrowserTab, css, open_tab, wait }
import ./helpers/booths { booth_meeting, booth_with }
import ./helpers/starts { open_morning, open_text }
import ./helpers/steps { press_at, till }
import ./prizes { Prize }

with test_tabs

fn open_robot_booth() -> BrowserTab {
  tab = open_tab("/")
  for press in ["Slot 2: Lollipop, odds 1/4", "Tin robot"] { tab.click(press) }
  wait(600ms)
  tab
}

// From the bears down to the stickers.
fn stock(tab: BrowserTab) -> Text {
  Prize.all.reversed().map(prize => tab.value("Stock of {prize.plural}")).join(" ")
}

// Clicks at one spot, this far below the middle of where the button is now.
fn click_in_place(tab: BrowserTab, label: Str, below: F64, times: Int) {
  tab.hover(label)
  button = tab.bounding_box(label)
  for _ in 0..times {
    press_at(tab, button.x + button.width / 2.0, button.y + button.height / 2.0 + below)
    wait(700ms)
  }
}

test "clicks at one spot all go to the same shelf, as it fills and as it empties" {
  set_time_limit(120s)
  (width, height) = each((1280, 800), (1366, 768), (1920, 1080), (390, 800))
  tab = open_robot_booth()
  tab.resize(width, height)
  for below in [6.0, 0.0, -6.0] {
    click_in_place(tab, "Buy a tin robot", below, 5)
    expect stock(tab) == "2 5 4 14 14 18" and till(tab) == "$0.00"
    click_in_place(tab, "Return a tin robot", below, 7)
    expect stock(tab) == "2 0 4 14 14 18" and till(tab) == "$30.00"
    expect tab.texts(css(".news")) == ["You can't open until you have tin robots in stock."]
  }
}

test "a click on Stock for a lucky day counts, though it also enters an empty shelf's count" {
  set_time_limit(120s)
  tab = open_robot_booth()
  tab.type("Stock of tin robots", "3")
  click_in_place(tab, "Stock for a lucky day", 0.0, 1)
  expect stock(tab) == "1 9 4 14 0 20" and till(tab) == "$0.00"
}

// Where the controls are on the page, and the page's own size, which decides how far it can scroll.
fn layout_at(tab: BrowserTab, width: Int) -> List<BoundingBox> {
  tab.resize(width, 800)
  page = tab.bounding_box(css(".page"))
  boxes = tab.bounding_boxes(css(".page, .go, .stepper > *, .book footer button"))
  boxes.map(box => BoundingBox { ..box, y: box.y - page.y })
}

type Morning = first | after_a_lost_save | six_prizes_and_an_entry | rich_and_losing

fn open_on(morning: Morning) -> BrowserTab {
  match morning {
    :first => open_morning(booth_with(900_00))
    :after_a_lost_save => open_text("damaged")
    :six_prizes_and_an_entry => open_morning(booth_meeting(:full_house), entry: :full_house)
    :rich_and_losing => {
      var booth = booth_meeting(:one_in_a_million)
      for slot in 0..10 {
        booth.offer(slot, :bear) catch _ { panic("no marble is falling") }
      }

      booth.receive(100_000_00)
      open_morning(booth)
    }
  }
}

test "no count on any shelf moves the table's controls, at any width" {
  set_time_limit(120s)
  tab = open_on(Morning.all[each(0..Morning.all.size)])
  widths = each<List<Int>>(
    [320, 340, 360, 375, 390, 414, 440, 480],
    [530, 576, 580, 640, 768, 1000, 1280, 1366, 1440, 1920],
  )

  earlier = widths.map(width => layout_at(tab, width))
  for counts in [
    "0 0 0 0 0 0", "0 1 1 1 1 1", "1 1 1 1 1 1", "3 4 9 20 20 20", "999 9 99 99 99 99",
  ] {
    for index, count in counts.words().list() {
      tab.type("Stock of {Prize.all.reversed()[index].plural}", count)
      tab.press("enter")
    }

    // A refusal's toast could cover the next field.
    wait(6s)
    for index, width in widths {
      expect (counts, width, layout_at(tab, width)) == (counts, width, earlier[index])
    }
  }
}
