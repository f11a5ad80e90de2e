import test_tabs { BrowserTab, css }
import ./afternoon { Accounts }
import ./helpers/booths { booth_with }
import ./helpers/starts { Save, open_save }
import ./season { Day, Promise }

with test_tabs

fn losses_in(tab: BrowserTab, selector: Str) -> Int {
  tab.texts(css(selector)).sum(text => text.split_text("−").list().size - 1)
}

test "on a losing day, no screen has a minus sign in text that can wrap" {
  set_time_limit(120s)
  var booth = booth_with(30_00)
  booth.set_price(10_00)
  yesterday = Day {
    venue: :village_green,
    promise: Promise { profit: -9_99, risk: 0 },
    accounts: Accounts { packing: 1_00 },
    turns: 0,
    missed: 0,
    emptied: [],
  }

  tab = open_save(Save { booth, ledger: [yesterday] })
  for press in ["Odds and stock", "Price and crowd", "Ledger", "Open the booth", "Skip"] {
    tab.click(press)

    // An SVG's text is never wrapped.
    expect losses_in(tab, "body") == losses_in(tab, ".amount, svg text")
    expect losses_in(tab, ".amount") >= 3
  }
}
