// One tab's form stays open while the other tab changes something.
import test_tabs { BrowserTab, css, open_tab }
import ../page_helpers { fill_in_watering, open_pasted, two_readings }

with test_tabs

fn open_tabs() -> (BrowserTab, BrowserTab) {
  first = open_pasted(two_readings)
  (first, open_tab("/"))
}

type Change = price | currency | add_dates | drop_dates | watering | box | readings

// Fills in a form, and returns the button that would save it. Each tab has its own `number`.
fn begin(tab: BrowserTab, change: Change, number: Int) -> Text {
  tab.click(if change == :readings { "Paste readings" } else { "House and price" })
  match change {
    :price => tab.type("Price of 1,000 liters", "7")
    :currency => tab.type("Currency", "€")
    :add_dates => tab.type("Vacant dates", "2026-06-02\n2026-07-0{number}")
    :drop_dates => tab.type("Vacant dates", "")
    :watering => fill_in_watering(tab, "0{number}:00", 10)
    :box => tab.click("Nobody comes while it's empty")
    :readings => {
      tab.paste("Meter readings", two_readings)
      return "Look for leaks"
    }
  }

  "Save"
}

test "whatever two tabs change at once, both changes are kept, and nothing else changes" {
  set_time_limit(120s)
  changes = [Change.all[each(0..Change.all.size)], Change.all[each(0..Change.all.size)]]
  (first, second) = open_tabs()
  finish_first = begin(first, changes[0], 1)
  second.click(begin(second, changes[1], 2))
  first.click(finish_first)

  first.reload()
  for i, change in changes {
    expect first.is_visible("every day at 0{i + 1}:00, for 10 minutes") == (change == :watering)
  }

  first.click("House and price")
  expect first.value("Price of 1,000 liters") == if changes.has(:price) { "7.00" } else { "6.50" }
  expect first.value("Currency") == if changes.has(:currency) { "euro" } else { "dollar" }
  expect first.is_checked("Nobody comes while it's empty") == changes.has(:box)
  dates = first.value("Vacant dates")
  expect dates.contains("2026-06-02") != changes.has(:drop_dates)
  for i, change in changes {
    expect dates.contains("2026-07-0{i + 1}") == (change == :add_dates)
  }
}

test "a watering that was picked in the sample isn't added to the host's own house" {
  set_time_limit(120s)
  (first, second) = open_tabs()
  first.click("Sample")
  first.click("Find one shower")
  first.click("Zoom to selection")
  first.press_in(css(".plot"), "enter")
  first.click(css(".bar button", text: "Garden timer"))
  second.click("My readings")
  first.click("Add to schedule")
  expect second.count(css(".program")) == 0
  second.click("Sample")
  expect second.count(css(".program")) == 2
}
