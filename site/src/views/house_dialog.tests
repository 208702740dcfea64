import test_tabs { css, open_tab }
import ../helpers { drip, flow, minutes_with, one_day }
import ../page_helpers {
  breakdown, cards, fill_in_watering, label_flush, logged, open_pasted, open_two_days, two_flushes,
}

with test_tabs

test "a refill stops being a leak once it's known to be the garden's timer, until that's removed" {
  tab = open_two_days()
  label_flush(tab)
  tab.click("House and price")
  tab.click("Add a watering time")
  tab.type("Starts at", "03:05")
  expect tab.is_disabled("Save")
  tab.type("Minutes", "2")
  tab.click("Wed")
  tab.click("Save")
  expect tab.is_visible("Mon, Tue, Thu, Fri, Sat, Sun at 03:05, for 2 minutes")
  expect breakdown(tab)[1..3] == ["Toilet refilling | 6.0 | $0.04", "Garden watering | 6.0 | $0.04"]

  tab.click("House and price")
  expect tab.value("Starts at") == "03:05" and not tab.is_checked("Wed")
  tab.click("Remove this watering time")
  tab.click("Save")
  expect breakdown(tab)[1] == "Toilet refilling | 12.0 | $0.08"
}

test "the price and the vacant dates can be changed" {
  tab = open_two_days()
  tab.click("House and price")
  tab.type("Price of 1,000 liters", "10")
  tab.type("Currency", "€")
  tab.type("Vacant dates", "1/6/2026")
  expect tab.is_disabled("Save")
  tab.type("Vacant dates", "2026-06-01")
  tab.click("Save")
  tab.reload()
  expect breakdown(tab).last() == "Total | 753.3 L | €7.53"
  expect tab.has_text(css(".caveats"), "125 L flowed")
}

test "a form with no price isn't saved, and Cancel drops what was typed" {
  tab = open_two_days()
  tab.click("House and price")
  tab.type("Price of 1,000 liters", "")
  tab.click("Save")
  tab.click("Cancel")
  tab.click("House and price")
  expect tab.value("Price of 1,000 liters") == "6.50"
}

test "saving a new price keeps the watering that another tab added meanwhile" {
  first = open_two_days()
  second = open_tab("/")
  for tab in [first, second] { tab.click("House and price") }
  fill_in_watering(second, "05:00", 10)
  second.click("Save")
  first.type("Price of 1,000 liters", "7")
  first.click("Save")
  expect first.texts(css(".program")) == ["every day at 05:00, for 10 minutes"]
}

test "a watering time can't be saved without a length and a day" {
  tab = open_pasted(two_flushes())
  hint = "Each needs a start, a length and a day."
  tab.click("House and price")
  tab.click("Add a watering time")
  tab.type("Starts at", "05:00")
  expect tab.is_visible(hint) and tab.is_disabled("Save")
  tab.type("Minutes", "10")
  expect not tab.is_visible(hint) and tab.is_enabled("Save")
  for day in ["Mon", "Tue", "Wed", "Thu", "Fri", "Sat", "Sun"] { tab.click(day) }
  expect tab.is_visible(hint) and tab.is_disabled("Save")
}

test "the price and the currency reach a leak's card and its forecast" {
  tab = open_pasted(
    logged(minutes_with(3 * one_day, [drip, flow(0, 3 * one_day, 500)]), _ => true),
    vacant: "",
  )
  tab.click("House and price")
  tab.type("Price of 1,000 liters", "10")
  tab.type("Currency", "£")
  tab.click("Save")
  expect cards(tab) == [
    "A steady trickle",
    "2,160 L · £21.60",
    "Began Mon Jun 1, 00:00 or earlier. At last look it lost 720 L a day. At that rate, 30 more days cost £216.00.",
  ]
  expect breakdown(tab).last() == "Total | 2,160.1 L | £21.60"
}
