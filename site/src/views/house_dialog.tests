import test_tabs { css, open_tab }
import ../page_helpers { breakdown, fill_in_watering, label_flush, open_two_days }

with test_tabs

test "a refill stops being a leak once it's known to be the garden's timer, until that's removed" {
  tab = open_two_days()
  label_flush(tab)
  tab.click("House and price")
  tab.click("Add a watering time")
  tab.type("Starts at", "03:05")
  expect tab.is_disabled("Save")
  tab.type("Minutes", "2")
  tab.click("Wed")
  tab.click("Save")
  expect tab.is_visible("Mon, Tue, Thu, Fri, Sat, Sun at 03:05, for 2 minutes")
  expect breakdown(tab)[1..3] == ["Toilet refilling | 6.0 | $0.04", "Garden watering | 6.0 | $0.04"]

  tab.click("House and price")
  expect tab.value("Starts at") == "03:05" and not tab.is_checked("Wed")
  tab.click("Remove this watering time")
  tab.click("Save")
  expect breakdown(tab)[1] == "Toilet refilling | 12.0 | $0.08"
}

test "the price and the vacant dates can be changed" {
  tab = open_two_days()
  tab.click("House and price")
  tab.type("Price of 1,000 liters", "10")
  tab.type("Currency", "€")
  tab.type("Vacant dates", "1/6/2026")
  expect tab.is_disabled("Save")
  tab.type("Vacant dates", "2026-06-01")
  tab.click("Save")
  tab.reload()
  expect breakdown(tab).last() == "Total | 753.3 L | €7.53"
  expect tab.has_text(css(".caveats"), "125 L flowed")
}

test "a form with no price isn't saved, and Cancel drops what was typed" {
  tab = open_two_days()
  tab.click("House and price")
  tab.type("Price of 1,000 liters", "")
  tab.click("Save")
  tab.click("Cancel")
  tab.click("House and price")
  expect tab.value("Price of 1,000 liters") == "6.50"
}

test "saving a new price keeps the watering that another tab added meanwhile" {
  first = open_two_days()
  second = open_tab("/")
  for tab in [first, second] { tab.click("House and price") }
  fill_in_watering(second, "05:00", 10)
  second.click("Save")
  first.type("Price of 1,000 liters", "7")
  first.click("Save")
  expect first.texts(css(".program")) == ["every day at 05:00, for 10 minutes"]
}
