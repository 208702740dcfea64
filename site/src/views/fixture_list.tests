import test_tabs { css, open_tab }
import ../helpers { flush, minutes_with, one_day }
import ../page_helpers {
  breakdown, click_hour, drag_across, label_hour, logged, open_pasted, open_two_days, paste, shown,
  two_days, two_flushes,
}

with test_tabs

test "one label of each explains everything but the gap" {
  tab = open_two_days()
  label_hour(tab, 7.0, "Toilet")
  label_hour(tab, 7.55, "Shower")
  label_hour(tab, 10.0, "Tap")
  label_hour(tab, 29.1, "Garden timer")
  expect tab.is_visible("Is the garden watered Tue at 05:00, for 10 minutes?")
  tab.click("Add to schedule")
  tab.reload()
  expect tab.texts(css(".learned small")) == ["6.0 L a flush", "8.0 L a minute", "1.3 L or so"]
  expect breakdown(tab) == [
    "Steady trickle | 360.0 | $2.34",
    "Toilet refilling | 12.0 | $0.08",
    "Garden watering | 200.0 | $1.30",
    "Shower | 112.0 | $0.73",
    "Toilet | 12.0 | $0.07",
    "Tap | 1.3 | $0.01",
    "Unexplained | 0.0 | $0.00",
    "Gap in readings | 56.0 | $0.37",
    "Total | 753.3 L | $4.90",
  ]
}

test "the chart draws the flush on top of the shower that it overlapped" {
  tab = open_two_days()
  label_hour(tab, 7.0, "Toilet")
  label_hour(tab, 7.55, "Shower")
  click_hour(tab, 9.05)
  tab.click("Zoom to selection")
  expect shown(tab) == "Mon Jun 1, 08:34 – 09:34" and tab.texts(css(".level span")) == ["20", "10"]
  expect tab.attribute(css(".plot .toilet"), "d")
    == "M483.3 400H500.0V600H483.3ZM500.0 500H516.7V600H500.0Z"
}

test "a wrong label can be corrected or forgotten" {
  tab = open_two_days()
  label_hour(tab, 7.55, "Toilet")
  label_hour(tab, 7.55, "Shower")
  expect tab.texts(css(".learned small")) == ["8.0 L a minute"] and tab.is_visible("1 of 5")
  tab.click("Forget this shower")
  expect tab.count(css(".breakdown .shower")) == 0 and tab.is_visible("0 of 5")
}

test "a gap can't be labeled" {
  tab = open_two_days()
  drag_across(tab, 13.0 / 48.0, 16.0 / 48.0)
  tab.click(css(".bar button", text: "Shower"))
  expect tab.has_text(css(".toast"), "There are no readings there") and tab.is_visible("0 of 5")
}

test "three whole days can't be labeled, and stay selected" {
  (button, refusal) = each(
    ("Toilet", "An example should be one use. Select less than four hours."),
    ("Garden timer", "Select just one run of the garden's timer."),
  )
  tab = open_pasted(two_flushes())
  tab.press_in(css(".plot"), "enter")
  tab.click(css(".bar button", text: button))
  expect tab.has_text(css(".toast"), refusal)
  expect tab.is_visible("0 of 5") and tab.count(css(".program")) == 0
  expect tab.texts(css(".selected")) == ["12.1 L in 3 days"]
}

test "the page offers examples, and labels none until it's told to" {
  tab = open_two_days()
  tab.click("Find one dishwasher")
  expect tab.has_text(css(".toast"), "Nothing here looks typical")
  tab.click("Find one toilet")
  expect tab.is_visible("Mon Jun 1, 07:00 – 07:02")
  tab.click("Show another")
  expect tab.is_visible("Tue Jun 2, 03:00 – 03:02") and tab.is_visible("0 of 5")
  tab.click("Yes, label it")
  expect tab.is_visible("Toilet: 12.0 L found in all.") and tab.is_visible("1 of 5")
  tab.click("Sample")
  expect tab.is_visible("0 of 5")
}

test "an offer doesn't come back once shorter readings have been pasted" {
  tab = open_two_days()
  tab.click("Find one toilet")
  paste(tab, logged(minutes_with(600, [(420, flush)]), _ => true))
  drag_across(tab, 421.0 / 600.0, 421.0 / 600.0)
  expect tab.is_visible("6.0 L in 2 minutes") and not tab.is_visible("Show another")
}

test "an offer stands just as long as its readings, in whichever tab they're replaced" {
  set_time_limit(120s)
  (minutes, lines_apart, is_same) =
    each((2 * one_day, 1, true), (600, 1, false), (2 * one_day, 10, false))
  text = logged(minutes_with(minutes, [(420, flush)]), it => it < 600 or it % lines_apart == 0)
  tabs = [open_two_days(), open_tab("/")]
  tabs[0].click("Find one toilet")
  paste(tabs[each(0, 1)], if is_same { two_days() } else { text })
  if tabs[0].is_enabled("Whole season") { tabs[0].click("Whole season") }
  drag_across(tabs[0], 421.0 / F64(minutes), 421.0 / F64(minutes))
  expect tabs[0].is_visible("6.0 L in 2 minutes") and tabs[0].is_visible("Show another") == is_same
}

test "two tabs keep each other's labels" {
  first = open_two_days()
  second = open_tab("/")
  first.click("Find one toilet")
  second.click("Find one tap")
  first.click("Yes, label it")
  second.click("Yes, label it")
  expect first.is_visible("2 of 5") and second.is_visible("2 of 5")
}
