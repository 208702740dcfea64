import test_tabs { css, open_blank_tab, open_tab }
import ../helpers { minutes_with, one_day, shower }
import ../page_helpers {
  breakdown, click_hour, drag_across, logged, open_pasted, open_two_days, paste, point_across,
  shown, two_days,
}

with test_tabs

test "a click selects one use, and a backward drag selects a stretch" {
  tab = open_two_days()
  click_hour(tab, 7.55)
  expect tab.texts(css(".selected")) == ["56.0 L in 8 minutes"]
  expect tab.texts(css(".breakdown hgroup > *")) == ["Your selection", "Mon Jun 1, 07:30 – 07:38"]
  expect tab.texts(css(".dial")) == ["The meter went from 1,006.0 to 1,062.0 L."]

  tab.click("Whole season")
  drag_across(tab, 14.5 / 48.0, 8.5 / 48.0)
  expect breakdown(tab)
    == ["Unexplained | 63.3 | $0.41", "Gap in readings | 56.0 | $0.37", "Total | 119.3 L | $0.78"]
}

test "the buttons and the keys move the chart, and the breakdown follows" {
  tab = open_two_days()
  expect tab.is_disabled("Earlier") and tab.is_disabled("Zoom out")
  tab.click("Zoom in")
  expect shown(tab) == "Mon Jun 1, 16:00 – Tue Jun 2, 08:00"
  expect breakdown(tab) == ["Unexplained | 206.0 | $1.34", "Total | 206.0 L | $1.34"]
  tab.click("Earlier")
  expect shown(tab) == "Mon Jun 1, 00:00 – 16:00"
  tab.press_in(css(".plot"), "right")
  tab.press("enter")
  expect shown(tab) == "Mon Jun 1, 01:36 – 17:36" and tab.is_visible("181 L in 16 hours")
  tab.press("0")
  expect shown(tab) == "Jun 1 – Jun 2, 2026"
}

test "a use can be labeled by the keys alone, however often the meter is read" {
  set_time_limit(120s)
  minutes_apart = each(5, 20, 30, 60)
  tab = open_pasted(
    logged(minutes_with(2 * one_day, [(1430, shower)]), it => it % minutes_apart == 0)
  )
  for _ in 0..25 { tab.press_in(css(".plot"), "+") }
  tab.press("enter")
  tab.press_in(css(".bar button", text: "Shower"), "enter")
  expect tab.is_visible("1 of 5")
}

test "Escape in the middle of a drag brings the earlier selection back" {
  tab = open_two_days()
  click_hour(tab, 7.55)
  point_across(tab, 0.1)
  tab.pointer_down()
  point_across(tab, 0.9)
  expect not tab.is_visible("56.0 L in 8 minutes")
  tab.press("escape")
  point_across(tab, 0.8)
  tab.pointer_up()
  expect tab.is_visible("56.0 L in 8 minutes")
}

test "two fingers zoom, and select nothing" {
  tab = open_blank_tab()
  tab.add_touch_screen()
  tab.visit("/")
  paste(tab, two_days())
  tab.finger_down(css(".plot"), 200.0, 100.0)
  tab.finger_move(css(".plot"), 150.0, 100.0)
  tab.finger_down(css(".plot"), 250.0, 100.0, finger: 2)
  tab.finger_move(css(".plot"), 350.0, 100.0, finger: 2)
  tab.finger_up(finger: 2)
  tab.finger_up()
  expect tab.is_enabled("Zoom out") and tab.count(css(".selection")) == 0
}

test "from a whole season, a drag selects whole days and a click opens one" {
  tab = open_tab("/")
  tab.click("Try a sample season")
  drag_across(tab, 7.5 / 84.0, 10.5 / 84.0)
  expect tab.is_visible("Jun 8 – Jun 11, 2026")
  drag_across(tab, 2.5 / 84.0, 2.5 / 84.0)
  expect shown(tab) == "Wed Jun 3"
}

test "new readings don't inherit the old ones' selection" {
  tab = open_two_days()
  tab.press_in(css(".plot"), "enter")
  paste(tab, "2027-01-01 00:00,1\n2027-01-01 00:01,2")
  expect tab.texts(css(".breakdown h2")) == ["The whole season"]
}
