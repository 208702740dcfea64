import test_tabs { css, open_tab }
import ./page_helpers { is_in_view, offer, open_two_days, shown, utility_export }

with test_tabs

test "the sample opens with its trickle, its garden and its gaps already found" {
  tab = open_tab("/")
  tab.click("Try a sample season")
  expect tab.texts(css(".breakdown td .legend"))
    == ["Steady trickle", "Garden watering", "Unexplained", "Gap in readings"]
  expect tab.count(css(".plot .vacant")) == 5
  tab.click("Taken apart")
  expect tab.texts(css(".lane .name")) == tab.texts(css(".breakdown td .legend"))
}

test "a click on the map opens those hours, and marks them" {
  tab = open_two_days()
  tab.point_at(css(".map svg"), 750.0, 520.0)
  tab.pointer_down()
  tab.pointer_up()
  expect shown(tab) == "Tue Jun 2, 09:30 – 15:30"
  expect tab.attribute(css(".in-view"), "d") == "M500.0 396H1000.0V646H500.0Z"
  expect tab.attribute(css(".map .gap"), "d") == "M0.0 583H500.0V625H0.0Z"
}

test "the chart marks the gap, the empty day and the start of the trickle where they are" {
  tab = open_two_days()
  chart = tab.bounding_box(css(".plot"))
  for (mark, hours) in [(".unread", 14.0), (".vacant", 24.0), (".flag", 36.0)] {
    across = (tab.bounding_box(css(".plot {mark}")).x - chart.x) / chart.width
    expect (across * 48.0 - hours).abs() < 0.05
  }
}

test "the page fits a phone" {
  tab = open_two_days()
  tab.resize(360, 740)
  tab.click("Find one shower")
  expect not tab.overflows_horizontally(css("html"))
}

test "every form keeps its buttons in view, however long it grows and whatever the window" {
  set_time_limit(120s)
  (width, height) = each((1280, 800), (1024, 600), (360, 740), (740, 360))
  tab = open_two_days()
  tab.resize(width, height)
  offer(tab, utility_export)
  expect is_in_view(tab, "Look for leaks") and is_in_view(tab, "Cancel")
  tab.click("Cancel")
  tab.click("House and price")
  for _ in 0..6 { tab.click("Add a watering time") }
  expect is_in_view(tab, "Save") and is_in_view(tab, "Cancel")
}

test "each lane has its own scale, and the time axis follows the zoom" {
  tab = open_two_days()
  tab.click("Taken apart")
  expect tab.texts(css(".lane .name")) == ["Steady trickle", "Unexplained", "Gap in readings"]
  expect tab.texts(css(".lane .level")) == ["1", "20", "1"]
  tab.click("Zoom in")
  expect tab.texts(css("#flow .axis span")) == ["18:00", "21:00", "Jun 2", "03:00", "06:00"]
}
