// What the host is told, from an export that gives usage.
import test_tabs { css, open_tab }
import ../../helpers { one_day }
import ../../page_helpers {
  add, liters, minute_lines, offer, open_in, paste, preview, shown, utility_export,
}

with test_tabs

test "usage covers the time before or after each line, and the choices are remembered" {
  (amounts, name, period) = each(
    ("Usage up to each time", "usage_until", "Mon Jun 1, 23:57 – Tue Jun 2, 00:00"),
    ("Usage from each time", "usage_from", "Mon Jun 1, 23:58 – Tue Jun 2, 00:01"),
  )
  tab = open_tab("/")
  offer(tab, utility_export)
  tab.type("Amount column", "Usage (0, 2)")
  tab.type("The amounts are", amounts)
  expect preview(tab).starts_with("3 readings, 1 minute apart. 5.0 L in all, over {period}.")
  tab.click("Look for leaks")
  tab.reload()
  expect liters(tab) == ["Unexplained | 5.0", "Total | 5.0 L"] and shown(tab) == period
  expect tab.texts(css(".dial")) == ["The usage so far went from 0.0 to 5.0 L."]
  offer(tab, utility_export)
  expect (tab.value("Amount column"), tab.value("The amounts are")) == ("5", name)
}

test "a day of hundredths of a gallon is 54.51 liters, in one piece or two" {
  (tab, first) = (open_tab("/"), each(0, 720))
  offer(tab, minute_lines(first, one_day, _ => "0.01"))
  tab.type("The meter counts", "US gallons")
  tab.type("The amounts are", "Usage from each time")
  tab.click("Look for leaks")
  tab.reload()
  if first > 0 { add(tab, minute_lines(0, first, _ => "0.01")) }
  expect liters(tab).last() == "Total | 54.51 L"
}

test "a line given twice counts twice only in an hour that the clocks repeat" {
  (date, rows) = each(
    ("11-01", "Unexplained | 10.0; Gap in readings | 10.0; Total | 20.0 L"),
    ("06-01", "Unexplained | 15.0; Total | 15.0 L"),
  )
  lines = ["00:00,1", "01:00,5", "01:00,5", "02:00,2", "03:00,3", "04:00,4"]
  tab = open_in("America/Los_Angeles")
  paste(tab, lines.map(it => "2026-{date} {it}").join("\n"), vacant: "", amounts: :usage_from)
  tab.reload()
  expect liters(tab).join("; ") == rows
}

test "two amounts for one time are refused at the second" {
  tab = open_tab("/")
  lines = ["00:00,1", "01:00,5", "01:00,6", "02:00,2", "03:00,3", "04:00,4"]
  offer(tab, lines.map(it => "2026-06-01 {it}").join("\n"))
  tab.type("The amounts are", "Usage from each time")
  expect preview(tab) == "Line 3 gives a second, different amount for the same time."
}
