import test_tabs { css, open_tab }
import ../page_helpers { is_in_view, liters, offer, preview, sensor_export, shown, utility_export }

with test_tabs

test "an export with one column of numbers needs no choice" {
  tab = open_tab("/")
  offer(tab, sensor_export.replace("1006,2026-06-01T00:01", "10x6,2026-06-01T00:01"))
  expect preview(tab).starts_with("Line 3 has an amount that can't be read.")
    and tab.is_disabled("Look for leaks")
  tab.type("Meter readings", sensor_export)
  expect preview(tab).starts_with(
    "4 readings, 1 minute apart. 10.5 L in all, over Mon Jun 1, 00:00 – 00:04. That leaves out 1 heading and 1 skipped line."
  )
  tab.click("Look for leaks")
  expect liters(tab) == ["Unexplained | 6.0", "Gap in readings | 4.5", "Total | 10.5 L"]
}

test "with several columns of numbers, the host has to choose" {
  tab = open_tab("/")
  offer(tab, utility_export)
  expect tab.value("Time column") == "1" and tab.is_disabled("Look for leaks")
  expect preview(tab) == "Choose the column that has the amounts."
  expect tab.texts(css("dialog option"))[..6] == [
    "Meter (77, 77)", "Date (6/1/2026, 6/1/2026)", "Time (23:58, 23:59)", "Note (checked)",
    "Reading (1000, 1002)", "Usage (0, 2)",
  ]
  tab.type("Amount column", "Reading (1000, 1002)")
  tab.click("Look for leaks")
  expect liters(tab).last() == "Total | 5.0 L"
    and shown(tab) == "Mon Jun 1, 23:58 – Tue Jun 2, 00:00"
}

test "another column may be chosen for the time" {
  tab = open_tab("/")
  offer(tab, "2026-06-01 00:00,2026-06-01 00:01,5\n2026-06-01 00:01,2026-06-01 00:02,6")
  tab.type("Time column", "Column 2 (2026-06-01 00:01, 2026-06-01 00:02)")
  expect preview(tab).ends_with("over Mon Jun 1, 00:01 – 00:02.")
}

test "the form remembers how the export is written, and its columns while the headings are the same" {
  tab = open_tab("/")
  offer(tab, utility_export)
  tab.type("Amount column", "Reading (1000, 1002)")
  tab.type("The meter counts", "US gallons")
  tab.type("3/4 means", "3 April")
  tab.type("Number style", "1.234,5")
  tab.click("Look for leaks")
  tab.reload()
  offer(tab, utility_export.replace("6/1/", "7/1/"))
  expect ["Amount column", "The meter counts", "3/4 means", "Number style"].map(it => tab.value(it))
    == ["4", "gallons", "day_first", "comma"]
  tab.type("Meter readings", utility_export.replace("Reading,Usage", "Usage,Reading"))
  expect tab.value("Amount column") == "" and tab.is_disabled("Look for leaks")
}

test "columns with no headings are asked for each time" {
  tab = open_tab("/")
  text = "2026-06-01 00:00,1000,0\n2026-06-01 00:01,1002,2"
  offer(tab, text)
  tab.type("Amount column", "Column 2 (1000, 1002)")
  tab.click("Look for leaks")
  offer(tab, text)
  expect tab.value("Amount column") == ""
}

test "the buttons stay in view when columns are asked for" {
  tab = open_tab("/")
  tab.resize(1280, 800)
  offer(tab, utility_export)
  expect is_in_view(tab, "Look for leaks") and is_in_view(tab, "Cancel")
}
