import test_tabs { css, open_tab }
import ../page_helpers { breakdown, offer, open_two_days, paste, preview, two_days, two_flushes }

with test_tabs

const unlabeled: List<Text> = [
  "Steady trickle | 360.0 | $2.34",
  "Unexplained | 337.3 | $2.19",
  "Gap in readings | 56.0 | $0.37",
  "Total | 753.3 L | $4.90",
]

test "pasted readings are broken down, and outlast a reload and a look at the sample" {
  tab = open_two_days()
  expect breakdown(tab) == unlabeled
  expect tab.texts(css(".dial")) == ["The meter went from 1,000.0 to 1,753.3 L."]
  tab.reload()
  tab.click("Sample")
  expect breakdown(tab) != unlabeled
  tab.click("My readings")
  expect breakdown(tab) == unlabeled
}

test "a mistake in either field is pointed out, and holds the form back" {
  tab = open_tab("/")
  tab.click("Paste readings")
  expect tab.is_disabled("Look for leaks")
  tab.type("Meter readings", "2026-06-01 00:00,5\n2026-06-01 00:01,4")
  expect tab.has_text(css("dialog"), "runs backward at line 2")
    and tab.is_disabled("Look for leaks")
  tab.type("Meter readings", "2026-06-01 00:00,5\n2026-06-01 00:01,6")
  tab.type("Vacant dates", "next week")
  expect tab.has_text(css("dialog"), "Line 1 should be a date")
    and tab.is_disabled("Look for leaks")
  tab.click("Cancel")
  expect tab.is_visible("Try a sample season")
}

test "a file in gallons is previewed, and shown with the decimals that it needs" {
  tab = open_tab("/")
  tab.click("Paste readings")
  tab.add_file("meter.csv", "text/csv", "6/1/2026 7:00,10\n6/1/2026 7:01,20".bytes)
  tab.drop_files(css(".drop-zone"), ["meter.csv"])
  tab.type("The meter counts", "US gallons")
  expect tab.is_visible("2 readings, 1 minute apart. 37.9 L in all, over Mon Jun 1, 07:00 – 07:01.")
  tab.click("Look for leaks")
  expect breakdown(tab) == ["Unexplained | 37.86 | $0.25", "Total | 37.86 L | $0.25"]
}

test "a very long paste is read without being put in the field" {
  tab = open_tab("/")
  tab.click("Paste readings")
  tab.paste("Meter readings", two_days().replace(",", ",{" ".repeat(60)}"))
  expect tab.count(css("dialog pre")) == 1
  tab.click("Look for leaks")
  expect breakdown(tab) == unlabeled
}

test "readings are shown even if there's no room to save them" {
  tab = open_tab("/")
  tab.set_storage_full(true)
  paste(tab, two_days())
  expect breakdown(tab) == unlabeled
}

test "the preview counts the headings and the skipped lines" {
  tab = open_tab("/")
  tab.click("Paste readings")
  tab.paste(
    "Meter readings",
    "time,m3\n2026-06-01 00:00,5\n2026-06-01 00:01,unavailable\ntime,m3\n2026-06-01 00:02,6",
  )
  expect tab.is_visible(
    "2 readings, 2 minutes apart. 1.0 L in all, over Mon Jun 1, 00:00 – 00:02. That leaves out 2 headings and 1 skipped line."
  )
}

test "Clear empties the form, which asks for readings again" {
  tab = open_tab("/")
  offer(tab, two_flushes())
  expect tab.is_enabled("Look for leaks")
  tab.click("Clear")
  expect preview(tab).starts_with("Give a time and an amount on each line")
  expect tab.is_disabled("Look for leaks")
}
