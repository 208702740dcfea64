import test_tabs { css, open_tab }
import ./helpers { at }
import ./page_helpers { breakdown }

test "a year of readings, a minute apart, is read and kept" with test_tabs {
  set_time_limit(180s)
  start = at("01-01 00:00")
  var text = ""
  for minutes in 0..=365 * 1440 {
    text.add("{Moment.from_ms((start + minutes * 60) * 1000)},{minutes / 10}.{minutes % 10}\n")
  }

  tab = open_tab("/")
  tab.click("Paste readings")
  tab.add_file("year.csv", "text/csv", text.bytes)
  tab.drop_files(css(".drop-zone"), ["year.csv"])
  tab.click("Look for leaks")
  tab.reload()
  expect breakdown(tab)[0] == "Steady trickle | 52,560.0 | $341.64"
}
