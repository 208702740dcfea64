// A whole year of minutes, through the page and its storage.
import test_tabs { css, open_tab }
import ../helpers { at, one_day }
import ../page_helpers { add, breakdown }

test "a year of readings, a minute apart, is read and kept" with test_tabs {
  set_time_limit(180s)
  start = at("01-01 00:00")
  var text = ""
  for minutes in 0..=365 * one_day {
    text.add("{Moment.from_ms((start + minutes * 60) * 1000)},{minutes / 10}.{minutes % 10}\n")
  }

  tab = open_tab("/")
  tab.click("Paste readings")
  tab.add_file("year.csv", "text/csv", text.bytes)
  tab.drop_files(css(".drop-zone"), ["year.csv"])
  tab.click("Look for leaks")
  tab.reload()
  expect breakdown(tab)[0] == "Steady trickle | 52,560.0 | $341.64"
}

test "a year of usage in gallons, with other columns, is kept and added to" with test_tabs {
  set_time_limit(300s)
  start = at("01-01 00:00")
  var text = "id,used,at\n"
  for minutes in 0..365 * one_day {
    used = if minutes % 100 == 50 { "unavailable" } else { "0.0{2 + minutes % 2}" }
    text.add("a,{used},{Moment.from_seconds(start + minutes * 60)}\n")
  }

  tab = open_tab("/")
  tab.click("Paste readings")
  tab.type("The meter counts", "US gallons")
  tab.type("The amounts are", "Usage from each time")
  tab.add_file("year.csv", "text/csv", text.bytes)
  tab.drop_files(css(".drop-zone"), ["year.csv"])
  tab.click("Look for leaks")
  add(tab, "2027-01-01 00:00,0.12")
  tab.reload()

  // That's 13,035 gallons.
  expect breakdown(tab).last() == "Total | 49,342.84 L | $320.73"
}
