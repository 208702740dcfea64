// Readings whose times give a zone, and the hour that the house's clocks repeat.
import test_tabs { BrowserTab, css, open_blank_tab }
import ./helpers { minutes_with }
import ./page_helpers { headline, liters, logged_in_utc, paste, shown }

with test_tabs

fn open_in(browser_zone: Str) -> BrowserTab {
  tab = open_blank_tab()
  tab.set_time_zone(browser_zone)
  tab.visit("/")
  tab
}

fn water_on_tuesdays(tab: BrowserTab, start: Str) {
  tab.click("House and price")
  tab.click("Add a watering time")
  tab.type("Starts at", start)
  tab.type("Minutes", "150")
  for other in ["Mon", "Wed", "Thu", "Fri", "Sat", "Sun"] { tab.click(other) }
  tab.click("Save")
}

// Two days in Los Angeles, with a drip on Monday, and 1,200 L from 05:00 on Tuesday.
fn two_days_in_utc() -> Text {
  volumes = minutes_with(2880, [(9 * 60, [100]), (29 * 60, List.filled(150, 8000))])
  logged_in_utc("06-01 07:00", volumes)
}

test "watering by the house's clock is no leak, though the logger writes UTC" {
  tab = open_in("America/Los_Angeles")
  paste(tab, two_days_in_utc())
  water_on_tuesdays(tab, "05:00")
  for _ in 0..2 {
    expect headline(tab) == "No leak found so far" and shown(tab) == "Jun 1 – Jun 2, 2026"
    expect liters(tab) == ["Garden watering | 1,200.0", "Unexplained | 0.1", "Total | 1,200.1 L"]
    tab.reload()
  }
}

test "the hour that the house's clocks repeat is a gap, even on a Saturday night" {
  (zone, start, period, gap) = each(
    ("America/Los_Angeles", "11-01 07:00", "Sun Nov 1, 00:00 – 03:00", "Sun Nov 1, 00:59 – 02:00"),
    (
      "America/Santiago",
      "04-05 01:00",
      "Sat Apr 4, 22:00 – Sun Apr 5, 01:00",
      "Sat Apr 4, 22:59 – Sun Apr 5, 00:00",
    ),
  )
  tab = open_in(zone)
  paste(tab, logged_in_utc(start, List.filled(240, 100)))
  expect shown(tab) == period
  expect liters(tab) == ["Unexplained | 11.9", "Gap in readings | 12.1", "Total | 24.0 L"]
  tab.click(css(".caveats button"))
  expect tab.texts(css(".breakdown hgroup p")) == [gap]
}
