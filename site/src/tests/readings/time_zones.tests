// Readings whose times give a zone, and the hour that the house's clocks repeat.
import test_tabs { BrowserTab, css, role }
import ../../helpers { at, minutes_with, one_day }
import ../../page_helpers {
  add_watering, breakdown, headline, line_at, liters, logged, open_in, paste, shown,
}
import ../../rules/clock { day, hour, minute }

with test_tabs

// Two days in Los Angeles, with a drip on Monday, and 1,200 L from 05:00 on Tuesday.
fn two_days_in_utc() -> Text {
  volumes = minutes_with(2 * one_day, [(9 * 60, [100]), (29 * 60, List.filled(150, 8000))])
  logged(volumes, _ => true, start: at("06-01 07:00"), zone: "Z")
}

test "watering by the house's clock is no leak, though the logger writes UTC" {
  tab = open_in("America/Los_Angeles")
  paste(tab, two_days_in_utc())
  add_watering(tab, "05:00", 150, days: "-T-----")
  for _ in 0..2 {
    expect headline(tab) == "No leak found so far" and shown(tab) == "Jun 1 – Jun 2, 2026"
    expect liters(tab) == ["Garden watering | 1,200.0", "Unexplained | 0.1", "Total | 1,200.1 L"]
    tab.reload()
  }
}

const zone_field = "The house's time zone"

test "the same hours are a leak if they're taken for the house's own" {
  (zone, mark) = each(("UTC", "Z"), ("America/Los_Angeles", ""))
  tab = open_in(zone)
  paste(tab, two_days_in_utc().replace("Z", mark))
  add_watering(tab, "05:00", 150, days: "-T-----")
  expect tab.texts(css(".suspect strong")) == ["1,200 L · $7.80"]
  expect tab.texts(css(".suspect button")) == ["Began Tue Jun 2, 12:00"]
}

test "the zone starts as the browser's, is named if it moved a time, and is remembered" {
  tab = open_in("Europe/London")
  tab.click("Paste readings")
  expect tab.value(zone_field) == "Europe/London"
  tab.paste("Meter readings", "2026-06-01 07:00,1\n2026-06-01 07:01 PDT,2")
  expect tab.is_visible("2 readings, 1 minute apart. 1.0 L in all, over Mon Jun 1, 07:00 – 07:01.")
  tab.type("Meter readings", "2026-06-01 07:00,1\n2026-06-01 14:01Z,2")
  tab.type(zone_field, "los ang")
  expect tab.has_text(css("dialog"), "Choose the house's time zone")
    and tab.is_disabled("Look for leaks")
  tab.click(role(:option, "America/Los_Angeles"))
  expect tab.is_visible(
    "2 readings, 1 minute apart. 1.0 L in all, over Mon Jun 1, 07:00 – 07:01. Times were moved to the clock in America/Los_Angeles."
  )
  tab.click("Look for leaks")
  tab.reload()
  tab.click("Paste readings")
  expect tab.value(zone_field) == "America/Los_Angeles"
}

test "a form that was left open keeps the zone that another tab chose" {
  (first, second) = (open_in("Europe/London"), open_in("Europe/London"))
  for tab in [first, second] {
    tab.click("Paste readings")
    tab.paste("Meter readings", "2026-06-01 07:00,1\n2026-06-01 07:01,2")
  }

  second.type(zone_field, "Asia/Tokyo")
  second.press("enter")
  for tab in [second, first] { tab.click("Look for leaks") }
  first.click("Paste readings")
  expect first.value(zone_field) == "Asia/Tokyo"
}

test "readings and notes that were saved with no zone open as they were" {
  tab = open_in("America/Los_Angeles")
  tab.store(:local, "readings", `{"seconds":[1793494800,60,60],"volumes":[0,1000,1000]}`)
  tab.store(
    :local,
    "notes",
    `{"house":{"vacancies":[],"waterings":[]},"labels":[],"price":"10.00","currency":"euro"}`,
  )
  tab.store(:local, "source", `"own"`)
  tab.reload()
  expect shown(tab) == "Sun Nov 1, 01:00 – 01:02"
    and breakdown(tab).last() == "Total | 2.0 L | €0.02"
}

test "the hour that the house's clocks repeat is a gap, even on a Saturday night" {
  (zone, start, period, gap) = each(
    ("America/Los_Angeles", "11-01 07:00", "Sun Nov 1, 00:00 – 03:00", "Sun Nov 1, 00:59 – 02:00"),
    (
      "America/Santiago",
      "04-05 01:00",
      "Sat Apr 4, 22:00 – Sun Apr 5, 01:00",
      "Sat Apr 4, 22:59 – Sun Apr 5, 00:00",
    ),
  )
  tab = open_in(zone)
  paste(tab, logged(List.filled(240, 100), _ => true, start: at(start), zone: "Z"))
  expect shown(tab) == period
  expect liters(tab) == ["Unexplained | 11.9", "Gap in readings | 12.1", "Total | 24.0 L"]
  tab.click(css(".caveats button"))
  expect tab.texts(css(".breakdown hgroup p")) == [gap]
}

// A place's minutes ahead of UTC in June, and when in 2026 its clocks go back, in UTC. `ahead` is
// for just before then. These are written out, so that they owe nothing to the page's own zones.
table Place   | zone: Str             | in_june: Int | goes_back: Str | ahead: Int | back_by: Int {
  los_angeles | "America/Los_Angeles" | -420         | "11-01 09:00"  | -420       | 60
  santiago    | "America/Santiago"    | -240         | "04-05 03:00"  | -180       | 60
  cairo       | "Africa/Cairo"        | 180          | "10-29 21:00"  | 180        | 60
  chatham     | "Pacific/Chatham"     | 765          | "04-04 14:00"  | 825        | 60
  lord_howe   | "Australia/Lord_Howe" | 630          | "04-04 15:00"  | 660        | 30
}

table Mark | written: Str | ahead: Int {
  utc      | " UTC"       | 0
  gmt      | " GMT"       | 0
  east     | "+05:30"     | 330
  west     | " -0800 PST" | -480
}

test "wherever the house is, and whatever zone its logger names, watering is the garden's" {
  (place, mark) = (Place.all[each(0..Place.all.size)], Mark.all[each(0..Mark.all.size)])
  lines = List.filled_by(day / hour * 6 + 1, i => {
    in_utc = at("06-02 00:00") + (10 * i - place.in_june) * minute
    line_at(in_utc + mark.ahead * minute, "{8 * (10 * i - 300).clamp(0, 150)}", zone: mark.written)
  })

  tab = open_in(place.zone)
  paste(tab, lines.join(""))
  add_watering(tab, "05:00", 150, days: "-T-----")
  expect headline(tab) == "No leak found so far" and shown(tab) == "Tue Jun 2"
  expect liters(tab) == ["Garden watering | 1,200.0", "Unexplained | 0.0", "Total | 1,200.0 L"]
}

fn liters_in_gaps(tab: BrowserTab) -> Int {
  liters(tab)
    .filter_map(it => (try it.strip_prefix("Gap in readings | ")).cut('.').0.to_int())
    .sum()
}

// A liter flows each minute. The minutes count from when the clocks go back.
test "wherever the clocks go back, the time that repeats is a gap, and no water is lost" {
  (place, is_in_utc) = (Place.all[each(0..Place.all.size)], each(true, false))
  (first, last, apart) = each((-240, 240, 1), (-240, 240, 60), (-1, 240, 1), (-240, 0, 1))
  lines = List.filled_by((last - first) / apart + 1, i => {
    minutes = first + i * apart
    ahead = if is_in_utc {
      0
    } else if minutes < 0 {
      place.ahead
    } else {
      place.ahead - place.back_by
    }

    line_at(
      at(place.goes_back) + (minutes + ahead) * minute,
      "{i * apart}",
      zone: if is_in_utc { "Z" } else { "" },
    )
  })

  tab = open_in(place.zone)
  tab.click("Paste readings")
  tab.paste("Meter readings", lines.join(""))
  expect tab.is_enabled("Look for leaks")
  tab.click("Look for leaks")
  repeated = min(last, place.back_by) - max(first, -place.back_by)
  expect liters(tab).last() == "Total | {last - first}.0 L"
  expect repeated <= liters_in_gaps(tab) <= repeated + 2 * apart
}
