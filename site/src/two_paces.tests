// What the page shows for readings that change their pace.
import test_tabs { BrowserTab, css, open_tab }
import ./helpers { at, drip, minutes_with, one_day }
import ./page_helpers { add, liters, offer, shown }
import ./rules/logbook { Amounts }

with test_tabs

const one_week = 7 * one_day

// The minutes after the start of June at which the meter is read, with both ends.
fn read_each(apart: Int, from: Int, to: Int) -> List<Int> {
  List.filled_by((to - from) / apart + 1, i => from + i * apart)
}

// An hourly week, and then two days by the minute.
fn two_paces() -> List<Int> {
  read_each(60, 0, one_week) + read_each(1, one_week + 1, 9 * one_day)
}

// The lines for a meter that moves by these milliliters each minute.
fn lines(volumes: [Int], times: [Int], amounts: Amounts = :totals) -> List<Text> {
  var totals: List<Int> = [0]
  for i, volume in volumes { totals.push(totals[i] + volume) }
  var written = List<Text>()
  for i, minutes in times {
    volume = match amounts {
      :totals => totals[minutes]
      :usage_from => totals[times.get(i + 1) else continue] - totals[minutes]
      :usage_until => totals[minutes] - totals[times.get(i - 1) else continue]
    }

    when = "{Moment.from_seconds(at("06-01 00:00") + 60 * minutes)}".first_bytes(16)
    written.push("{when},{volume / 1000}.{volume % 1000 / 100}")
  }

  written
}

fn open_with(written: [Text], amounts: Amounts = :totals, vacant: Str = "") -> BrowserTab {
  tab = open_tab("/")
  offer(tab, written.join("\n"))
  tab.type("The amounts are", amounts.label)
  tab.type("Vacant dates", vacant)
  tab.click("Look for leaks")
  tab
}

fn cards(tab: BrowserTab) -> List<Text> { tab.texts(css(".suspect :is(h2, strong, p)")) }

fn three_wet_days() -> List<Int> {
  minutes_with(9 * one_day, [drip, (2 * one_day, List.filled(3 * one_day, 200))])
}

test "a trickle in an hourly week is the same once minutes are added, as totals or as usage" {
  set_time_limit(120s)
  amounts = each(Amounts.totals, :usage_from, :usage_until)
  written = lines(three_wet_days(), two_paces(), amounts: amounts)
  (hourly, by_the_minute) =
    (written[..written.size - 2 * one_day], written[written.size - 2 * one_day..])
  trickle: List<Text> = [
    "A steady trickle",
    "864 L · $5.62",
    "Began Wed Jun 3, 00:00. At last look it lost 288 L a day. It stopped after Sat Jun 6, 00:00.",
  ]
  tab = open_with(hourly, amounts: amounts)
  expect cards(tab) == trickle
  expect tab.texts(css(".far-apart"))
    == ["The readings are 60 minutes apart, so one fixture may be taken for another."]
  add(tab, by_the_minute.join("\n"))
  expect cards(tab) == trickle and tab.count(css(".unmeasured")) == 0
  expect liters(tab) == ["Steady trickle | 864.0", "Unexplained | 0.1", "Total | 864.1 L"]
  expect tab.texts(css(".far-apart"))
    == ["Some of the readings are 60 minutes apart, so one fixture may be taken for another."]
}

test "a trickle that runs across a change of pace is one leak" {
  set_time_limit(120s)
  times = each(
    two_paces(),
    read_each(15, 0, one_week) + read_each(1, one_week + 1, 9 * one_day),
    read_each(1, 0, 2 * one_day) + read_each(60, 2 * one_day + 60, 9 * one_day),
  )
  tab = open_with(lines(List.filled(9 * one_day, 200), times))
  expect cards(tab) == [
    "A steady trickle",
    "2,592 L · $16.85",
    "Began Mon Jun 1, 00:00 or earlier. At last look it lost 288 L a day. At that rate, 30 more days cost $56.16.",
  ]
}

test "a line that's missing at either pace makes a gap, and the trickle carries on across it" {
  times = two_paces().filter(it => it != 3 * one_day + 720 and not (600 < it - 8 * one_day < 610))
  tab = open_with(lines(List.filled(9 * one_day, 200), times))
  expect cards(tab)[..2] == ["A steady trickle", "2,566 L · $16.68"]
    and tab.count(css(".suspect")) == 1
  expect liters(tab) == [
    "Steady trickle | 2,566.0",
    "Unexplained | 0.0",
    "Gap in readings | 26.0",
    "Total | 2,592.0 L",
  ]
}

test "a half-hour hole in four hours of minutes is a gap, though most readings are hourly" {
  change = 2 * one_week
  minutes = read_each(1, change + 1, change + 240).filter(it => not (120 < it - change < 150))
  volumes = minutes_with(change + 240, [drip, (change + 130, [6000])])
  tab = open_with(lines(volumes, read_each(60, 0, change) + minutes))
  expect liters(tab) == ["Unexplained | 0.1", "Gap in readings | 6.0", "Total | 6.1 L"]
}

test "a runaway makes up its two hours from both paces" {
  volumes = minutes_with(9 * one_day, [drip, (one_week - 60, List.filled(150, 8000))])
  tab = open_with(lines(volumes, two_paces()), vacant: "2026-06-07 to 2026-06-08")
  expect cards(tab) == [
    "Water running nonstop",
    "1,200 L · $7.80",
    "Began Sun Jun 7, 23:00. It averaged 8.0 L a minute. It stopped after Mon Jun 8, 01:30.",
  ]
}

test "it takes over 20 slower waits to make a pace of their own" {
  hours = each(20, 21)
  times =
    read_each(1, 0, 3 * one_day).filter(it => it % 60 == 0 or not (0 < it - one_day < 60 * hours))
  tab = open_with(lines(List.filled(3 * one_day, 200), times))
  rows: List<Text> = if hours == 20 {
    ["Steady trickle | 624.0", "Unexplained | 0.0", "Gap in readings | 240.0"]
  } else {
    ["Steady trickle | 864.0", "Unexplained | 0.0"]
  }

  expect liters(tab) == rows + ["Total | 864.0 L"]
}

test "the chart zooms in as far as the quickest readings allow, though most are hourly" {
  times = read_each(60, 0, one_week) + read_each(1, one_week + 1, one_week + 60)
  tab = open_with(lines(List.filled(one_week + 60, 0), times))
  for _ in 0..25 { tab.press_in(css(".plot"), "+") }
  expect shown(tab) == "Thu Jun 4, 12:22 – 12:37"
}
