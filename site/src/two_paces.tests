// What the page shows for readings that change their pace.
import test_tabs { css }
import ./helpers { drip, minutes_with, one_day }
import ./page_helpers { add, cards, liters, logged, open_pasted, shown }
import ./rules/logbook { Amounts }

with test_tabs

const one_week = 7 * one_day

// An hourly week, and then minutes.
fn at_two_paces(minutes: Int) -> Bool { minutes % 60 == 0 or minutes > one_week }

fn three_wet_days() -> List<Int> {
  minutes_with(9 * one_day, [drip, (2 * one_day, List.filled(3 * one_day, 200))])
}

test "a trickle in an hourly week is the same once minutes are added, as totals or as usage" {
  set_time_limit(120s)
  amounts = each(Amounts.totals, :usage_from, :usage_until)
  export = logged(three_wet_days(), at_two_paces, amounts: amounts)
  written = export.lines()
  (hourly, by_the_minute) =
    (written[..written.size - 2 * one_day], written[written.size - 2 * one_day..])
  trickle: List<Text> = [
    "A steady trickle",
    "864 L · $5.62",
    "Began Wed Jun 3, 00:00. At last look it lost 288 L a day. It stopped after Sat Jun 6, 00:00.",
  ]
  tab = open_pasted(hourly.join("\n"), vacant: "", amounts: amounts)
  expect cards(tab) == trickle
  expect tab.texts(css(".far-apart"))
    == ["The readings are 60 minutes apart, so one fixture may be taken for another."]
  add(tab, by_the_minute.join("\n"))
  expect cards(tab) == trickle and tab.count(css(".unmeasured")) == 0
  expect liters(tab) == ["Steady trickle | 864.0", "Unexplained | 0.1", "Total | 864.1 L"]
  expect tab.texts(css(".far-apart"))
    == ["Some of the readings are 60 minutes apart, so one fixture may be taken for another."]
}

const nine_wet_days = List.filled(9 * one_day, 200)

test "a trickle that runs across a change of pace is one leak" {
  set_time_limit(120s)
  (apart, quick_from, quick_to) =
    each((60, one_week, 9 * one_day), (15, one_week, 9 * one_day), (60, 0, 2 * one_day))
  tab = open_pasted(
    logged(nine_wet_days, it => it % apart == 0 or quick_from <= it <= quick_to),
    vacant: "",
  )
  expect cards(tab) == [
    "A steady trickle",
    "2,592 L · $16.85",
    "Began Mon Jun 1, 00:00 or earlier. At last look it lost 288 L a day. At that rate, 30 more days cost $56.16.",
  ]
}

test "a line that's missing at either pace makes a gap, and the trickle carries on across it" {
  tab = open_pasted(
    logged(
      nine_wet_days,
      it => at_two_paces(it) and it != 3 * one_day + 720 and not (600 < it - 8 * one_day < 610),
    ),
    vacant: "",
  )
  expect cards(tab)[..2] == ["A steady trickle", "2,566 L · $16.68"]
    and tab.count(css(".suspect")) == 1
  expect liters(tab) == [
    "Steady trickle | 2,566.0",
    "Unexplained | 0.0",
    "Gap in readings | 26.0",
    "Total | 2,592.0 L",
  ]
}

test "a half-hour hole in four hours of minutes is a gap, though most readings are hourly" {
  change = 2 * one_week
  volumes = minutes_with(change + 240, [drip, (change + 130, [6000])])
  tab = open_pasted(
    logged(volumes, it => (it % 60 == 0 or it > change) and not (120 < it - change < 150)),
    vacant: "",
  )
  expect liters(tab) == ["Unexplained | 0.1", "Gap in readings | 6.0", "Total | 6.1 L"]
}

test "a runaway makes up its two hours from both paces" {
  volumes = minutes_with(9 * one_day, [drip, (one_week - 60, List.filled(150, 8000))])
  tab = open_pasted(logged(volumes, at_two_paces), vacant: "2026-06-07 to 2026-06-08")
  expect cards(tab) == [
    "Water running nonstop",
    "1,200 L · $7.80",
    "Began Sun Jun 7, 23:00. It averaged 8.0 L a minute. It stopped after Mon Jun 8, 01:30.",
  ]
}

test "it takes over 20 slower waits to make a pace of their own" {
  hours = each(20, 21)
  volumes = List.filled(3 * one_day, 200)
  tab = open_pasted(
    logged(volumes, it => it % 60 == 0 or not (0 < it - one_day < 60 * hours)),
    vacant: "",
  )
  rows: List<Text> = if hours == 20 {
    ["Steady trickle | 624.0", "Unexplained | 0.0", "Gap in readings | 240.0"]
  } else {
    ["Steady trickle | 864.0", "Unexplained | 0.0"]
  }

  expect liters(tab) == rows + ["Total | 864.0 L"]
}

test "the chart zooms in as far as the quickest readings allow, though most are hourly" {
  tab = open_pasted(logged(List.filled(one_week + 60, 0), at_two_paces), vacant: "")
  for _ in 0..25 { tab.press_in(css(".plot"), "+") }
  expect shown(tab) == "Thu Jun 4, 12:22 – 12:37"
}
