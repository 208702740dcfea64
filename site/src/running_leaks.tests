// A leak that's still running is listed, and its card doesn't say that it has stopped.
import test_tabs { BrowserTab, css }
import ./helpers { Use, drip, fills, flow, june, minutes_with, one_day }
import ./page_helpers { add_watering, cards, label_flush, line_at, liters, logged, open_pasted }

with test_tabs

// The readings end at 18:00 on June 3, and the burst begins at 20:00 on June 2, which is vacant.
fn open_with_burst(apart: Int, ends: Int) -> BrowserTab {
  volumes = minutes_with(66 * 60, [drip, flow(0, 66 * 60, 50), flow(44 * 60, ends, 8000)])
  open_pasted(logged(volumes, it => it % apart == 0), vacant: "2026-06-02")
}

test "a burst on a small trickle goes on when the guests arrive" {
  tab = open_with_burst(each(60, 15), 66 * 60)
  expect cards(tab) == [
    "A steady trickle",
    "132 L · $0.86",
    "Began Mon Jun 1, 00:00 or earlier. At last look it lost 72.1 L a day. At that rate, 30 more days cost $14.05.",
    "Water running nonstop",
    "10,626 L · $69.07",
    "Began Tue Jun 2, 20:00. It averaged 8.1 L a minute. At last look it lost 11,592 L a day. At that rate, 30 more days cost $2,260.44.",
  ]
  expect liters(tab) == ["Steady trickle | 10,758.1", "Unexplained | 0.0", "Total | 10,758.1 L"]
  tab.click("Copy a note for the plumber")
  note = tab.copied() else ""
  expect note.contains("Water running nonstop (10,626 L") and not note.contains("stopped")
}

test "a burst that ends as the guests arrive has stopped, and the trickle hasn't" {
  expect cards(open_with_burst(each(60, 15), 2 * one_day)) == [
    "A steady trickle",
    "186 L · $1.21",
    "Began Mon Jun 1, 00:00 or earlier. At last look it lost 72.0 L a day. At that rate, 30 more days cost $14.04.",
    "Water running nonstop",
    "1,932 L · $12.56",
    "Began Tue Jun 2, 20:00. It averaged 8.1 L a minute. It stopped after Wed Jun 3, 00:00.",
  ]
}

const two_weeks = 14 * one_day

// Two weeks of hourly readings, in which the garden is watered from 02:00 to 04:00 each day.
fn open_with_night_watering(uses: [Use]) -> BrowserTab {
  watered = List.filled_by(14, date => flow(date * one_day + 120, date * one_day + 240, 2000))
  tab = open_pasted(
    logged(minutes_with(two_weeks, watered + uses + [drip]), it => it % 60 == 0),
    vacant: "",
  )
  add_watering(tab, "02:00", 120)
  tab
}

test "a trickle stays once the garden's night schedule is given" {
  tab = open_with_night_watering([flow(0, two_weeks, 500)])
  expect cards(tab) == [
    "A steady trickle",
    "8,400 L · $54.60",
    "Began Mon Jun 1, 00:00 or earlier. At last look it lost 720 L a day. At that rate, 30 more days cost $140.40.",
  ]
  expect liters(tab) == [
    "Steady trickle | 8,400.0",
    "Garden watering | 5,040.1",
    "Unexplained | 0.0",
    "Total | 13,440.1 L",
  ]
}

test "guests who use water in every waking hour are no trickle, though the night is watered" {
  hours = List.filled_by(14 * 24, i => i).filter(it => it % 24 >= 6)
  tab = open_with_night_watering(hours.map(it => flow(60 * it + 30, 60 * it + 31, 30_000)))
  expect cards(tab) == []
  expect liters(tab) == ["Garden watering | 3,360.1", "Unexplained | 7,560.0", "Total | 10,920.1 L"]
}

// Three days of minutes. At each of the `late` ones, the line repeats the total before it.
fn open_with_late_lines(use: Use, late: [Int], vacant: Str = "") -> BrowserTab {
  var volumes = minutes_with(3 * one_day, [drip, use])
  for at in late {
    (volumes[at - 1], volumes[at]) = (0, volumes[at - 1] + volumes[at])
  }

  open_pasted(logged(volumes, _ => true), vacant: vacant)
}

test "a trickle is listed and running, though a line now and then repeats the last total" {
  late = each(List.filled_by(24, i => 31 + 180 * i), [62 * 60 + 31, 67 * 60 + 31])
  expect cards(open_with_late_lines(flow(0, 3 * one_day, 500), late)) == [
    "A steady trickle",
    "2,160 L · $14.04",
    "Began Mon Jun 1, 00:00 or earlier. At last look it lost 720 L a day. At that rate, 30 more days cost $140.40.",
  ]
}

test "so is a burst with such a line each hour, though it isn't seen to run nonstop" {
  tab = open_with_late_lines(
    flow(one_day, 3 * one_day, 8000),
    List.filled_by(72, i => 31 + 60 * i),
    vacant: "2026-06-02 to 2026-06-03",
  )
  expect cards(tab) == [
    "A steady trickle",
    "23,040 L · $149.76",
    "Began Tue Jun 2, 00:00. At last look it lost 11,520 L a day. At that rate, 30 more days cost $2,246.40.",
  ]
}

// A flush at 07:00 on June 1 is labeled, and the house is empty from the next day on.
fn open_with_fills(apart: Int, days: Size, uses: [Use]) -> BrowserTab {
  volumes = minutes_with(days * one_day, uses + [drip, flow(420, 421, 6000)])
  tab = open_pasted(logged(volumes, it => it % apart == 0), vacant: "2026-06-02 to 2026-06-0{days}")
  label_flush(tab)
  tab
}

const refilling = "A toilet refilling in the empty house"
const slow_fills = fills(one_day, 3 * one_day, 120, [6000])

test "a toilet that begins to refill in one quarter hour after another hasn't stopped" {
  tab = open_with_fills(15, 6, slow_fills + fills(3 * one_day, 6 * one_day, 20, [6000]))
  expect cards(tab) == [
    refilling,
    "1,440 L · $9.36",
    "Began Tue Jun 2, 00:00 or earlier. 240 refills, about 30 minutes apart. At that rate, 30 more days cost $56.04.",
  ]
  expect liters(tab)
    == ["Toilet refilling | 1,440.0", "Toilet | 6.0", "Unexplained | 0.1", "Total | 1,446.1 L"]
}

test "a toilet that no longer refills has stopped" {
  expect cards(open_with_fills(15, 6, slow_fills)) == [
    refilling,
    "144 L · $0.94",
    "Began Tue Jun 2, 00:00 or earlier. 24 refills, about 2 hours apart. It stopped after Wed Jun 3, 22:15.",
  ]
}

test "a toilet that refills in most steps from the start is listed" {
  (read_each, apart, volume, count, lost) = each(
    (15, 20, 6000, 144, "864.0"),
    (15, 20, 2000, 144, "288.0"),
    (5, 6, 6000, 480, "2,880.0"),
    (60, 75, 6000, 39, "234.0"),
  )
  tab = open_with_fills(read_each, 3, fills(one_day, 3 * one_day, apart, [volume]))
  expect tab.count(css(".suspect")) == 1
  [title, _, story] = cards(tab) else panic("there should be one card")
  expect title == refilling
    and story.contains(". {count} refills,")
    and not story.contains("stopped")
  expect liters(tab)[..2] == ["Toilet refilling | {lost}", "Toilet | 6.0"]
}

// Three days of hourly usage, which lack these hours of June 3. From 14:00 that day, each line
// holds `later` liters.
fn open_lacking(hours: [Int], later: Str) -> BrowserTab {
  lines = List
    .filled_by(72, i => i)
    .filter(it => not hours.has(it - 48))
    .map(i => line_at(june + 3600 * i, if i == 1 { "30.1" } else if i < 62 { "30" } else { later }))

  open_pasted(lines.join(""), vacant: "", amounts: :usage_from)
}

const until_the_missing_line =
  "Began Mon Jun 1, 00:00 or earlier. At last look it lost 720 L a day."

test "a missing usage line doesn't make a trickle stop" {
  (hours, total): (List<Int>, Str) = each(([13], "2,130.1"), ([13, 18], "2,100.1"))
  tab = open_lacking(hours, "30")
  expect cards(tab) == [
    "A steady trickle",
    "1,830 L · $11.90",
    "{until_the_missing_line} At that rate, 30 more days cost $140.40.",
  ]
  expect liters(tab).last() == "Total | {total} L"
}

test "it has stopped if the lines after that are dry" {
  expect cards(open_lacking([13], "0")) == [
    "A steady trickle",
    "1,830 L · $11.90",
    "{until_the_missing_line} It stopped after Wed Jun 3, 13:00.",
  ]
}
