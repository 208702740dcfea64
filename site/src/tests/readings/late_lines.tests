// Leaks, where a logger repeats its last total and catches up in the next line.
import test_tabs { BrowserTab }
import ../../helpers {
  Percent, Use, drip, empty_tuesday, flow, guests_come, guests_on, leaks_in, meter_moving,
  minutes_to_end, minutes_with, one_day, roughened,
}
import ../../page_helpers { cards, logged, open_pasted }
import ../../rules/house { House }
import ../../rules/meter { Meter }

// Three days of minutes. At each of the `late` ones, the line repeats the total before it.
fn open_with_late_lines(use: Use, late: [Int], vacant: Str = "") -> BrowserTab {
  var volumes = minutes_with(3 * one_day, [drip, use])
  for at in late {
    (volumes[at - 1], volumes[at]) = (0, volumes[at - 1] + volumes[at])
  }

  open_pasted(logged(volumes, _ => true), vacant: vacant)
}

test "a trickle is listed and running, though a line now and then repeats the last total"
    with test_tabs {
  late = each(List.filled_by(24, i => 31 + 180 * i), [62 * 60 + 31, 67 * 60 + 31])
  expect cards(open_with_late_lines(flow(0, 3 * one_day, 500), late)) == [
    "A steady trickle",
    "2,160 L · $14.04",
    "Began Mon Jun 1, 00:00 or earlier. At last look it lost 720 L a day. At that rate, 30 more days cost $140.40.",
  ]
}

test "so is a burst with such a line each hour, though it isn't seen to run nonstop"
    with test_tabs {
  tab = open_with_late_lines(
    flow(one_day, 3 * one_day, 8000),
    List.filled_by(72, i => 31 + 60 * i),
    vacant: "2026-06-02 to 2026-06-03",
  )
  expect cards(tab) == [
    "A steady trickle",
    "23,040 L · $149.76",
    "Began Tue Jun 2, 00:00. At last look it lost 11,520 L a day. At that rate, 30 more days cost $2,246.40.",
  ]
}

// The same meter, if every so many of its lines repeated the total before.
fn with_late_lines(meter: Meter, first: Int, apart: Int) -> Meter {
  var readings = copy meter.readings
  for i in first..readings.size - 1 by apart { readings[i].total = readings[i - 1].total }
  Meter.of(readings) else panic("they're still in order")
}

test "on readings five minutes apart or closer, late lines change neither a leak's loss nor its end" (
  speed: Percent,
  is_burst: Bool,
  first: Percent,
  often: Percent,
  is_mended: Bool,
) {
  set_time_limit(120s)
  rate = if is_burst { 1000 + 150 * speed } else { 30 + 9 * speed }
  ends = if is_mended { 3 * one_day } else { 4 * one_day }
  volumes = minutes_with(4 * one_day, [drip, flow(600, ends, rate)] + guests_on(2))
  for apart in [1, 2, 5] {
    meter = roughened(meter_moving(volumes), apart, 100)

    // Late lines can turn a flow into just what separate fills would show. That's so if it leaves
    // the dial still anyway and they're frequent, or if every other one is late from its start.
    lines_apart = (if rate * apart < 100 { 60 } else { 2 }) + often * often / 25
    lead = if lines_apart == 2 { 30 } else { 1 }
    late = with_late_lines(meter, 600 / apart + lead + first, lines_apart)
    found = leaks_in(late, empty_tuesday)
    expect found.map(it => it.has_stopped) == [is_mended]

    // Where dry steps are usual, the two ticks after a late line pass for a use.
    poured = (ends - 600) * rate
    untold = if rate * apart < 100 { 200 * (ends - 600) / apart / lines_apart } else { 0 }
    expect (found[0].volume - poured).abs() <= poured / 50 + untold
  }
}

test "a late line doesn't end a burst that has gone on into a stay" {
  volumes = minutes_with(3 * one_day, [drip, flow(guests_come - 150, guests_come + 150, 8000)])
  apart = each(1, 5)
  meter = roughened(meter_moving(volumes), apart, 100)
  late = with_late_lines(meter, (guests_come + 20) / apart, 40 / apart)
  expect leaks_in(late, empty_tuesday).map(it => (it.volume, minutes_to_end(it)))
    == [(2_400_000, guests_come + 150)]
}

test "dry steps that the next doesn't make up still break a flow, and so do two in a row" {
  turn: List<Int> = each(List.filled(59, 500) + [0], List.filled(57, 500) + [0, 0, 1500])
  volumes = minutes_with(3 * one_day, [drip, (120, turn.repeat(60))])
  expect leaks_in(meter_moving(volumes), House {}) == []
}

test "a late line between two uses doesn't break a trickle" {
  uses = [flow(0, one_day, 500), flow(590, 600, 8000), flow(610, 615, 4000)]
  meter = roughened(meter_moving(minutes_with(one_day, uses + [drip])), 5, 100)
  expect leaks_in(with_late_lines(meter, 121, 1000), House {}).map(it => it.volume) == [720_100]
}
