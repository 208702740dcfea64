// Leaks, where no usage line covers some of the time.
import test_tabs { BrowserTab, css }
import ../../helpers {
  Percent, at, drip, empty_tuesday, flow, flush, guests_come, guests_on, june, leaks_in,
  meter_moving, minutes_with, one_day, roughened, vacancy,
}
import ../../page_helpers { add, cards, headline, line_at, liters, minute_lines, open_pasted }
import ../../rules/clock { hour, minute }
import ../../rules/house { House }
import ../../rules/leaks { Leak }
import ../../rules/meter { Meter, Reading }

// So many minutes of so many milliliters each, or so many that nobody measured.
type Spell = flow(minutes: Int, volume: Int) | unmeasured(minutes: Int)

fn meter_of(spells: [Spell]) -> Meter {
  var last = Reading { at: at("06-01 00:00"), total: 0 }
  var readings: List<Reading> = [last]
  for spell in spells {
    match spell {
      :flow(minutes, volume) => for _ in 0..minutes {
        last = Reading { at: last.at + minute, total: last.total + volume }
        readings.push(last)
      }
      :unmeasured(minutes) => {
        last = Reading { at: last.at + minutes * minute, total: last.total, wait: :unmeasured }
        readings.push(last)
      }
    }
  }

  Meter.of(readings) else panic("they're in order")
}

// The house is empty throughout, and a first drip shows the dial's step.
fn leaks_from(spells: List<Spell>, tick: Int = 100) -> List<Leak> {
  quiet: List<Spell> = [:flow(1, tick), :flow(119, 0)]
  house = House { vacancies: [vacancy("06-01", "06-30")] }
  leaks_in(meter_of(quiet + spells), house)
}

test "unmeasured time is a gap however short, holds no water, and isn't the usual wait" {
  meter = meter_of([:flow(1, 100), :unmeasured(1), :flow(1, 100)])
  expect [0, 1, 2].map(step => meter.is_gap(step)) == [false, true, false]
  var readings = copy meter.readings
  readings[2].total += 1
  expect Meter.of(readings) is none

  waits = [(0, false), (50, false), (80, true), (140, false), (170, true), (230, false)]
  expect Meter.of(waits.map(((at, is_missed)) => Reading {
    at,
    total: 0,
    wait: if is_missed { :unmeasured } else { :measured },
  }))?.spacing == 60
}

type Delay = Int where 0 <= it < 60

test "a trickle carries on across ten unmeasured minutes, and beyond that each side stands alone" (
  delay: Delay,
) {
  (before, after, missed) = (each(20, 215, 430), each(20, 215, 430), each(1, 10, 11, 600))
  found = leaks_from([
    :flow(delay, 0),
    :flow(before, 400),
    :unmeasured(missed),
    :flow(after, 400),
    :flow(120, 0),
  ])
  is_one_flow = missed <= 10 and before + after >= 7 * 60
  lost = [before, after].sum(it => if is_one_flow or it == 430 { 400 * it } else { 0 })
  expect found.map(it => it.volume) == [lost].filter(it => it > 0)
  expect found.all(it => (it.daily_volume else 576_000) == 576_000 and not it.has_stopped)
}

test "unmeasured minutes make up no part of a trickle's six hours" {
  turn: List<Spell> = [:flow(10, 400), :unmeasured(10)]
  expect leaks_from(turn.repeat(27) + [:flow(120, 0)]) == []
  expect leaks_from(turn.repeat(42) + [:flow(120, 0)]).map(it => (it.volume, it.daily_volume))
    == [(168_000, some(576_000))]
}

test "a runaway carries on across ten unmeasured minutes, which aren't part of its two hours" {
  (before, after, missed) = (each(1, 60, 120), each(59, 60, 120), each(1, 10, 11, 600))
  found = leaks_from([:flow(before, 8000), :unmeasured(missed), :flow(after, 8000)])
  is_one_flow = missed <= 10 and before + after >= 120
  minutes = [before, after].sum(it => if is_one_flow or it == 120 { it } else { 0 })
  expect found.map(it => it.volume) == [8000 * minutes].filter(it => it > 0)
  for leak in found {
    nonstop = leak.nonstop else panic("it's a runaway")
    expect nonstop.rate.seconds == minutes * minute and not leak.has_stopped
    expect nonstop.is_still_running == (is_one_flow or after == 120)
  }
}

test "a slow runaway on a coarse dial carries on, though a tick went unmeasured" {
  ticks: List<Spell> = [:flow(1, 4000), :flow(3, 0)]
  found =
    leaks_from(ticks.repeat(20) + [:unmeasured(1), :flow(3, 0)] + ticks.repeat(20), tick: 4000)
  expect found.map(it => it.nonstop is not none) == [true]
}

test "two flushes with still water between them are no runaway, however often a line is missing" {
  still: List<Spell> = [:flow(2, 0), :unmeasured(1)]
  one_tick: List<Spell> = [:flow(1, 4000)]
  expect leaks_from(one_tick + still.repeat(90) + one_tick, tick: 4000) == []
}

test "only measured hours show that a leak has stopped" {
  (volume, dry) = (each(400, 8000), each(359, 360))
  found = leaks_from([:flow(480, volume), :flow(100, 0), :unmeasured(3000), :flow(dry - 100, 0)])
  expect found.map(it => it.has_stopped) == [dry * minute >= 6 * hour]
}

test "a trickle's daily loss goes by its last two measured days" {
  found = leaks_from([:flow(one_day, 200), :unmeasured(5 * one_day), :flow(one_day, 400)])
  expect found.map(it => it.daily_volume) == [some(432_000)]
}

test "a day with no lines is pointed out as unmeasured, and the trickle isn't said to have stopped"
    with test_tabs {
  tab = open_pasted(
    minute_lines(0, one_day, _ => "0.2") + minute_lines(2 * one_day, 3 * one_day, _ => "0.2"),
    vacant: "",
    amounts: :usage_from,
  )
  expect cards(tab) == [
    "A steady trickle",
    "576 L · $3.74",
    "Began Mon Jun 1, 00:00 or earlier. At last look it lost 288 L a day. At that rate, 30 more days cost $56.16.",
  ]
  expect tab.texts(css(".unmeasured")) == [
    "24 hours in all went unmeasured, and that time's water is missing from the totals. The longest stretch is 24 hours, from Tue Jun 2, 00:00.",
  ]
  expect liters(tab) == ["Steady trickle | 576.0", "Unexplained | 0.0", "Total | 576.0 L"]
  expect tab.attribute(css(".map .gap"), "d") == "M333.3 0H666.7V1000H333.3Z"
  tab.click("Tue Jun 2, 00:00")
  expect tab.texts(css(".selected")) == ["0.0 L in 24 hours"]

  add(tab, minute_lines(one_day, 2 * one_day, _ => "0.2"))
  tab.reload()
  expect tab.texts(css(".suspect strong")) == ["864 L · $5.62"]
    and tab.count(css(".unmeasured")) == 0
  expect liters(tab).last() == "Total | 864.0 L"
}

test "each unmeasured stretch is drawn however short, and the note adds them up" with test_tabs {
  tab = open_pasted(
    minute_lines(0, 3 * one_day, i => if i is 100 | 102 | 2000..=2002 | 4000 { "-" } else { "0" }),
    vacant: "",
    amounts: :usage_from,
  )

  expect tab.texts(css(".unmeasured")) == [
    "6 minutes in all went unmeasured, and that time's water is missing from the totals. The longest stretch is 3 minutes, from Tue Jun 2, 09:20.",
  ]

  // From this far out, the first two touch.
  expect tab.count(css(".plot .unread")) == 3
}

fn open_with_burst(unavailable_minutes: Int) -> BrowserTab {
  lines = minute_lines(0, 2 * one_day, i => {
    if 0 <= i - (one_day + 11 * 60 + 25) < unavailable_minutes { return "unavailable" }
    if i == 60 { "0.1" } else if i / 60 - 24 is 10..=12 { "8" } else { "0" }
  })

  open_pasted(lines, vacant: "2026-06-02", amounts: :usage_from)
}

test "a burst carries on across ten lines that are unavailable" with test_tabs {
  expect cards(open_with_burst(10)) == [
    "Water running nonstop",
    "1,360 L · $8.84",
    "Began Tue Jun 2, 10:00. It averaged 8.0 L a minute. It stopped after Tue Jun 2, 13:00.",
  ]
}

test "eleven leave it too short on either side" with test_tabs {
  tab = open_with_burst(11)
  expect headline(tab) == "No leak found so far"
  expect liters(tab) == ["Unexplained | 1,352.1", "Total | 1,352.1 L"]
}

// Three days of hourly usage, which lack these hours of June 3. From 14:00 that day, each line
// holds `later` liters.
fn open_lacking(hours: [Int], later: Str) -> BrowserTab {
  lines = List
    .filled_by(72, i => i)
    .filter(it => not hours.has(it - 48))
    .map(i => line_at(june + 3600 * i, if i == 1 { "30.1" } else if i < 62 { "30" } else { later }))

  open_pasted(lines.join(""), vacant: "", amounts: :usage_from)
}

const until_the_missing_line =
  "Began Mon Jun 1, 00:00 or earlier. At last look it lost 720 L a day."

test "a missing usage line doesn't make a trickle stop" with test_tabs {
  (hours, total): (List<Int>, Str) = each(([13], "2,130.1"), ([13, 18], "2,100.1"))
  tab = open_lacking(hours, "30")
  expect cards(tab) == [
    "A steady trickle",
    "1,830 L · $11.90",
    "{until_the_missing_line} At that rate, 30 more days cost $140.40.",
  ]
  expect liters(tab).last() == "Total | {total} L"
}

test "it has stopped if the lines after that are dry" with test_tabs {
  expect cards(open_lacking([13], "0")) == [
    "A steady trickle",
    "1,830 L · $11.90",
    "{until_the_missing_line} It stopped after Wed Jun 3, 13:00.",
  ]
}

// The same water as usage, without the lines that pass the test.
fn as_usage(meter: Meter, is_missing: fn(Int) -> Bool) -> Meter {
  var readings: List<Reading> = [meter.readings[0]]
  for step in 0..meter.step_count() {
    (last, end) = (readings[readings.size - 1], meter.span(step).end)
    if not is_missing((end - june) / minute - 1) {
      readings.push(Reading { at: end, total: last.total + meter.volume(step), wait: :covered })
    } else if last.wait == :unmeasured {
      readings[readings.size - 1].at = end
    } else {
      readings.push(Reading { ..last, at: end, wait: :unmeasured })
    }
  }

  Meter.of(readings) else panic("they're still in order")
}

test "however many lines are missing, a flow has stopped just if it was mended" (
  speed: Percent,
  is_burst: Bool,
  delay: Percent,
  side: Percent,
  is_mended: Bool,
) {
  set_time_limit(120s)
  rate = if is_burst { 2000 + 150 * speed } else { 150 + 8 * speed }

  // From some hour of the vacancy's last half day on, an hour goes missing after every few.
  (first_missing, turn) = (guests_come - 60 * (delay % 12), 60 * (2 + side % 8))
  ends = if is_mended { first_missing } else { 5 * one_day }
  uses = [drip, flow(600, ends, rate)] + guests_on(2) + guests_on(3)
  for dial_tick in [100, 3785] {
    for apart in [1, 15, 60] {
      meter = roughened(meter_moving(minutes_with(5 * one_day, uses)), apart, dial_tick)
      usage = as_usage(meter, it => it >= first_missing and (it - first_missing) % turn < 60)
      found = leaks_in(usage, empty_tuesday)
      expect not found.is_empty() and found.all(it => it.has_stopped == is_mended)

      // A burst's later sides may have a card of their own, if an unlisted one comes between.
      expect found.count(it => it.nonstop is none) <= 1
        and found.count(it => it.nonstop is not none) <= 1
      expect found.size == 1 or not is_mended
    }
  }
}

test "hours that show a trickle's rate don't count toward its six, and those with a mere use do" {
  (dry_hours, has_stopped) = each((5, false), (6, true))
  volumes = minutes_with(one_day + 60 * (4 + dry_hours), [
    drip,
    flow(0, one_day + 4 * 60, 500),
    (one_day + 6 * 60, flush),
  ])
  meter = roughened(meter_moving(volumes), each(1, 15, 60), 100)
  usage = as_usage(meter, it => one_day <= it < one_day + 60)
  expect leaks_in(usage, House {}).map(it => it.has_stopped) == [has_stopped]
}
