// Whatever paces the readings keep, and in whatever order, each is read as it would be by itself.
import test_tabs { css }
import ../../detect/analysis
import ../../detect/examples { Example, Fixture, learn }
import ../../detect/suggestions { suggest }
import ../../helpers {
  Percent, at, drip, flush, meter_read_at, minutes_with, one_day, quiet_start, shares_of, shower,
  vacancy,
}
import ../../home_simulation { Fault, Home, simulate_home }
import ../../page_helpers { add, cards, liters, logged, open_pasted, shown }
import ../../rules/adding
import ../../rules/clock { Span, day, hour, minute }
import ../../rules/house { House }
import ../../rules/leaks { find_leaks }
import ../../rules/ledger { Ledger }
import ../../rules/logbook { Amounts, Line, Logbook }
import ../../rules/meter { Meter, Steps }

table Beat       | seconds: Int {
  one_minute     | 60
  two_minutes    | 120
  five_minutes   | 300
  quarter        | 900
  three_quarters | 2700
  hourly         | 3600
  slowest        | 5400
}

type Count = Int where 21 <= it <= 100

// Some even waits.
data Spell { beat: Beat, count: Count }

fn times_of(spells: [Spell]) -> List<Int> {
  var times: List<Int> = [at("06-01 00:00")]
  for spell in spells.first_items(5) {
    for _ in 0..spell.count { times.push(times[times.size - 1] + spell.beat.seconds) }
  }

  times
}

fn still_book(times: [Int], amounts: Amounts) -> Logbook {
  Logbook.of(amounts, times.map(it => Line { at: it, amount: 0 }), [])
    else panic("they're in order")
}

fn still_meter(times: [Int], amounts: Amounts) -> Meter { still_book(times, amounts).meter() }

// Unmeasured time is among them.
fn gaps_in(meter: Meter) -> List<Span> {
  List
    .filled_by(meter.step_count(), i => i)
    .filter(it => meter.is_gap(it))
    .map(it => meter.span(it))
}

test "with no line missing, changes of pace make no gap and no unmeasured time" (
  first: Spell,
  more: List<Spell>,
  amounts: Amounts,
) {
  spells = [first] + more.first_items(4)
  times = times_of(spells)
  meter = still_meter(times, amounts)
  expect gaps_in(meter) == []

  // The line at an open end covers one wait at that end's pace.
  expect meter.span_of(meter.all_steps()) == Span {
    start: times[0] - if amounts == :usage_until { first.beat.seconds } else { 0 },
    end: times[times.size - 1]
      + if amounts == :usage_from { spells[spells.size - 1].beat.seconds } else { 0 },
  }
}

test "a line that's missing is noticed, whatever the paces on either side of its own" (
  before: List<Spell>,
  own: Spell,
  after: List<Spell>,
  amounts: Amounts,
) {
  earlier = before.first_items(2)
  var times = times_of(earlier + [Spell { ..own, count: 44 }] + after.first_items(2))
  missing = times.remove(earlier.sum(it => it.count) + 22)
  expect gaps_in(still_meter(times, amounts)) == [
    Span {
      start: missing - if amounts == :usage_from { 0 } else { own.beat.seconds },
      end: missing + if amounts == :usage_until { 0 } else { own.beat.seconds },
    },
  ]
}

test "pieces at any paces, in any order, make the meter that one paste does" (
  first: Spell,
  more: List<Spell>,
  places: List<u8>,
  amounts: Amounts,
) {
  times = times_of([first] + more)
  piece_count = times.size.ceil_div(15)
  order = List.filled_by(piece_count, i => i).sorted_by(i => places.get(i) else 0)
  pieces =
    order.map(i => still_book(times[max(0, 15 * i - 2)..min(15 * i + 15, times.size)], amounts))
  var whole = adding.add(pieces[0], pieces[0])
  for piece in pieces[1..] { whole = adding.add(whole.book, piece) }
  expect whole.meter == still_meter(times, amounts)
}

fn baseline_of(volumes: [Int], times: [Int], house: House) -> Ledger {
  read = Set.of(times.map(it => (it - times[0]) / minute))
  analysis.baseline(meter_read_at(volumes, it => read.has(it)), house)
}

test "a trickle that runs through every change of pace is one leak, with all of the water" (
  first: Spell,
  more: List<Spell>,
) {
  times = times_of([Spell { beat: :hourly, count: first.count }] + more)
  volumes = List.filled((times[times.size - 1] - times[0]) / minute, 200)
  expect find_leaks(baseline_of(volumes, times, House {})).map(it => it.volume) == [volumes.sum()]
}

test "an hour and a half of flow in the empty house is no leak, whatever the paces" (
  first: Spell,
  more: List<Spell>,
  start: Percent,
) {
  times = times_of([first] + more)
  size = (times[times.size - 1] - times[0]) / minute
  from = size * start / 100
  volumes =
    List.filled_by(size, i => if i == 0 { 100 } else if 0 <= i - from < 90 { 500 } else { 0 })
  house = House { vacancies: [vacancy("06-01", "07-31")] }
  expect find_leaks(baseline_of(volumes, times, house)) == []
}

fn baseline_where(home: Home, is_kept: fn(Int) -> Bool) -> Ledger {
  meter = Meter.of(home.meter.readings.filter(it => is_kept(it.at))) else panic("they're in order")
  analysis.baseline(meter, home.house)
}

fn explained(home: Home, labels: [Example], is_kept: fn(Int) -> Bool) -> Ledger {
  analysis.explain(baseline_where(home, is_kept), labels)
}

test "each stretch of a home's season is taken apart as it would be by itself" {
  set_time_limit(120s)
  home = simulate_home(each(1..=6), each(Fault.sound, :crack))
  base = analysis.baseline(home.meter, home.house)
  labels = home.trial_runs.map(((fixture, span)) => learn(base, fixture, home.meter.steps_in(span)))

  // The quick readings are outnumbered in the first, and outnumber the others in the second.
  (apart, quick_days) = each((5 * minute, 3), (hour, 12))
  start = home.meter.readings[0].at + 20 * day + 8 * hour
  quick = Span { start, end: start + quick_days * day }
  whole = explained(home, labels, it => quick.has(it) or it % apart == 0)
  for part in [
    Span { start: 0, end: quick.start },
    quick,
    Span { start: quick.end, end: 2 * quick.end },
  ] {
    alone = explained(
      home,
      labels,
      it => (quick.has(it) or it % apart == 0) and part.start <= it <= part.end,
    )

    // A use or a leak may run across the change.
    inner = Span { start: part.start + 2 * hour, end: part.end - 2 * hour }
    expect whole.totals(whole.meter.steps_in(inner)) == alone.totals(alone.meter.steps_in(inner))
  }
}

test "the uses that are offered, and what's learned from them, come from the quickest readings" {
  set_time_limit(120s)
  home = simulate_home(each(1..=3), :flapper)
  change = home.meter.readings[0].at + 28 * day
  (whole, alone) = (
    baseline_where(home, it => it >= change or it % hour == 0),
    baseline_where(home, it => it >= change),
  )
  for fixture in Fixture.all {
    (offered, best) = (suggest(whole, fixture), suggest(alone, fixture))
    expect offered.size >= best.size
    for i, steps in best {
      expect whole.meter.span_of(offered[i]) == alone.meter.span_of(steps)
      expect learn(whole, fixture, offered[i]) == learn(alone, fixture, steps)
    }
  }
}

test "a use in the first minutes isn't mixed up with the last hour's water" {
  (fixture, use) = each((Fixture.toilet, flush), (Fixture.shower, shower[1..]))
  volumes =
    minutes_with(2 * one_day, [(0, quiet_start), (1400, [30_000]), (one_day, use), (2000, use)])
  base = analysis.baseline(meter_read_at(volumes, it => it % 60 == 0 or it > one_day), House {})
  label = learn(base, fixture, Steps { from: 570, to: 600 })
  expect shares_of(analysis.explain(base, [label]), fixture.account).sum() == 2 * use.sum()
}

const one_week = 7 * one_day

// An hourly week, and then minutes.
fn at_two_paces(minutes: Int) -> Bool { minutes % 60 == 0 or minutes > one_week }

fn three_wet_days() -> List<Int> {
  minutes_with(9 * one_day, [drip, (2 * one_day, List.filled(3 * one_day, 200))])
}

test "a trickle in an hourly week is the same once minutes are added, as totals or as usage"
    with test_tabs {
  set_time_limit(120s)
  amounts = each(Amounts.totals, :usage_from, :usage_until)
  export = logged(three_wet_days(), at_two_paces, amounts: amounts)
  written = export.lines()
  (hourly, by_the_minute) =
    (written[..written.size - 2 * one_day], written[written.size - 2 * one_day..])
  trickle: List<Text> = [
    "A steady trickle",
    "864 L · $5.62",
    "Began Wed Jun 3, 00:00. At last look it lost 288 L a day. It stopped after Sat Jun 6, 00:00.",
  ]
  tab = open_pasted(hourly.join("\n"), vacant: "", amounts: amounts)
  expect cards(tab) == trickle
  expect tab.texts(css(".far-apart"))
    == ["The readings are 60 minutes apart, so one fixture may be taken for another."]
  add(tab, by_the_minute.join("\n"))
  expect cards(tab) == trickle and tab.count(css(".unmeasured")) == 0
  expect liters(tab) == ["Steady trickle | 864.0", "Unexplained | 0.1", "Total | 864.1 L"]
  expect tab.texts(css(".far-apart"))
    == ["Some of the readings are 60 minutes apart, so one fixture may be taken for another."]
}

const nine_wet_days = List.filled(9 * one_day, 200)

test "a trickle that runs across a change of pace is one leak" with test_tabs {
  set_time_limit(120s)
  (apart, quick_from, quick_to) =
    each((60, one_week, 9 * one_day), (15, one_week, 9 * one_day), (60, 0, 2 * one_day))
  tab = open_pasted(
    logged(nine_wet_days, it => it % apart == 0 or quick_from <= it <= quick_to),
    vacant: "",
  )
  expect cards(tab) == [
    "A steady trickle",
    "2,592 L · $16.85",
    "Began Mon Jun 1, 00:00 or earlier. At last look it lost 288 L a day. At that rate, 30 more days cost $56.16.",
  ]
}

test "a line that's missing at either pace makes a gap, and the trickle carries on across it"
    with test_tabs {
  tab = open_pasted(
    logged(
      nine_wet_days,
      it => at_two_paces(it) and it != 3 * one_day + 720 and not (600 < it - 8 * one_day < 610),
    ),
    vacant: "",
  )
  expect cards(tab)[..2] == ["A steady trickle", "2,566 L · $16.68"]
    and tab.count(css(".suspect")) == 1
  expect liters(tab) == [
    "Steady trickle | 2,566.0",
    "Unexplained | 0.0",
    "Gap in readings | 26.0",
    "Total | 2,592.0 L",
  ]
}

test "a half-hour hole in four hours of minutes is a gap, though most readings are hourly"
    with test_tabs {
  change = 2 * one_week
  volumes = minutes_with(change + 240, [drip, (change + 130, [6000])])
  tab = open_pasted(
    logged(volumes, it => (it % 60 == 0 or it > change) and not (120 < it - change < 150)),
    vacant: "",
  )
  expect liters(tab) == ["Unexplained | 0.1", "Gap in readings | 6.0", "Total | 6.1 L"]
}

test "a runaway makes up its two hours from both paces" with test_tabs {
  volumes = minutes_with(9 * one_day, [drip, (one_week - 60, List.filled(150, 8000))])
  tab = open_pasted(logged(volumes, at_two_paces), vacant: "2026-06-07 to 2026-06-08")
  expect cards(tab) == [
    "Water running nonstop",
    "1,200 L · $7.80",
    "Began Sun Jun 7, 23:00. It averaged 8.0 L a minute. It stopped after Mon Jun 8, 01:30.",
  ]
}

test "it takes over 20 slower waits to make a pace of their own" with test_tabs {
  hours = each(20, 21)
  volumes = List.filled(3 * one_day, 200)
  tab = open_pasted(
    logged(volumes, it => it % 60 == 0 or not (0 < it - one_day < 60 * hours)),
    vacant: "",
  )
  rows: List<Text> = if hours == 20 {
    ["Steady trickle | 624.0", "Unexplained | 0.0", "Gap in readings | 240.0"]
  } else {
    ["Steady trickle | 864.0", "Unexplained | 0.0"]
  }

  expect liters(tab) == rows + ["Total | 864.0 L"]
}

test "the chart zooms in as far as the quickest readings allow, though most are hourly"
    with test_tabs {
  tab = open_pasted(logged(List.filled(one_week + 60, 0), at_two_paces), vacant: "")
  for _ in 0..25 { tab.press_in(css(".plot"), "+") }
  expect shown(tab) == "Thu Jun 4, 12:22 – 12:37"
}
