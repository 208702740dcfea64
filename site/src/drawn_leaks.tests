// Leaks of many sizes, read at many paces. Each is listed with the water that was poured, and has
// stopped just if it was mended.
import time { Date }
import ./detect/analysis
import ./detect/examples { learn }
import ./helpers {
  Percent, Use, drip, empty_tuesday, fills, flow, flush, june, leaks_in, meter_moving,
  meter_read_at, meter_with, minutes_with, one_day, roughened, shower, vacancy, watering,
}
import ./rules/clock { minute }
import ./rules/house { House, Vacancy }
import ./rules/leaks { Leak, find_leaks }
import ./rules/meter { Meter, Reading, Steps }

// A few showers and flushes, from seven in the morning on.
fn guests_on(date: Int) -> List<Use> {
  [(430, flush), (455, shower), (700, flush), (1085, shower), (1300, flush)].map(
    ((start, use)) => (date * one_day + start, use)
  )
}

fn minutes_to_end(leak: Leak) -> Int { (leak.span.end - june) / minute }

const guests_come = 2 * one_day

test "a burst that runs into a stay keeps its water until it's mended, and only then has stopped" (
  speed: Percent,
  beneath: Percent,
  early: Percent,
  late: Percent,
  is_mended: Bool,
) {
  set_time_limit(120s)
  (rate, slow) = (2000 + 200 * speed, 5 * beneath)
  (begins, ends) = (guests_come - 180 - 7 * early, guests_come + 14 * late)
  last = if is_mended { 4 * one_day + 420 } else { ends / 60 * 60 }
  uses = [drip, flow(0, last, slow), flow(begins, min(ends, last), rate - slow)]
  volumes = minutes_with(5 * one_day, uses + guests_on(2) + guests_on(3))[..last]
  for dial_tick in [100, 3785] {
    for apart in [1, 5, 15, 60] {
      found = leaks_in(roughened(meter_moving(volumes), apart, dial_tick), empty_tuesday)
      bursts = found.filter(it => it.nonstop is not none)
      expect bursts.map(it => it.has_stopped) == [is_mended]

      // Its first and last steps may be missed, and it may take a guest's shower in the next. For
      // up to an hour, a coarse dial's tick or a drip that's no trickle may pass for its edge.
      edge = if dial_tick > 100 or 0 < 60 * slow < 1000 { 60 } else { 10 }
      (burst, minutes) = (bursts[0], min(ends, last) - begins)
      expect (minutes_to_end(burst) - min(ends, last)).abs() <= 2 * apart + edge
      expect (burst.volume - minutes * rate).abs() <= (apart + 10) * rate + 130_000
    }
  }
}

test "a burst keeps all of its water in a stay, though its first half hour sets a trickle's rate" {
  volumes = minutes_with(3720, [drip, flow(0, 3720, 50), flow(2250, 3720, 2150)])
  found = leaks_in(roughened(meter_moving(volumes), 60, 100), empty_tuesday)
  expect found.map(it => it.volume) == [111_100, 3_235_500]
}

test "a burst that has slowed, or a gap or a watering in the stay, doesn't make it stop" {
  (first_rate, apart) = (each(8000, 30_000), each(1, 15, 60))
  last = guests_come + 18 * 60
  volumes = minutes_with(last, [
    drip,
    flow(0, last, 100),
    flow(guests_come - 720, guests_come - 180, first_rate),
    flow(guests_come - 180, last, 8000),
  ])
  meter = meter_read_at(volumes, it => it % apart == 0 and not (120 < it - guests_come < 240))
  found = leaks_in(meter, House { ..empty_tuesday, waterings: [watering("--W----", 370, 40)] })
  expect found.map(it => (it.nonstop is not none, it.has_stopped))
    == [(false, false), (true, false)]

  // The gap keeps two hours of it, and the watering one.
  expect found[1].volume == 540 * (first_rate + 100) + 18 * 60 * 8100
}

// The minutes between two others that the meter reads outside any watering.
fn minutes_unwatered(meter: Meter, house: House, from: Int, to: Int) -> Int {
  List
    .filled_by(meter.step_count(), step => meter.span(step))
    .filter(span => not house.is_watering(span))
    .sum(span => {
      (start, end) = ((span.start - june) / minute, (span.end - june) / minute)
      max(0, min(end, to) - max(start, from))
    })
}

test "two days of steady water are a trickle, wherever the watering falls" (
  speed: Percent,
  delay: Percent,
  timer: Percent,
  length: Percent,
  is_mended: Bool,
) {
  set_time_limit(120s)
  (rate, begins) = (200 + 7 * speed, 120 + 15 * delay)
  last = if is_mended { 5 * one_day } else { (begins + 2 * one_day).ceil_div(60) * 60 }
  ends = if is_mended { begins + 2 * one_day } else { last }
  volumes = minutes_with(last, [drip, flow(begins, ends, rate)])

  // The second program covers the whole night, whatever the first does.
  drawn = watering("MTWTFSS", 14 * timer, 1 + 4 * length)
  for waterings in [[drawn, drawn], [drawn, watering("MTWTFSS", 60, 240)]] {
    for (apart, dial_tick) in [(60, 100), (15, 100), (1, 100), (60, 3785), (1, 3785)] {
      (meter, house) = (roughened(meter_moving(volumes), apart, dial_tick), House { waterings })
      found = leaks_in(meter, house)
      expect found.map(it => it.has_stopped) == [is_mended]

      // Each watering may cost it a step of the dial.
      poured = rate * minutes_unwatered(meter, house, begins, ends)
      expect (found[0].volume - poured).abs() <= poured / 50 + 6 * dial_tick
    }
  }
}

const watered_nightly = House { waterings: [watering("MTWTFSS", 120, 120)] }

test "a reading that's missing each day doesn't let the watering hide a trickle" {
  meter = meter_read_at(
    minutes_with(4 * one_day, [drip, flow(0, 4 * one_day, 500)]),
    it => it % 60 == 0 and it % one_day != 720,
  )
  expect leaks_in(meter, watered_nightly).map(it => (it.volume, it.has_stopped))
    == [(4 * 18 * 30_000, false)]
}

test "busy hours around a watered night are no trickle, unless they go on for two days" {
  hours = each(20, 30, 47)
  volumes = minutes_with(4 * one_day, [drip, flow(12 * 60, (12 + hours) * 60, 500)])
  expect leaks_in(roughened(meter_moving(volumes), 60, 100), watered_nightly) == []
}

test "nor are busy days, if the logger is down each night or the garden is watered for days" {
  volumes = List.filled_by(7 * one_day, i => if i % one_day >= 6 * 60 { 500 } else { 20 })
  by_day = meter_read_at(volumes, it => it % 60 == 0 and not (0 < it % one_day < 7 * 60))
  expect leaks_in(by_day, watered_nightly) == []

  evening = minutes_with(7 * one_day, [drip, flow(15 * 60, one_day, 500)])
  long_watering = House { waterings: [watering("-TW----", 10, 1440)] }
  expect leaks_in(roughened(meter_moving(evening), 60, 100), long_watering) == []
}

// The same meter, if every so many of its lines repeated the total before.
fn with_late_lines(meter: Meter, first: Int, apart: Int) -> Meter {
  var readings = copy meter.readings
  for i in first..readings.size - 1 by apart { readings[i].total = readings[i - 1].total }
  Meter.of(readings) else panic("they're still in order")
}

test "on readings five minutes apart or closer, late lines change neither a leak's loss nor its end" (
  speed: Percent,
  is_burst: Bool,
  first: Percent,
  often: Percent,
  is_mended: Bool,
) {
  set_time_limit(120s)
  rate = if is_burst { 1000 + 150 * speed } else { 30 + 9 * speed }
  ends = if is_mended { 3 * one_day } else { 4 * one_day }
  volumes = minutes_with(4 * one_day, [drip, flow(600, ends, rate)] + guests_on(2))
  for apart in [1, 2, 5] {
    meter = roughened(meter_moving(volumes), apart, 100)

    // Late lines can turn a flow into just what separate fills would show. That's so if it leaves
    // the dial still anyway and they're frequent, or if every other one is late from its start.
    lines_apart = (if rate * apart < 100 { 60 } else { 2 }) + often * often / 25
    lead = if lines_apart == 2 { 30 } else { 1 }
    late = with_late_lines(meter, 600 / apart + lead + first, lines_apart)
    found = leaks_in(late, empty_tuesday)
    expect found.map(it => it.has_stopped) == [is_mended]

    // Where dry steps are usual, the two ticks after a late line pass for a use.
    poured = (ends - 600) * rate
    untold = if rate * apart < 100 { 200 * (ends - 600) / apart / lines_apart } else { 0 }
    expect (found[0].volume - poured).abs() <= poured / 50 + untold
  }
}

test "a late line doesn't end a burst that has gone on into a stay" {
  volumes = minutes_with(3 * one_day, [drip, flow(guests_come - 150, guests_come + 150, 8000)])
  apart = each(1, 5)
  meter = roughened(meter_moving(volumes), apart, 100)
  late = with_late_lines(meter, (guests_come + 20) / apart, 40 / apart)
  expect leaks_in(late, empty_tuesday).map(it => (it.volume, minutes_to_end(it)))
    == [(2_400_000, guests_come + 150)]
}

test "dry steps that the next doesn't make up still break a flow, and so do two in a row" {
  turn: List<Int> = each(List.filled(59, 500) + [0], List.filled(57, 500) + [0, 0, 1500])
  volumes = minutes_with(3 * one_day, [drip, (120, turn.repeat(60))])
  expect leaks_in(meter_moving(volumes), House {}) == []
}

test "a late line between two uses doesn't break a trickle" {
  uses = [flow(0, one_day, 500), flow(590, 600, 8000), flow(610, 615, 4000)]
  meter = roughened(meter_moving(minutes_with(one_day, uses + [drip])), 5, 100)
  expect leaks_in(with_late_lines(meter, 121, 1000), House {}).map(it => it.volume) == [720_100]
}

const long_vacancy = House { vacancies: [vacancy("06-02", "06-30")] }

// A flush at 07:00 on June 1 is labeled, and then the house is empty.
fn leaks_with_toilet(uses: [Use], tank: List<Int>, days: Size, apart: Int) -> List<Leak> {
  volumes = minutes_with(days * one_day, uses + [drip, (420, tank)])
  base = analysis.baseline(roughened(meter_moving(volumes), apart, 100), long_vacancy)
  toilet = learn(base, :toilet, Steps { from: 420 / apart, to: 480 / apart })
  find_leaks(analysis.explain(base, [toilet]))
}

test "on slow readings, each fill in the empty house is a refill, though the next step has one too" (
  size: Percent,
  part: Percent,
  is_top_up: Bool,
  slack: Percent,
  delay: Percent,
) {
  set_time_limit(120s)
  tank = 4000 + 100 * size
  fill = if is_top_up { (500 + (tank - 500) * part / 100) / 100 * 100 } else { tank }

  // At these waits, a dry step comes too often for the fills to pass for a trickle.
  for (apart, least_wait) in [(5, 6), (15, 19), (60, 75)] {
    wait = least_wait + apart * slack / 50
    uses = fills(one_day + delay, 4 * one_day, wait, [fill])
    found = leaks_with_toilet(uses, [tank], 4, apart)
    expect found.map(it => (it.kind, it.volume, it.has_stopped))
      == [(:refill, uses.size * fill, false)]

    // Top-ups that only ever come in pairs of steps read just as one fill that's cut in two.
    may_be_halves = is_top_up and apart == 60 and wait is 89..=91
    expect found[0].bursts == uses.size or (may_be_halves and 2 * found[0].bursts == uses.size)
  }
}

test "a fill that a reading cuts in two is still one refill" {
  fill: List<Int> = each([4000, 2000], [3000, 3000], [1000, 1000], [2800, 200])
  (apart, wait) = each((5, 120), (15, 120), (15, 121), (60, 240))
  uses = fills(one_day + 59, 3 * one_day, wait, fill)
  expect leaks_with_toilet(uses, [4000, 2000], 3, apart).map(it => (it.volume, it.bursts))
    == [(uses.size * fill.sum(), uses.size)]
}

test "quick refills on top of a trickle are found too" {
  uses = fills(one_day, 3 * one_day, 20, [each(2000, 6000)])
  found = leaks_with_toilet(uses + [flow(0, 3 * one_day, 100)], [6000], 3, 15)
  expect found.map(it => (it.kind, it.volume, it.has_stopped))
    == [(:trickle, 432_100, false), (:refill, uses.sum(it => it.1[0]), false)]
}

test "steady water stays a trickle, though each step's is like a fill" {
  uses: List<Use> = each(
    [flow(one_day, 3 * one_day, 400)],
    fills(one_day, 3 * one_day, 8, [6000]),
    [flow(one_day, 3 * one_day, 100), flow(2 * one_day + 600, 3 * one_day, 200)],
    [flow(one_day, 3 * one_day, 1000), flow(2 * one_day, 2 * one_day + 120, 400)],
  )
  expect leaks_with_toilet(uses, [6000], 3, 15).map(it => it.kind) == [:trickle]
}

// The same water as usage, without the lines that pass the test.
fn as_usage(meter: Meter, is_missing: fn(Int) -> Bool) -> Meter {
  var readings: List<Reading> = [meter.readings[0]]
  for step in 0..meter.step_count() {
    (last, end) = (readings[readings.size - 1], meter.span(step).end)
    if not is_missing((end - june) / minute - 1) {
      readings.push(Reading { at: end, total: last.total + meter.volume(step), wait: :covered })
    } else if last.wait == :unmeasured {
      readings[readings.size - 1].at = end
    } else {
      readings.push(Reading { ..last, at: end, wait: :unmeasured })
    }
  }

  Meter.of(readings) else panic("they're still in order")
}

test "however many lines are missing, a flow has stopped just if it was mended" (
  speed: Percent,
  is_burst: Bool,
  delay: Percent,
  side: Percent,
  is_mended: Bool,
) {
  set_time_limit(120s)
  rate = if is_burst { 2000 + 150 * speed } else { 150 + 8 * speed }

  // From some hour of the vacancy's last half day on, an hour goes missing after every few.
  (first_missing, turn) = (guests_come - 60 * (delay % 12), 60 * (2 + side % 8))
  ends = if is_mended { first_missing } else { 5 * one_day }
  uses = [drip, flow(600, ends, rate)] + guests_on(2) + guests_on(3)
  for dial_tick in [100, 3785] {
    for apart in [1, 15, 60] {
      meter = roughened(meter_moving(minutes_with(5 * one_day, uses)), apart, dial_tick)
      usage = as_usage(meter, it => it >= first_missing and (it - first_missing) % turn < 60)
      found = leaks_in(usage, empty_tuesday)
      expect not found.is_empty() and found.all(it => it.has_stopped == is_mended)

      // A burst's later sides may have a card of their own, if an unlisted one comes between.
      expect found.count(it => it.nonstop is none) <= 1
        and found.count(it => it.nonstop is not none) <= 1
      expect found.size == 1 or not is_mended
    }
  }
}

test "hours that show a trickle's rate don't count toward its six, and those with a mere use do" {
  (dry_hours, has_stopped) = each((5, false), (6, true))
  volumes = minutes_with(one_day + 60 * (4 + dry_hours), [
    drip,
    flow(0, one_day + 4 * 60, 500),
    (one_day + 6 * 60, flush),
  ])
  meter = roughened(meter_moving(volumes), each(1, 15, 60), 100)
  usage = as_usage(meter, it => one_day <= it < one_day + 60)
  expect leaks_in(usage, House {}).map(it => it.has_stopped) == [has_stopped]
}

test "however fast a toilet comes to leak, it has stopped just if it was mended" (
  is_top_up: Bool,
  quickness: Percent,
  has_trickle: Bool,
  is_mended: Bool,
) {
  set_time_limit(120s)
  fill: List<Int> = [if is_top_up { 2000 } else { 6000 }]
  later = if is_mended { [] } else { fills(3 * one_day, 9 * one_day, 3 + quickness, fill) }
  beneath = flow(0, 9 * one_day, if has_trickle { 150 } else { 0 })
  for apart in [1, 5, 15, 60] {
    uses = fills(one_day, 3 * one_day, 180, fill) + later + [beneath]
    found = leaks_with_toilet(uses, [6000], 9, apart).filter(it => it.kind == :refill)
    expect found.map(it => it.has_stopped) == [is_mended]
  }
}

test "a mended toilet has stopped, though a trickle then begins or a cleaner comes" {
  later: List<Use> = each(
    [flow(3 * one_day, 6 * one_day, 100)],
    [(4 * one_day + 600, shower), (5 * one_day + 600, shower)],
  )
  uses = fills(one_day, 3 * one_day, 120, [6000]) + later
  found = leaks_with_toilet(uses, [6000], 6, each(1, 15)).filter(it => it.kind == :refill)
  expect found.map(it => it.has_stopped) == [true]
}

test "the largest amounts over the longest times don't overflow" {
  (huge, hours) = (400_000_000_000, 2 * 365 * 24)
  last = Date.parse("2028-05-30") else panic("that's a date")
  empty = House { vacancies: [Vacancy { ..vacancy("06-01", "06-01"), last }] }
  two_moves = minutes_with(hours + 48, [(0, [huge]), (hours - 24, [huge])])
  expect leaks_in(meter_moving(two_moves, minutes_apart: 60), empty).map(it => it.volume)
    == [huge, huge]

  before_a_gap = List.filled_by(481, i => (i, i * 2_000_000_000))
  long_gap = meter_with(before_a_gap + [(60 * hours, before_a_gap[480].1)])
  expect leaks_in(long_gap, empty).map(it => it.has_stopped) == [true]
}
