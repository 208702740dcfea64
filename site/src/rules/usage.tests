import ../helpers { at, one_day, zone_named }
import ../text/notation { Notation, Unit }
import ../text/pasted { Problem, read_meter }
import ../text/sheet { Sheet }
import ../text/wording
import ./logbook { Amounts }

fn read(lines: [Text], amounts: Amounts, unit: Unit = :liters, house: Str = "UTC") -> Meter {
  style = Notation { amounts, unit }
  export = Sheet(lines.join("\n"), style)
  read_meter(export, export.first_guess, style, zone_named(house)).meter
}

// Each step of some usage in Los Angeles, as its start and its liters. A gap's are in brackets.
fn steps(date: Str, lines: Str, amounts: Amounts = :usage_from) -> Text {
  meter = read(
    lines.split(' ').list().map(it => "2026-{date}T{it}"),
    amounts,
    house: "America/Los_Angeles",
  )
  List
    .filled_by(meter.step_count(), step => {
      held = if meter.is_unmeasured(step) { "?" } else { "{meter.volume(step) / 1000}" }
      "{wording.time_of_day(meter.span(step).start)} {if meter.is_gap(step) { "[{held}]" } else { held }}"
    })
    .join(", ")
}

test "a line covers its wait, or one usual wait if that's over half as long again" {
  lines = "01:00,1 01:10,2 01:20,3 01:30,4 01:45,5 02:01,6"
  expect steps("06-01", lines) == "01:00 1, 01:10 2, 01:20 3, 01:30 4, 01:45 5, 01:55 [?], 02:01 6"
  expect steps("06-01", lines, amounts: :usage_until)
    == "00:50 1, 01:00 2, 01:10 3, 01:20 4, 01:30 5, 01:45 [?], 01:51 6"
}

test "a line given twice counts once, and two amounts for one time are refused" {
  expect steps("06-01", "00:00,1 01:00,5 01:00,5.0 02:00,2") == "00:00 1, 01:00 5, 02:00 2"
  expect steps("06-01", "00:00,1 01:00,5 01:00,{each("6", "4", "5.0001")}") fails Problem.same_time(
    3
  )
  expect steps("06-01", "00:00,1 00:00,1") fails Problem.too_few
}

test "in a repeated hour, every line's water goes to one gap" {
  lines = "00:00,1 00:30,1 01:00,5 01:30,6 01:00,5 01:30,7 02:00,2 02:30,3"
  for given in [Text(lines), "{lines} {lines}"] {
    expect steps("11-01", given) == "00:00 1, 00:30 1, 01:00 [23], 02:00 2, 02:30 3"
    expect steps("11-01", given, amounts: :usage_until) == "23:30 1, 00:00 1, 00:30 [25], 02:00 3"
  }
}

test "times that give their zone show whether a line in a repeated hour was given twice" {
  (second, held) = each(("08:00Z", 5), ("01:00-07:00", 5), ("09:00Z", 10))
  expect steps("11-01", "07:00Z,1 08:00Z,5 {second},5 10:00Z,2")
    == "00:00 1, 01:00 [{held}], 02:00 2"
}

test "the hour that the clocks skip is unmeasured" {
  expect steps("03-08", "01:00,1 01:30,2 03:00,3") == "01:00 1, 01:30 2, 02:00 [?], 03:00 3"
}

test "usage is added up before it's rounded" {
  (unit, amount, total) = each(
    (Unit.liters, "0.0004", 1728),
    (:gallons, "0.001", 16_350),
    (:cubic_meters, "0.000333333333333", 1_440_000),
  )
  lines =
    List.filled_by(3 * one_day, i => "{Moment.from_seconds(at("06-01 00:00") + 60 * i)},{amount}")
  expect read(lines, :usage_from, unit: unit).readings.last()?.total == total
}

test "usage that no dial could hold is refused, and so are over three years of it" {
  expect steps("06-01", "00:00,600000000 00:01,400000001") fails Problem.too_much(2)
  expect read(["2026-06-01 00:00,1", "2062-06-01 00:00,1"], :usage_from) fails Problem.too_far(2)
}

// The hole has a vote for the first 17 hours, and is too far from the others to have one.
test "a step that a line covers is no gap, though few that are like it are left" {
  var times: List<Int> = [at("06-01 00:00")]
  for (count, wait) in [(50, 60), (1, 7200), (3, 60), (20, 3600), (50, 60)] {
    for _ in 0..count { times.push(times[times.size - 1] + wait) }
  }

  meter = read(times.map(it => "{Moment.from_seconds(it)},1"), :usage_from)
  hours = List.filled_by(meter.step_count(), i => i).filter(it => meter.seconds(it) == 3600)
  expect hours.size == 17 and not hours.any(it => meter.is_gap(it))
}

type Seconds = Int where 1 <= it <= 40
type Repeats = Int where 1 <= it <= 30

fn middle_of(waits: [Int]) -> Int { waits.sorted()[(waits.size - 1) / 2] }

fn usual_at(waits: [Int], i: Int) -> Int {
  nearest = List.filled_by(waits.size, j => j).sorted_by(j => (j - i).abs())
  near = nearest.first_items(41).map(j => waits[j])
  middle = middle_of(near)
  close = near.count(it => F64((it - middle).abs()) <= F64(middle) / 10.0)
  if F64(close) >= F64(near.size) / 3.0 { middle } else { middle_of(waits) }
}

// This goes by the ticket's words, a second at a time.
test "each second is measured just if a line covers it, and each line's water is in its own step" (
  first: Seconds,
  more: List<(Seconds, u16)>,
  repeats: List<Repeats>,
  is_ahead: Bool,
) {
  var uses: List<(Int, Int)> = [(0, 7), (first, 0)]
  for i, (wait, volume) in more.first_items(20) {
    for _ in 0..(repeats.get(i) else 1) { uses.push((uses[uses.size - 1].0 + wait, volume)) }
  }

  waits = List.filled_by(uses.size - 1, i => uses[i + 1].0 - uses[i].0)

  start = at("06-01 00:00")
  lines = uses.map(((seconds, volume)) => "{Moment.from_seconds(start + seconds)},{volume}")
  meter = read(lines.reversed(), if is_ahead { :usage_from } else { :usage_until })
  var covered_seconds = Set<Int>()
  for i, (seconds, volume) in uses {
    usual = usual_at(waits, if is_ahead { min(i, waits.size - 1) } else { max(0, i - 1) })
    wait = waits.get(if is_ahead { i } else { i - 1 }) else usual
    length = if F64(wait) > 1.5 * F64(usual) { usual } else { wait }
    from = start + seconds - if is_ahead { 0 } else { length }
    for second in from..from + length { covered_seconds.add(second) }
    step = meter.steps_in(Span { start: from, end: from + 1 }).from
    expect meter.span(step) == Span { start: from, end: from + length }
    expect meter.volume(step) == 1000 * volume and not meter.is_gap(step)
  }

  for step in 0..meter.step_count() {
    for second in meter.span(step).start..meter.span(step).end {
      expect meter.is_unmeasured(step) != covered_seconds.has(second)
    }
  }

  if waits.size <= 41 { expect meter.spacing == middle_of(waits) }
}
