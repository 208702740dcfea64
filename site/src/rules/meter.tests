import ../helpers { at, meter_moving, meter_read_at, meter_with, one_day }

fn gaps(meter: Meter) -> List<Bool> { List.filled_by(meter.step_count(), i => meter.is_gap(i)) }

test "a meter needs two readings that go forward" {
  first = Reading { at: 0, total: 5 }
  expect Meter.of([first]) is none
  expect Meter.of([first, Reading { at: 0, total: 6 }]) is none
  expect Meter.of([first, Reading { at: 60, total: 4 }]) is none
  expect Meter.of([first, Reading { at: 60, total: 5 }]) is not none
}

test "one missing reading makes a gap" {
  meter = meter_with([(0, 0), (1, 300), (3, 900), (4, 900), (5, 1000)])
  expect (meter.spacing, meter.tick) == (60, 100)
  expect gaps(meter) == [false, true, false, false]
}

test "hourly readings have no gaps, and daily ones are all gaps" {
  expect gaps(meter_moving([1, 2], minutes_apart: 60)) == [false, false]
  expect gaps(meter_moving([1, 2], minutes_apart: one_day)) == [true, true]
}

// Whether a wait is a gap, after three of the usual length.
fn is_gap_after(usual: Int, wait: Int) -> Bool {
  readings =
    [0, usual, 2 * usual, 3 * usual, 3 * usual + wait].map(it => Reading { at: it, total: 0 })
  (Meter.of(readings) else panic("they're in order")).is_gap(3)
}

test is_gap_after {
  10, 90     => false
  10, 91     => true
  301, 451   => false
  301, 452   => true
  5400, 5400 => false
  5400, 5401 => true
}

test "if half of the waits are long, they're the gaps" {
  expect gaps(meter_with([(0, 0), (30, 0), (31, 0), (61, 0), (62, 0)]))
    == [true, false, true, false]
}

test "a span takes in every step that it overlaps" {
  meter = meter_moving([1, 2, 3, 4])
  start = at("06-01 00:00")
  expect meter.steps_in(Span { start: start + 60, end: start + 180 }) == Steps { from: 1, to: 3 }
  expect meter.steps_in(Span { start: start + 59, end: start + 181 }) == Steps { from: 0, to: 4 }
  expect meter.steps_in(Span { start: start - 99, end: start }).count() == 0
  expect meter.steps_in(Span { start: start + 240, end: start + 999 }).count() == 0
}

test "the tick is found even if the water never stops" {
  expect meter_moving([900, 1000, 900]).tick == 100
  expect meter_moving([3780, 3790, 0]).tick == 3780
}

test "the hour beside some steps goes by the pace on each side" {
  meter = meter_read_at(List.filled(31 * 60 + 30, 0), it => it % 60 == 0 or it > 30 * 60)
  expect meter.stretches.map(it => (it.steps.to, it.spacing)) == [(30, 3600), (120, 60)]
  expect meter.hours_beside(Steps.one(29))
    == (Steps { from: 28, to: 29 }, Steps { from: 30, to: 90 })
  expect meter.hours_beside(Steps.one(70))
    == (Steps { from: 29, to: 70 }, Steps { from: 71, to: 120 })
}
