import ../helpers {
  Percent, meter_moving, meter_read_at, minutes_with, one_day, quiet_start, roughened, shares_of,
  vacancy, watering,
}
import ../rules/house { House }
import ../rules/leaks { find_leaks }

fn trickle_in(volumes: [Int], minutes_apart: Int = 1, house: House = House {}) -> List<Int> {
  var ledger = Ledger(meter_moving(volumes, minutes_apart: minutes_apart), house)
  assign_trickles(edit ledger)
  shares_of(ledger, :trickle)
}

test "a trickle is found to the minute, and goes on under a shower" {
  leak = List.filled(100, 0) + List.filled(500, 300) + List.filled(200, 0)
  var volumes = copy leak
  for step in 300..310 { volumes[step] += 8000 }
  expect trickle_in(volumes) == leak
}

test "a trickle is found on a meter that only counts whole liters" {
  leak = List.filled_by(one_day, i => if i % 7 == 0 { 1000 } else { 0 })
  expect trickle_in(leak) == leak
}

test "a burst pipe counts too" {
  expect trickle_in(List.filled(600, 30_000)).sum() == 18_000_000
}

test "three hours of filling a hot tub is no trickle" {
  expect trickle_in(List.filled(180, 9000) + List.filled(600, 0)).sum() == 0
}

test "a night of drip irrigation is no trickle once it's scheduled" {
  irrigation = List.filled(480, 500) + List.filled(600, 0)
  expect trickle_in(irrigation) == irrigation
  expect trickle_in(irrigation, house: House { waterings: [watering("M------", 0, 480)] }).sum()
    == 0
}

test "on hourly readings, a busy day is a trickle only if the night is wet too" {
  busy = List.filled_by(72, i => if i % 24 >= 6 { 40_000 } else { 0 })
  expect trickle_in(busy, minutes_apart: 60).sum() == 0
  expect trickle_in(busy.map(it => it + 9000), minutes_apart: 60) == List.filled(72, 9000)
}

test "on a gallon dial, three flushes in the night and a morning's uses are no trickle" {
  uses = [70, 190, 310, 370, 430, 490].map(start => (start, List.filled(2, 3785)))
  expect trickle_in(minutes_with(one_day, uses)).sum() == 0
}

test "a trickle that was there from the first reading may have begun earlier, on a 10 L dial too" {
  var ledger = Ledger(roughened(meter_moving(List.filled(2 * one_day, 200)), 1, 10_000), House {})
  assign_trickles(edit ledger)
  expect find_leaks(ledger).map(it => it.is_start_known) == [false]
}

test "fills that each end with one step of the dial are no trickle" {
  fill = List.filled(4, 4000) + [100]
  expect trickle_in(minutes_with(one_day, List.filled_by(144, i => (10 * i, fill)))).sum() == 0
}

test "whatever the dial, a trickle's start is known just if it came well after the watch began" (
  speed: Percent,
  was_in_gap: Bool,
) {
  (dial_tick, quiet_hours) = (each(1000, 3785, 10_000, 28_317), each(0, 12))
  rate = dial_tick * (70 + 3 * speed) / 100 / 60 + 6
  unseen = if was_in_gap { 600 } else { 0 }
  volumes = List.filled(unseen / 2 + 60 * quiet_hours, 0) + List.filled(3 * one_day, rate)
  meter = meter_read_at(volumes, minutes => minutes >= unseen)
  var ledger = Ledger(roughened(meter, 1, dial_tick), House {})
  assign_trickles(edit ledger)
  expect find_leaks(ledger).map(it => it.is_start_known) == [quiet_hours > 0]
}

test "uses with still water between them are no trickle, however gently they begin and end" (
  size: Percent,
  rest: Percent,
) {
  dial_tick = each(100, 500, 1000)
  (first, last) = each((0, dial_tick), (dial_tick, 0), (dial_tick, dial_tick))
  use = [first] + List.filled(1 + size / 25, 4000) + [last] + List.filled(5 + rest / 3, 0)
  expect trickle_in(List.filled_by(one_day, i => use[i % use.size])).sum() == 0
}

data DrawnUse { start: Percent, minutes: Percent, rate: Percent }

test "uses that stop overnight are no trickle, if the logger writes only when the dial moves" (
  first: DrawnUse,
  others: List<DrawnUse>,
) {
  uses = ([first] + others[..min(others.size, 7)]).map(
    it => (6 * 60 + 9 * it.start, List.filled(5 + it.minutes / 5, 1000 + 100 * it.rate))
  )
  each_day = minutes_with(one_day, uses)
  month = List.filled_by(30 * one_day, i => each_day[i % one_day])
  var ledger = Ledger(meter_read_at(month, minutes => month[minutes - 1] > 0), House {})
  assign_trickles(edit ledger)
  expect shares_of(ledger, :trickle).sum() == 0
}

// Two halves make a trickle, and a brief flow adds too little to make one of a half.
table Length | minutes: Int {
  brief      | 20
  half       | 215
  whole      | 430
}

test "a flow carries on across a gap just if the meter moved by half of it, less one tick" (
  before: Length,
  after: Length,
  delay: Percent,
  speed: Percent,
  outage: Percent,
) {
  (rate, gap_minutes) = (400 + 200 * speed, 2 + 7 * outage)
  least = rate * gap_minutes / 2 - 100
  lead = quiet_start + List.filled(delay, 0)
  gap = lead.size + before.minutes
  for moved in [0, least - 100, least, rate * gap_minutes] {
    volumes = lead
      + List.filled(before.minutes, rate)
      + minutes_with(gap_minutes, [(0, [moved])])
      + List.filled(after.minutes, rate)
      + List.filled(120, 0)
    meter = meter_read_at(volumes, minutes => not (gap < minutes < gap + gap_minutes))
    var ledger = Ledger(meter, House {})
    assign_trickles(edit ledger)

    is_one_trickle = moved >= least and before.minutes + after.minutes >= 7 * 60
    expected =
      [before, after].map(it => if is_one_trickle or it == :whole { rate * it.minutes } else { 0 })
    shares = shares_of(ledger, :trickle)
    expect [shares[..gap].sum(), shares[gap..].sum()] == expected

    // As with any other pause, it takes six hours to make two leaks of it.
    listed = if moved < least and gap_minutes >= 6 * 60 { expected } else { [expected.sum()] }
    expect find_leaks(ledger).map(it => it.volume) == listed.filter(it => it > 0)
  }
}

// The trickle's water, if the meter is read each minute from `from` to `to`, and otherwise hourly.
fn trickle_with_minutes(volumes: [Int], from: Int, to: Int, dial_tick: Int = 100) -> Int {
  meter = meter_read_at(volumes, it => it % 60 == 0 or from <= it <= to)
  var ledger =
    Ledger(roughened(meter, 1, dial_tick), House { vacancies: [vacancy("06-01", "06-30")] })
  assign_trickles(edit ledger)
  shares_of(ledger, :trickle).sum()
}

test "a trickle makes up its hours from both sides of a change of pace" {
  volumes = minutes_with(3 * one_day, [(0, quiet_start), (one_day - 240, List.filled(480, 200))])
  (from, to) = each((0, one_day), (one_day, 3 * one_day))
  expect trickle_with_minutes(volumes, from, to) == 96_000
}

test "the minutes that are left over at a change of pace don't break a trickle on a liter dial" {
  volumes = minutes_with(3 * one_day, [(0, [1000]), (one_day - 240, List.filled(480, 200))])
  left_over = each(0..60)

  // A wait for the next hour that's at neither pace is a gap.
  in_gap = if 5 < left_over < 59 { 12_000 - left_over / 5 * 1000 } else { 0 }
  expect trickle_with_minutes(volumes, 0, one_day + left_over, dial_tick: 1000) == 96_000 - in_gap
}

test "a trickle that slows at a change of pace keeps the rate that it had before" {
  volumes = minutes_with(3 * one_day, [
    (one_day - 480, List.filled(480, 500)),
    (one_day, List.filled(2 * one_day, 100)),
  ])
  expect trickle_with_minutes(volumes, one_day, 3 * one_day) == volumes.sum()
}

test "a quarter hour of minutes among hourly readings doesn't make a trickle of a shower" {
  volumes = minutes_with(3 * one_day, [(0, quiet_start), (one_day, List.filled(15, 8000))])
  expect trickle_with_minutes(volumes, one_day, 1455) == 0
}
