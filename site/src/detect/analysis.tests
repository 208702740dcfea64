import ../helpers {
  Use, dishes, empty_tuesday, flush, meter_moving, meter_read_at, minutes_with, one_day,
  quiet_start, rinse, shower, watering,
}
import ../rules/accounts { Account }
import ../rules/meter { Steps }
import ./examples { learn }

// Labels one of each fixture on the first day, and returns what's made of the second day's uses.
// There are no readings between the two minutes of that day in `gap`.
fn explained(
  uses: [Use],
  house: House = House {},
  gap: (Int, Int) = (0, 0),
) -> List<(Account, Int)> {
  labeled: List<Use> = [(0, flush), (10, shower), (30, rinse), (100, dishes)]
  later = uses.map(((start, use)) => (one_day + start, use))
  volumes = minutes_with(2 * one_day, labeled + later)
  base = baseline(meter_read_at(volumes, it => not (gap.0 < it - one_day < gap.1)), house)
  examples = [
    learn(base, :toilet, Steps { from: 0, to: 5 }),
    learn(base, :shower, Steps { from: 5, to: 25 }),
    learn(base, :tap, Steps { from: 25, to: 35 }),
    learn(base, :dishwasher, Steps { from: 90, to: 160 }),
  ]
  totals = explain(base, examples).totals(Steps { from: one_day, to: base.entries.size })
  Account.all.map(it => (it, totals[Int(it)])).filter(it => it.1 > 0)
}

test "a flush is peeled off a shower" {
  expect explained([(10, shower), (13, flush)]) == [(:shower, 56_000), (:toilet, 6000)]
}

test "a cycle is found even if its first fill is under a shower" {
  expect explained([(10, shower), (12, dishes)]) == [(:shower, 56_000), (:dishwasher, 11_000)]
}

test "a fill and a flush that come together are told apart" {
  expect explained([(10, dishes), (31, flush)]) == [(:dishwasher, 11_000), (:toilet, 6000)]
}

test "a flush is told from the hand wash after it" {
  expect explained([(10, flush), (12, rinse)]) == [(:toilet, 6000), (:tap, 1300)]
}

test "a hose stays unexplained, apart from the flush on top" {
  expect explained([(10, List.filled(12, 15_000)), (14, flush)])
    == [(:toilet, 6000), (:unexplained, 180_000)]
}

test "a flush in an empty house is a refill" {
  expect explained([(10, flush)], house: empty_tuesday) == [(:refill, 6000)]
  expect explained([(10, flush), (12, flush)], house: empty_tuesday) == [(:refill, 12_000)]
}

test "small top-ups in an empty house count once there are three" {
  expect explained([(10, [2000]), (90, [2000])], house: empty_tuesday) == [(:unexplained, 4000)]
  expect explained([(10, [2000]), (90, [2000]), (170, [2100])], house: empty_tuesday)
    == [(:refill, 6100)]
}

test "a timer that waters the pots with one tankful isn't a toilet refilling" {
  house = House { ..empty_tuesday, waterings: [watering("-T-----", 300, 2)] }
  expect explained([(each(293, 300, 308), flush)], house: house) == [(:garden, 6000)]
}

type Tenths = Int where 3 <= it <= 200
type MinutesApart = Int where 10 <= it <= 400

// A valve of 4 liters a minute.
fn filling(volume: Int) -> List<Int> {
  List.filled_by(volume.ceil_div(4000), i => min(4000, volume - 4000 * i))
}

test "whatever the tank, top-ups that recur in the empty house are refills from half a liter up" (
  tank: Tenths,
  drawn: Tenths,
  apart: MinutesApart,
) {
  for tenths in [4, 5, drawn] {
    (top_up, count) = (100 * min(tenths, tank), one_day / apart)
    var uses: List<Use> = [(0, quiet_start), (420, filling(100 * tank))]
    for i in 0..count { uses.push((one_day + i * apart, filling(top_up))) }
    base = baseline(meter_moving(minutes_with(2 * one_day, uses)), empty_tuesday)
    ledger = explain(base, [learn(base, :toilet, Steps { from: 420, to: 430 })])
    refills = ledger.totals(ledger.meter.all_steps())[Int(Account.refill)]
    expect refills == if top_up >= 500 { count * top_up } else { 0 }
  }
}

type FillCount = Int where 1 <= it <= 4

test "a day of top-ups in the empty house are all refills, whatever machine they're like" (
  drawn: Tenths,
  apart: MinutesApart,
  fills: FillCount,
  is_washer: Bool,
) {
  top_up = 100 * max(5, drawn)
  times = List.filled_by((one_day - 5).ceil_div(apart), i => i * apart)
  cycle = times[..fills].filter(it => it < 230)

  // The machine's fills have just the size and the timing of the top-ups.
  var uses: List<Use> = [(0, quiet_start), (420, filling(20_000))]
  for time in cycle { uses.push((600 + time, filling(top_up))) }
  for time in times { uses.push((one_day + time, filling(top_up))) }
  base = baseline(meter_moving(minutes_with(2 * one_day, uses)), empty_tuesday)
  ledger = explain(base, [
    learn(base, :toilet, Steps { from: 420, to: 430 }),
    learn(base, if is_washer { :washer } else { :dishwasher }, Steps { from: 600, to: 840 }),
  ])
  expect ledger.totals(ledger.meter.all_steps())[Int(Account.refill)] == times.size * top_up
}

test "a cleaner's two loads on a vacant date are still the dishwasher's" {
  expect explained([(540, dishes), (900, dishes)], house: empty_tuesday) == [(:dishwasher, 22_000)]
}

type Minutes = Int where 1 <= it <= 130

// The milliliters in one minute after another, over and over.
type PerMinute = Int where 1000 <= it <= 16_000
type Pattern = List<PerMinute> where 1 <= it.size <= 12

// What comes between two parts of a flow.
table Interruption | volumes: List<Int>               | is_gap: Bool | is_watering: Bool | is_pause: Bool {
  nothing          | []                               | false        | false             | false
  stop             | [0]                              | false        | false             | true
  dribble          | [900]                            | false        | false             | true
  wet_gap          | List.filled(21, 16_000)          | true         | false             | false
  dry_gap          | List.filled(21, 400)             | true         | false             | true
  sprinklers       | List.filled(21, 8000)            | false        | true              | false
  lone_sprinklers  | minutes_with(21, [(10, [8000])]) | false        | true              | true
}

test "two hours of flow in the empty house are all leak, whatever its shape and the labels" (
  pattern: Pattern,
  before: Minutes,
  drawn: Minutes,
  between: Interruption,
) {
  (stops, resumes) = (600 + before, 600 + before + between.volumes.size)
  timers = [watering("-T-----", stops + 10, 1)].filter(_ => between.is_watering)
  for after in [drawn, 119 - before, 120 - before].filter(it => it > 0) {
    volumes = List.filled_by(before + after, i => pattern[i % pattern.size] / 100 * 100)
    (first, second) = (volumes[..before], volumes[before..])
    found = explained(
      [(600, first + between.volumes + second)],
      house: House { ..empty_tuesday, waterings: timers },
      gap: if between.is_gap { (stops, resumes) } else { (0, 0) },
    )

    flows: List<List<Int>> = if between.is_pause { [first, second] } else { [volumes] }
    expect found.filter(it => it.0 == :trickle).sum(it => it.1)
      == flows.filter(it => it.size >= 120).sum(it => it.sum())
    if between.is_gap { expect found.has((:gap, between.volumes.sum())) }
    if between.is_watering { expect found.has((:garden, between.volumes.sum())) }
  }
}

test "whatever is drawn on top of such a flow, and however long it lasts, no fixture gets any" (
  rate: PerMinute,
  extra: Minutes,
  on_top: List<(Minutes, u8)>,
) {
  var uses: List<Use> = [(0, List.filled(180 + 9 * extra, Int(rate)))]
  for (start, choice) in on_top {
    uses.push((start, [flush, shower, rinse, dishes][choice % 4]))
  }

  expect explained(uses, house: empty_tuesday).filter(it => it.0.group != :leak) == []
}

test "a fast trickle doesn't hide a toilet that's leaking too" {
  uses: List<Use> = [(0, List.filled(one_day, 1500)), (100, [2000]), (200, [2000]), (300, [2000])]
  expect explained(uses, house: empty_tuesday) == [(:trickle, 2_160_000), (:refill, 6000)]
}
