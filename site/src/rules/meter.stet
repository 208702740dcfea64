// The meter's readings. Water is counted in whole milliliters, so that sums are exact.
// A "step" is the time between one reading and the next, and has the number of the earlier one.
import ./clock { Span, day, hour, minute }
import ./late_lines { without_late_lines }
import ./waits {
  a_majority_is_usual, are_alike, are_even_around, edges_of_paces, even_waits_are_usual, is_median,
  is_usual, median, nearby, usual_waits,
}

// Two steps of one gallon can differ by this much, once they're in milliliters.
const rounding_error = 10

// A trickle or a runaway carries on across this much unmeasured time.
const longest_blink = 10 * minute

// Beyond this wait, one step may hold several uses. That decides three things:
// - Over it, a note says that one fixture may be taken for another (text/report.stet).
// - At it or under, a late line's water is evened out (late_lines.stet).
// - At it or over, refills are also looked for a step at a time (detect/toilets.stet).
pub const longest_fine_wait = 5 * minute

// A wait is `measured` between two running totals, or `covered` by a usage line. Usage may also
// leave it `unmeasured`, or lump together an hour that the clocks `repeated`.
pub type Wait = measured | covered | unmeasured | repeated

// `total` is the running total on the meter's dial, and `wait` describes the step that ends here.
pub data Reading { at: Int, total: Int, wait: Wait = :measured }

// The steps from reading `from` up to reading `to`.
pub data Steps { from: Int, to: Int }

pub fn Steps.one(step: Int) -> Steps { Steps { from: step, to: step + 1 } }

pub fn Steps.count(self) -> Int { @to - @from }

pub fn Steps.has(self, step: Int) -> Bool { @from <= step < @to }

// Steps that are read at one pace, and the median of their waits.
pub data Stretch { steps: Steps, spacing: Int }

pub type Meter {
  pub readonly readings: List<Reading>,
  // The median of the seconds between two readings, leaving out unmeasured time.
  pub readonly spacing: Int,
  // Each step's usual wait. One that's unmeasured has that of the step before it.
  usual: List<Int>,
  // Every step is in one of these, and they're in order.
  pub readonly stretches: List<Stretch>,
  // The smallest amount that the dial is seen to count.
  pub readonly tick: Int,
  // Each step's water, as late_lines.stet evens it out.
  evened: List<Int>,
  // The last decimal place that the totals need, as liters: 100, 10 or 1 milliliters.
  grain: Int,
}
  claim @readings.size >= 2 and @readings[1].wait != :unmeasured
  claim every i in 1..@readings.size { follows(@readings[i - 1], @readings[i]) }
  claim is_median(@spacing, waits_between(@readings))
  claim @usual.size == @readings.size - 1
  claim every step, usual in @usual { is_usual_for(usual, @readings, step) }
  claim is_least_difference(@tick, moves_to(@readings))

spec fn waits_between(readings: [Reading]) -> [Int] { waits_before(readings, readings.size - 1) }

spec fn waits_before(readings: [Reading], last: Int) -> [Int] {
  require last < readings.size

  range_list(0, last)
    .filter(i => readings[i + 1].wait != :unmeasured)
    .map(i => readings[i + 1].at - readings[i].at)
}

spec fn is_usual_for(usual: Int, readings: [Reading], step: Int) -> Bool {
  require 0 <= step < readings.size - 1

  is_usual(usual, waits_near(readings, step), waits_between(readings))
}

spec fn waits_near(readings: [Reading], step: Int) -> [Int] {
  require 0 <= step < readings.size - 1

  nearby(waits_between(readings), waits_before(readings, step + 1).size - 1)
}

// How far the dial moved up to each reading, which is nothing for the first.
spec fn moves_to(readings: [Reading]) -> [Int] {
  range_list(0, readings.size).map(i => readings[i].total - readings[max(0, i - 1)].total)
}

// The rules allow for one tick, so too large a tick would let anything pass. Any two moves differ
// by whole ticks, however far apart they are.
spec fn is_least_difference(tick: Int, moves: [Int]) -> Bool {
  (tick == 0 or any less in moves {
    any more in moves { 10 < tick and more - less == tick }
  })
    and every less in moves {
      every more in moves { more - less <= 10 or 0 < tick <= more - less }
    }
}

// Time goes forward, a meter never runs backward, and unmeasured time holds no water.
pub fn follows(earlier: Reading, later: Reading) -> Bool {
  earlier.at < later.at
    and earlier.total <= later.total
    and (later.wait != :unmeasured or earlier.total == later.total)
}

pub fn Meter.of(take readings: List<Reading>) -> Meter? {
  claim (result is not none)
    == (readings.size >= 2
      and readings[1].wait != :unmeasured
      and every i in 1..readings.size { follows(readings[i - 1], readings[i]) })
  claim if result is some(meter) { meter.readings == readings }

  if readings.size < 2 or readings[1].wait == :unmeasured { return none }
  for i in 1..readings.size {
    if not follows(readings[i - 1], readings[i]) { return none }
  }

  moves = List.filled_by(readings.size, i => readings[i].total - readings[max(0, i - 1)].total)
  waits = measured_waits(readings)
  by_wait = usual_waits(waits)
  (usual, stretches) = (usual_by_step(readings, by_wait), stretches_of(readings, waits, by_wait))
  (spacing, tick) = (median(waits), least_difference(moves))
  grain = [100, 10].first_where(size => readings.all(it => it.total % size == 0)) else 1
  evened = without_late_lines(readings, stretches, tick)
  Meter { readings, spacing, usual, stretches, tick, evened, grain }
}

fn measured_waits(readings: [Reading]) -> List<Int> {
  require readings.size >= 2 and readings[1].wait != :unmeasured
  claim result == waits_between(readings) and result.size > 0

  var waits = List<Int>()
  for i in 0..readings.size - 1 {
    invariant waits == waits_before(readings, i)

    if readings[i + 1].wait != :unmeasured { waits.push(readings[i + 1].at - readings[i].at) }
  }

  waits
}

fn usual_by_step(readings: [Reading], by_wait: [Int]) -> List<Int> {
  proved require readings.size >= 2
  spec waits = waits_between(readings)
  proved require every i, usual in by_wait { is_usual(usual, nearby(waits, i), waits) }
  claim result.size == readings.size - 1
  claim every step, usual in result { is_usual_for(usual, readings, step) }

  var by_step = List<Int>(), count = 0
  for step in 0..readings.size - 1 {
    invariant count == waits_before(readings, step).size

    if readings[step + 1].wait != :unmeasured { count += 1 }
    by_step.push(by_wait[count - 1])
  }

  by_step
}

fn stretches_of(readings: [Reading], waits: [Int], usual: [Int]) -> List<Stretch> {
  // The reading at which each wait begins, and then the last.
  starts =
    List.filled_by(readings.size, i => i).filter(i => readings.get(i + 1)?.wait != :unmeasured)
  edges = edges_of_paces(waits, usual)
  List.filled_by(edges.size - 1, i => Stretch {
    steps: Steps { from: starts[edges[i]], to: starts[edges[i + 1]] },
    spacing: median(waits[edges[i]..edges[i + 1]]),
  })
}

// A leaking house's dial never stands still, so this goes by how little its moves ever differ.
fn least_difference(moves: [Int]) -> Int {
  claim is_least_difference(result, moves)

  sorted = moves.sorted()
  var least = 0
  for less in moves {
    more = first_above(sorted, less + rounding_error) else continue
    if least == 0 or more - less < least { least = more - less }
  }

  least
}

fn first_above(sorted: [Int], limit: Int) -> Int? {
  proved require every j in 0..sorted.size {
    every i in 0..j { sorted[i] <= sorted[j] }
  }

  claim if result is some(first) { sorted.has(first) and first > limit }
  claim every other in sorted { other <= limit or (result is some(first) and first <= other) }

  sorted.get(sorted.partition_point(it => it <= limit))
}

pub fn Meter.step_count(self) -> Int { @readings.size - 1 }

pub fn Meter.all_steps(self) -> Steps { Steps { from: 0, to: @step_count() } }

pub fn Meter.has(self, steps: Steps) -> Bool { 0 <= steps.from <= steps.to <= @step_count() }

pub fn Meter.volume(self, step: Int) -> Int { @readings[step + 1].total - @readings[step].total }

// What flowed in a step, allowing for a late line. It's for judging a flow, and never for totals.
pub fn Meter.evened_volume(self, step: Int) -> Int { @evened[step] }

pub fn Meter.seconds(self, step: Int) -> Int { @readings[step + 1].at - @readings[step].at }

pub fn Meter.span(self, step: Int) -> Span {
  claim result.start == @readings[step].at and result.end == @readings[step + 1].at

  Span { start: @readings[step].at, end: @readings[step + 1].at }
}

pub fn Meter.span_of(self, steps: Steps) -> Span {
  Span { start: @readings[steps.from].at, end: @readings[steps.to].at }
}

pub fn Meter.stretch_at(self, step: Int) -> Stretch {
  @stretches[@stretches.partition_point(it => it.steps.to <= step)]
}

// The parts of the stretches that lie in these steps.
pub fn Meter.stretches_in(self, steps: Steps) -> List<Stretch> {
  from = @stretches.partition_point(it => it.steps.to <= steps.from)
  to = @stretches.partition_point(it => it.steps.from < steps.to)
  @stretches[from..to].map(it => Stretch {
    ..it,
    steps: Steps { from: max(it.steps.from, steps.from), to: min(it.steps.to, steps.to) },
  })
}

pub fn Meter.stretches_like(self, spacing: Int) -> List<Stretch> {
  @stretches.filter(it => are_alike(it.spacing, spacing))
}

// An hour's worth of readings before some steps, and after them, as far as there are any.
pub fn Meter.hours_beside(self, steps: Steps) -> (Steps, Steps) {
  (
    Steps { from: steps.from - @count_in_an_hour(steps.from - 1, -1), to: steps.from },
    Steps { from: steps.to, to: steps.to + @count_in_an_hour(steps.to, 1) },
  )
}

fn Meter.count_in_an_hour(self, first: Int, direction: Int) -> Int {
  var step = first, left = hour
  while left > 0 and @all_steps().has(step) {
    Stretch { steps, spacing } = @stretch_at(step)
    count = min(
      left.ceil_div(spacing),
      if direction > 0 { steps.to - step } else { step + 1 - steps.from },
    )
    left -= count * spacing
    step += count * direction
  }

  (step - first).abs()
}

pub fn Meter.is_unmeasured(self, step: Int) -> Bool { @readings[step + 1].wait == :unmeasured }

pub fn Meter.has_unmeasured(self, steps: Steps) -> Bool {
  @readings[steps.from + 1..steps.to + 1].any(it => it.wait == :unmeasured)
}

// The time that no usage line covers, in all and at its longest.
pub data Unmeasured { seconds: Int, longest: Span }

pub fn Meter.unmeasured(self) -> Unmeasured? {
  claim (result is none) == every step in 0..@step_count() { not @is_unmeasured(step) }
  claim if result is some(found) {
    found.seconds == range_list(0, @step_count()).sum(step => @unmeasured_seconds(step))
      and (any step in 0..@step_count() { @is_unmeasured(step) and found.longest == @span(step) })
      and every step in 0..@step_count() {
        @unmeasured_seconds(step) <= found.longest.end - found.longest.start
      }
  }

  var seconds = 0, longest: Int? = none
  for step in 0..@step_count() {
    if not @is_unmeasured(step) { continue }
    seconds += @seconds(step)
    if longest is some(it) and @seconds(step) <= @seconds(it) { continue }
    longest = step
  }

  Unmeasured { seconds, longest: @span(try longest) }
}

spec fn Meter.unmeasured_seconds(self, step: Int) -> Int {
  require 0 <= step < @readings.size - 1

  (earlier, later) = (@readings[step], @readings[step + 1])
  if later.wait == :unmeasured { later.at - earlier.at } else { 0 }
}

// Whether so much time went unmeasured in this step that each side has to be judged by itself.
pub fn Meter.is_blackout(self, step: Int) -> Bool {
  @is_unmeasured(step) and @seconds(step) > longest_blink
}

// A step is a gap if a reading is missing from it. A fast logger may stutter for 90 seconds, and
// over 90 minutes is a gap however rarely the meter is read. Unmeasured time is a gap however
// short, and it's how a missing usage line shows.
pub fn Meter.is_gap(self, step: Int) -> Bool {
  spec wait = @readings[step + 1].at - @readings[step].at
  spec kind = @readings[step + 1].wait
  claim result
    == (kind == :unmeasured
      or kind == :repeated
      or wait > 90 * 60
      or (kind == :measured and wait > 90 and 2 * wait > 3 * @usual[step]))

  match @readings[step + 1].wait {
    :measured => @seconds(step) > (@usual[step] + @usual[step] / 2).clamp(90, 90 * minute)
    :covered => @seconds(step) > 90 * minute
    :unmeasured | :repeated => true
  }
}

// If the usual wait is over five minutes for a day or more in all, this is the one that covers most
// of that time.
pub fn Meter.slow_wait(self) -> Int? {
  var seconds = Map<Int, Int>()
  for step, usual in @usual {
    if usual > longest_fine_wait { seconds.get_or_insert(usual, 0) += @seconds(step) }
  }

  if seconds.values().sum() < day { return none }
  seconds.map((usual, covered) => (covered, usual)).max()?.1
}

pub fn Meter.volume_in_gaps(self) -> Int {
  List.filled_by(@step_count(), step => if @is_gap(step) { @volume(step) } else { 0 }).sum()
}

// Every reading that a steady logger drops leaves a gap, so its water can't pass for one fast use.
// Nor does such a logger make gaps while it keeps time, which would hide every leak. It's steady if
// most of the waits nearby are on its beat.
pub proof fn a_steady_logger_has_gaps_just_where_it_skips(meter: Meter, beat: Int, step: Int) {
  require 0 <= step < meter.step_count() and meter.readings[step + 1].wait == :measured

  spec near = waits_near(meter.readings, step)

  require 60 <= beat <= 3600 and 2 * near.count(it => it == beat) > near.size

  spec wait = meter.readings[step + 1].at - meter.readings[step].at
  claim if wait == beat { not meter.is_gap(step) }
  claim if wait >= 2 * beat { meter.is_gap(step) }

  a_majority_is_usual(near, waits_between(meter.readings), beat, meter.usual[step])
}

// Over 20 even waits are read at their own pace, whatever comes before and after them. So no
// readings that are added elsewhere can turn them into gaps, and hide a leak.
pub proof fn a_change_of_pace_makes_no_gap(meter: Meter, even: Steps, beat: Int, step: Int) {
  require meter.has(even) and even.count() > 20 and even.has(step) and beat <= 90 * 60
  require every i in even.from..even.to {
    meter.readings[i + 1].wait == :measured
      and meter.readings[i + 1].at - meter.readings[i].at == beat
  }

  claim not meter.is_gap(step)

  spec waits = waits_between(meter.readings)
  spec from = waits_before(meter.readings, even.from).size
  spec position = from + step - even.from
  prove every i in from..from + even.count() { waits.get(i) == beat } by {
    measured_waits_stay_together(meter.readings, even.from, even.from + i - from)
  }

  measured_waits_stay_together(meter.readings, even.from, even.to - 1)
  measured_waits_stay_together(meter.readings, even.from, step)
  prove are_even_around(waits, max(from, position - 20), position)
  even_waits_are_usual(waits, position, meter.usual[step])
}

proof fn measured_waits_stay_together(readings: [Reading], first: Int, step: Int) {
  require 0 <= first <= step < readings.size - 1
  require every i in first..step + 1 { readings[i + 1].wait != :unmeasured }

  spec position = waits_before(readings, first).size + step - first
  claim waits_before(readings, step + 1).size == position + 1
  claim waits_between(readings).get(position) == readings[step + 1].at - readings[step].at

  if first < step { measured_waits_stay_together(readings, first, step - 1) }
  range_list_join(0, step + 1, readings.size - 1)
}

// The steps that overlap a span, which may be none.
pub fn Meter.steps_in(self, span: Span) -> Steps {
  claim @has(result)
  claim every step in 0..@step_count() {
    result.has(step) == (@readings[step].at < span.end and span.start < @readings[step + 1].at)
  }

  from = (@readings.partition_point(it => it.at <= span.start) - 1).clamp(0, @step_count())
  to = @readings.partition_point(it => it.at < span.end).clamp(from, @step_count())
  Steps { from, to }
}

// Rounds an estimate, so that it has no more decimals than the readings have.
pub fn Meter.rounded(self, volume: Int) -> Int { (volume + @grain / 2) / @grain * @grain }
