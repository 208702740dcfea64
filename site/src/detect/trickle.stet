// Finds steady trickles: water that goes on flowing, hour after hour, underneath everything else.
import ../rules/clock { day, hour, since_midnight }
import ../rules/ledger { Ledger }
import ../rules/meter { Meter, Steps }
import ../rules/rates { Rate }
import ./flow { rate_of, rate_over, volume_at }

const slowest_rate = rate_of(1000, hour)
const fewest_hours = 6
const fewest_telling_hours = 4

// A steady flow may run this much faster in one step than in another.
const unevenness = 1.15

// A wait of this long may hide the quiet part of a night.
const long_gap = 3 * hour

// An hour's steps, and the rate in its quiet ones. Busy guests can keep a coarse meter turning, so
// an hour only `is_telling` if they're away or asleep, or if the water is seen never to stop.
data Hour {
  steps: List<Int>,
  spacing: Int,
  is_brief: Bool,
  rate: F64,
  is_seen: Bool,
  has_moved: Bool,
  is_telling: Bool,
}

fn Hour.last_step(self) -> Int { @steps[@steps.size - 1] }

// A trickle's hours, from `from` up to `to`. It begins and ends partway through an hour, so it has
// `rates` for just the inner ones.
data Run { from: Int, to: Int, rates: List<F64> }

// The rate in the inner hour that's nearest to this one.
fn Run.rate_in(self, i: Int) -> F64 { @rates[(i - @from - 1).clamp(0, @rates.size - 1)] }

// A gap can only be judged against a trickle's rate. So this looks for trickles across every gap,
// and if some gaps belie them, it starts again on each part between those. It never looks across a
// blackout.
pub fn assign_trickles(edit ledger: Ledger) {
  var parts = flow.runs_where(ledger.meter.all_steps(), step => not ledger.meter.is_blackout(step))
  while parts.pop() is some(part) {
    hours = hours_of(ledger, part)
    runs = runs_in(ledger.meter, part, hours)
    stops = Set.of(runs.flat_map(run => dry_gaps(ledger.meter, hours, run)))
    if stops.is_empty() {
      for run in runs { assign_run(edit ledger, hours, run) }
    } else {
      parts.append(flow.runs_where(part, step => not stops.has(step)))
    }
  }
}

fn runs_in(meter: Meter, part: Steps, hours: [Hour]) -> List<Run> {
  var runs = List<Run>()
  for possible in flow.runs_where(
    Steps { from: 0, to: hours.size },
    i => may_flow(hours, i, meter.tick),
  ) {
    var run = run_in(meter, part, hours, possible) else continue

    // Across a change of pace, a side that's a trickle by itself is no slower for the other.
    var from = possible.from
    for side in hours[possible.from..possible.to].chunks_by(it => it.spacing) {
      if run_in(meter, part, hours, Steps { from, to: from + side.size }) is some(own) {
        for i in max(own.from, run.from + 1)..min(own.to, run.to - 1) {
          run.rates[i - run.from - 1] = max(run.rate_in(i), own.rate_in(i))
        }
      }

      from += side.size
    }

    runs.push(run)
  }

  runs
}

fn run_in(meter: Meter, part: Steps, hours: [Hour], possible: Steps) -> Run? {
  seen = flow.runs_where(possible, i => hours[i].is_seen)
  if not make_a_trickle(hours, seen) and not seen.any(it => fill_two_days(meter, part, hours, it)) {
    return none
  }

  (from, to) = (seen[0].from, seen[seen.size - 1].to)
  inner = hours[from + 1..to - 1]
  window = if inner.all(it => hour.ceil_div(it.spacing) >= 12) { 4 } else { min(24, inner.size) }
  Run { from, to, rates: without_peaks(inner.map(it => it.rate), window) }
}

// Only the hours in which it was `seen` are signs of a trickle. One that misses hours moves the
// dial no more often than guests who flush at night, so it takes twice as many that are telling.
fn make_a_trickle(hours: [Hour], seen: [Steps]) -> Bool {
  seen.any(it => it.count() >= fewest_hours and count_telling(hours, it) >= fewest_telling_hours)
    or seen.sum(it => count_telling(hours, it)) >= 2 * fewest_telling_hours
}

// Watering may cover the nights, and leave no hour that's telling. So it's also a trickle if it's
// seen right around the clock, and makes up two days with the watering in and beside those hours.
fn fill_two_days(meter: Meter, part: Steps, hours: [Hour], seen: Steps) -> Bool {
  inner = Steps { from: hours[seen.from].steps[0], to: hours[seen.to - 1].last_step() + 1 }
  if seen.count() < fewest_hours or meter.span_of(inner).seconds() <= day { return false }

  // It may have run in all but one step of the next hour out, or through a few minutes left over.
  var outer = part
  if hours.get(seen.from - 1) is some(it) and not it.is_brief { outer.from = it.steps[0] + 1 }
  if hours.get(seen.to) is some(it) and not it.is_brief { outer.to = it.last_step() }
  flow
    .runs_where(outer, step => meter.seconds(step) < long_gap)
    .any(steps => seconds_read(meter, steps) >= 2 * day)
}

fn seconds_read(meter: Meter, steps: Steps) -> Int {
  var seconds = 0
  for step in steps.from..steps.to {
    if not meter.is_gap(step) { seconds += meter.seconds(step) }
  }

  seconds
}

fn count_telling(hours: [Hour], some_hours: Steps) -> Int {
  hours[some_hours.from..some_hours.to].count(it => it.is_telling)
}

// The gaps that a trickle can't have run through, as far out as its ends may be followed.
fn dry_gaps(meter: Meter, hours: [Hour], run: Run) -> List<Int> {
  first = max(0, run.from - 1)
  var gaps = List<Int>(), last_step = hours[first].steps[0], last_rate = run.rate_in(first)
  for i in first..min(hours.size, run.to + 1) {
    rate = run.rate_in(i)
    for step in hours[i].steps {
      for skipped in last_step + 1..step {
        slower = Rate { volume: volume_at(min(last_rate, rate), day), seconds: day }
        if meter.is_gap(skipped) and not slower.may_cross(meter, skipped) { gaps.push(skipped) }
      }

      (last_step, last_rate) = (step, rate)
    }
  }

  gaps
}

// On a coarse dial, a trickle's one tick may be hidden in a use, or miss an hour now and then.
fn may_flow(hours: [Hour], i: Int, tick: Int) -> Bool {
  if rate_of(tick, hour) <= slowest_rate { return hours[i].rate >= slowest_rate }
  hours[i].has_moved
    or (0 < i < hours.size - 1 and hours[i - 1].has_moved and hours[i + 1].has_moved)
}

fn hours_of(ledger: Ledger, searched: Steps) -> List<Hour> {
  var hours = List<Hour>()
  for stretch in ledger.meter.stretches_in(searched) {
    for steps in steps_to_search(ledger, stretch.steps).chunks(hour.ceil_div(stretch.spacing)) {
      add_hour(edit hours, ledger, measure(ledger, steps))
    }
  }

  hours
}

// A change of pace may leave a few minutes over. They pass for one hour at most, and are too few to
// show that a trickle has slowed or stopped.
fn add_hour(edit hours: List<Hour>, ledger: Ledger, take next: Hour) {
  if hours.last()?.is_brief == true and hours.pop() is some(scrap) {
    if next.is_brief {
      next = measure(ledger, scrap.steps + next.steps)
    } else if scrap.is_seen or hours.is_empty() {
      hours.push(Hour { ..scrap, rate: max(scrap.rate, hours.last()?.rate else 0.0) })
    } else {
      hours[hours.size - 1].steps.extend(scrap.steps)
    }
  }

  hours.push(next)
}

// Gaps and watering are left out, so an hour may reach across them.
fn steps_to_search(ledger: Ledger, among: Steps) -> List<Int> {
  var steps = List<Int>()
  for step in among.from..among.to {
    if ledger.entries[step].permits(:trickle) { steps.push(step) }
  }

  steps
}

fn measure(ledger: Ledger, steps: [Int]) -> Hour {
  meter = ledger.meter
  lowest = steps.map(step => rate_over(meter, [step])).min() else 0.0
  quiet = steps.filter(step => is_only_trickle(ledger, step, lowest))
  rate = rate_over(meter, quiet)

  // A use's first or last step may be as small as a trickle's. So a trickle has to show away from
  // them too, if there are enough other steps to go by.
  clear = quiet.filter(step => not is_beside_use(ledger, step, lowest))
  is_seen = rate >= slowest_rate and (clear.size < 12 or rate_over(meter, clear) >= slowest_rate)

  is_night = since_midnight(meter.span(steps[0]).start) / hour is 1..=4
  never_stops = steps.size >= 12 and lowest > 0.0
  Hour {
    steps,
    spacing: meter.stretch_at(steps[0]).spacing,
    is_brief: steps.sum(step => meter.seconds(step)) < hour / 2,
    rate,
    is_seen,
    has_moved: steps.any(step => meter.volume(step) > 0),
    is_telling: ledger.entries[steps[0]].is_vacant or is_night or never_stops,
  }
}

fn is_beside_use(ledger: Ledger, step: Int, rate: F64) -> Bool {
  [step - 1, step + 1].any(
    it => 0 <= it < ledger.entries.size and not is_only_trickle(ledger, it, rate)
  )
}

// A meter moves in ticks, so an even flow gives steps that differ by one.
fn is_only_trickle(ledger: Ledger, step: Int, rate: F64) -> Bool {
  meter = ledger.meter
  ledger.entries[step].is_gap
    or meter.evened_volume(step) <= volume_at(rate * unevenness, meter.seconds(step)) + meter.tick
}

// A trickle's ends are found by following it outward from its inner hours.
fn assign_run(edit ledger: Ledger, hours: [Hour], run: Run) {
  for i in run.from + 1..run.to - 1 {
    for step in hours[i].steps { assign_step(edit ledger, step, run.rate_in(i)) }
  }

  before = hours[max(0, run.from - 1)..run.from + 1].flat_map(it => it.steps)
  after = hours[run.to - 1..min(hours.size, run.to + 1)].flat_map(it => it.steps)
  follow(edit ledger, before.reversed(), run.rate_in(run.from))
  follow(edit ledger, after, run.rate_in(run.to - 1))
}

// Levels every rise that doesn't last for a whole window.
fn without_peaks(rates: [F64], window: Int) -> List<F64> {
  var floors = List.filled(rates.size, 0.0)
  for start in 0..=rates.size - window {
    lowest = rates[start..start + window].min() else 0.0
    for i in start..start + window { floors[i] = max(floors[i], lowest) }
  }

  floors
}

// Goes on until the meter has stood still for longer than the trickle would let it.
fn follow(edit ledger: Ledger, steps: [Int], rate: F64) {
  var still_seconds = 0
  for step in steps {
    if ledger.entries[step].share(:trickle) > 0 { return }
    still_seconds = if ledger.meter.evened_volume(step) > 0 {
      0
    } else {
      still_seconds + ledger.meter.seconds(step)
    }

    if volume_at(rate, still_seconds) > 2 * ledger.meter.tick { return }
    assign_step(edit ledger, step, rate)
  }
}

// The rate includes whatever has been put down to a trickle in this step already.
fn assign_step(edit ledger: Ledger, step: Int, rate: F64) {
  volume = if is_only_trickle(ledger, step, rate) {
    ledger.meter.volume(step)
  } else {
    ledger.meter.rounded(volume_at(rate, ledger.meter.seconds(step)))
  }

  ledger.assign(step, :trickle, volume - ledger.entries[step].share(:trickle))
}

// Gives a step this rate, unless it has about as much already.
pub fn raise_to(edit ledger: Ledger, step: Int, rate: F64) {
  found = rate_of(ledger.entries[step].share(:trickle), ledger.meter.seconds(step))
  if found * unevenness < rate { assign_step(edit ledger, step, rate) }
}
