// Finds steady trickles: water that goes on flowing, hour after hour, underneath everything else.
import ../rules/clock { hour, since_midnight }
import ../rules/ledger { Ledger }
import ./flow { rate_of, volume_at }

const slowest_rate = rate_of(1000, hour)
const fewest_hours = 6
const fewest_telling_hours = 4

// An hour's steps, and the rate in its quiet ones. Busy guests can keep a coarse meter turning, so
// an hour only `is_telling` if they're away or asleep, or if the water is seen never to stop.
data Hour { steps: List<Int>, rate: F64, is_telling: Bool }

pub fn assign_trickles(edit ledger: Ledger) {
  hours = hours_of(ledger)
  var from = 0
  while from < hours.size {
    var to = from
    while to < hours.size and is_flowing(hours, to, ledger.meter.tick) { to += 1 }
    telling = hours[from..to].count(it => it.is_telling)
    if to - from >= fewest_hours and telling >= fewest_telling_hours {
      assign_run(edit ledger, hours, from, to)
    }

    from = to + 1
  }
}

// A trickle of about one tick an hour misses an hour now and then.
fn is_flowing(hours: [Hour], i: Int, tick: Int) -> Bool {
  if hours[i].rate >= slowest_rate { return true }
  if i == 0 or i + 1 == hours.size { return false }
  min(hours[i - 1].rate, hours[i + 1].rate) >= slowest_rate and rate_of(tick, hour) > slowest_rate
}

// Gaps and watering are left out, so a trickle carries on across them.
fn hours_of(ledger: Ledger) -> List<Hour> {
  var steps = List<Int>()
  for step, entry in ledger.entries {
    if entry.permits(:trickle) { steps.push(step) }
  }

  var hours = List<Hour>()
  for chunk in steps.chunks(hour.ceil_div(ledger.meter.spacing)) {
    hours.push(measure(ledger, chunk))
  }

  hours
}

fn measure(ledger: Ledger, steps: [Int]) -> Hour {
  meter = ledger.meter
  lowest = steps.map(step => flow.rate_left(ledger, step)).min() else 0.0
  quiet = steps.filter(step => is_only_trickle(ledger, step, lowest))
  rate = rate_of(quiet.sum(step => meter.volume(step)), quiet.sum(step => meter.seconds(step)))

  is_night = since_midnight(meter.span(steps[0]).start) / hour is 1..=4
  never_stops = steps.size >= 12 and lowest > 0.0
  Hour { steps, rate, is_telling: ledger.entries[steps[0]].is_vacant or is_night or never_stops }
}

// A meter moves in ticks, so an even flow gives steps that differ by one.
fn is_only_trickle(ledger: Ledger, step: Int, rate: F64) -> Bool {
  ledger.unexplained(step) <= volume_at(rate * 1.15, ledger.meter.seconds(step)) + ledger.meter.tick
}

// A trickle begins and ends partway through an hour, so its rate is taken from the inner hours, and
// its ends are found by following it outward from them.
fn assign_run(edit ledger: Ledger, hours: [Hour], from: Int, to: Int) {
  inner = hours[from + 1..to - 1]
  window = if inner[0].steps.size >= 12 { 4 } else { min(24, inner.size) }
  rates = without_peaks(inner.map(it => it.rate), window)
  for i, inner_hour in inner {
    for step in inner_hour.steps { assign_step(edit ledger, step, rates[i]) }
  }

  before = hours[max(0, from - 1)..from + 1].flat_map(it => it.steps)
  after = hours[to - 1..min(hours.size, to + 1)].flat_map(it => it.steps)
  follow(edit ledger, before.reversed(), rates[0])
  follow(edit ledger, after, rates[rates.size - 1])
}

// Levels every rise that doesn't last for a whole window.
fn without_peaks(rates: [F64], window: Int) -> List<F64> {
  var floors = List.filled(rates.size, 0.0)
  for start in 0..=rates.size - window {
    lowest = rates[start..start + window].min() else 0.0
    for i in start..start + window { floors[i] = max(floors[i], lowest) }
  }

  floors
}

// Goes on until the meter has stood still for longer than the trickle would let it.
fn follow(edit ledger: Ledger, steps: [Int], rate: F64) {
  var still_seconds = 0
  for step in steps {
    if ledger.entries[step].share(:trickle) > 0 { return }
    still_seconds = if ledger.meter.volume(step) > 0 {
      0
    } else {
      still_seconds + ledger.meter.seconds(step)
    }

    if volume_at(rate, still_seconds) > 2 * ledger.meter.tick { return }
    assign_step(edit ledger, step, rate)
  }
}

fn assign_step(edit ledger: Ledger, step: Int, rate: F64) {
  volume = if is_only_trickle(ledger, step, rate) {
    ledger.unexplained(step)
  } else {
    ledger.meter.rounded(volume_at(rate, ledger.meter.seconds(step)))
  }

  ledger.assign(step, :trickle, volume)
}
