// Ways to look at the water that the ledger has yet to explain. A rate is in liters a minute.
import ../rules/accounts { Account }
import ../rules/ledger { Ledger }
import ../rules/meter { Meter, Steps }

pub fn rate_of(volume: Int, seconds: Int) -> F64 { F64(volume) * 0.06 / F64(seconds) }

// The milliliters that pass at this rate.
pub fn volume_at(rate: F64, seconds: Int) -> Int {
  (rate * F64(seconds) / 0.06).round().to_int_clamped(0, 1 << 50)
}

// The rate of all the water in these steps, whether it's explained or not.
pub fn rate_over(meter: Meter, steps: [Int]) -> F64 {
  rate_of(steps.sum(step => meter.evened_volume(step)), steps.sum(step => meter.seconds(step)))
}

pub fn rate_left(ledger: Ledger, step: Int) -> F64 {
  rate_of(ledger.unexplained(step), ledger.meter.seconds(step))
}

pub fn rates_left(ledger: Ledger, steps: Steps) -> List<F64> {
  List.filled_by(steps.count(), i => rate_left(ledger, steps.from + i))
}

pub fn volumes_left(ledger: Ledger, steps: Steps) -> List<Int> {
  List.filled_by(steps.count(), i => ledger.unexplained(steps.from + i))
}

pub fn median(take rates: List<F64>) -> F64 {
  require not rates.is_empty()

  rates.sort_with((a, b) => a < b)
  rates[rates.size / 2]
}

// The unbroken runs of steps that pass a test.
pub fn runs_where(steps: Steps, passes: fn(Int) -> Bool) -> List<Steps> {
  var runs = List<Steps>(), from = steps.from
  for step in steps.from..=steps.to {
    if step < steps.to and passes(step) { continue }
    if from < step { runs.push(Steps { from, to: step }) }
    from = step + 1
  }

  runs
}

// Water that flows without a pause, and so shows as one spike on the chart. It may be one use, or
// several that overlap. `spacing` is that of the stretch that it's in.
pub data Spike { steps: Steps, start: Int, seconds: Int, volume: Int, spacing: Int }

pub fn Spike.new(ledger: Ledger, steps: Steps) -> Spike {
  span = ledger.meter.span_of(steps)
  Spike {
    steps,
    start: span.start,
    seconds: span.seconds(),
    volume: volumes_left(ledger, steps).sum(),
    spacing: ledger.meter.stretch_at(steps.from).spacing,
  }
}

// A spike ends at a change of pace, or an hour's uses would swallow the flush that came next.
pub fn spikes_in(ledger: Ledger, steps: Steps) -> List<Spike> {
  ledger.meter.stretches_in(steps)
    .flat_map(stretch => runs_where(stretch.steps, step => ledger.unexplained(step) > 0))
    .map(run => Spike(ledger, run))
}

pub fn all_spikes(ledger: Ledger) -> List<Spike> { spikes_in(ledger, ledger.meter.all_steps()) }

// The spikes that are read at about this spacing, since only those can be compared.
pub fn spikes_read_at(ledger: Ledger, spacing: Int) -> List<Spike> {
  ledger.meter.stretches_like(spacing).flat_map(stretch => spikes_in(ledger, stretch.steps))
}

// Peels a level use from underneath whatever overlaps it. The steps on either side are where it
// was turned on and off, unless they're read at another pace.
pub fn peel_bottom(edit ledger: Ledger, steps: Steps, account: Account, rate: F64) {
  from = max(ledger.meter.stretch_at(steps.from).steps.from, steps.from - 1)
  to = min(steps.to + 1, ledger.meter.stretch_at(steps.to - 1).steps.to)
  for step in from..to {
    level = ledger.meter.rounded(volume_at(rate, ledger.meter.seconds(step)))
    left = ledger.unexplained(step)
    is_alone = left <= level + level / 25 + ledger.meter.tick
    ledger.assign(step, account, if is_alone { left } else { level })
  }
}

// Peels a short use of known volume off the top of whatever it overlaps, highest water first.
pub fn peel_top(edit ledger: Ledger, steps: Steps, account: Account, volume: Int) {
  volumes = volumes_left(ledger, steps)
  var level = 0, highest = 0
  for i, next in volumes.sorted().reversed() {
    highest += next
    level = max(level, (highest - volume) / (i + 1))
  }

  // The running total is rounded, so that the steps' errors don't add up.
  var due = 0, taken = 0
  for i, left in volumes {
    due += max(0, left - level)
    taken += ledger.assign(steps.from + i, account, ledger.meter.rounded(due) - taken)
  }
}

pub fn assign_all(edit ledger: Ledger, steps: Steps, account: Account) {
  for step in steps.from..steps.to { ledger.assign(step, account, ledger.unexplained(step)) }
}
