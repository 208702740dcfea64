// Works out the figures on each leak's card.
import ./clock { Span, day, hour, minute }
import ./layers { runaway_rate }
import ./leak_claims { begins_with_leak, is_in_ledger, lost_in }
import ./leaks { Kind, Leak, Nonstop }
import ./ledger { Ledger }
import ./meter { Steps }
import ./rates { Rate }
import ./stopping { stops_in }
import ./watch { Watch }

// A leak's start is known if it was watched for, and not seen, for at least this long before it.
const trickle_lookback = 30 * minute
const refill_lookback = 6 * hour

pub fn describe(ledger: Ledger, watch: Watch, parts: [Steps]) -> Leak {
  spec kind = watch.symptom.kind
  proved require parts.size > 0 and every part in parts { begins_with_leak(ledger, kind, part) }
  claim result.kind == kind and result.parts == parts and is_in_ledger(result, ledger)

  var leak = match watch.symptom {
    :steady_flow => describe_flow(ledger, watch, parts)
    :fills => describe_refills(ledger, watch, parts)
  }

  leak.has_stopped = stops_in(ledger, watch, parts[parts.size - 1], ledger.meter.step_count())
  leak
}

fn describe_flow(ledger: Ledger, watch: Watch, parts: [Steps]) -> Leak {
  steps = extent_of(parts)

  // Rare ticks of the dial need a longer watch to show that none was missed.
  lookback = max(trickle_lookback, 2 * seconds_per_tick(ledger, watch, steps))

  // A crack may widen, so it's judged by the last two measured days in which no runaway hid it.
  lately = watch.last_of(ledger, steps, 2 * day)
  Leak {
    ..outline(ledger, :trickle, parts),
    nonstop: nonstop_in(ledger, parts),
    daily_volume: per_day(watch.rate_in(ledger, lately)),
    watched: watch.seconds_in(ledger, steps),
    is_start_known: was_seen_to_begin(ledger, watch, steps.from, lookback),
  }
}

fn describe_refills(ledger: Ledger, watch: Watch, parts: [Steps]) -> Leak {
  (leak, steps) = (outline(ledger, :refill, parts), extent_of(parts))
  (refill_count, watched) = (ledger.count_refills(steps), watch.seconds_in(ledger, steps))

  // Rare refills need a longer watch to show that none was missed.
  lookback = max(refill_lookback, 2 * (watched / refill_count))

  // The time from the first refill to the last is the time that it took to lose all but one.
  rate = Rate { volume: leak.volume - leak.volume / refill_count, seconds: watched }
  Leak {
    ..leak,
    daily_volume: per_day(rate),
    refill_count,
    watched,
    is_start_known: was_seen_to_begin(ledger, watch, steps.from, lookback),
  }
}

// The empty house's water may be anything, so it has no rate and is never said to have stopped.
pub fn describe_empty_house(ledger: Ledger, steps: Steps) -> Leak {
  Leak {
    ..outline(ledger, :empty_house, [steps]),
    is_start_known: steps.from > 0 and ledger.entries[steps.from - 1].is_vacant,
  }
}

// The figures that every kind of leak has.
fn outline(ledger: Ledger, kind: Kind, parts: [Steps]) -> Leak {
  claim result.kind == kind and result.parts == parts and result.nonstop is none
  claim result.span.start == ledger.meter.readings[parts[0].from].at
  claim result.volume == parts.sum(part => lost_in(ledger, kind, part))

  volume = parts.sum(part => ledger.totals(part)[Int(kind.account)])
  Leak { kind, parts, span: ledger.meter.span_of(extent_of(parts)), volume }
}

fn extent_of(parts: [Steps]) -> Steps {
  Steps { from: parts[0].from, to: parts[parts.size - 1].to }
}

fn per_day(rate: Rate) -> Int? {
  if rate.seconds < 6 * hour { none } else { rate.volume_in(day) }
}

fn nonstop_in(ledger: Ledger, parts: [Steps]) -> Nonstop? {
  if not parts.any(part => ledger.entries[part.from..part.to].any(it => it.is_runaway)) {
    return none
  }

  Nonstop {
    rate: runaway_rate(ledger, parts),
    is_still_running: ledger.runaways.last() is some(last)
      and last.ending == :last_reading
      and parts.any(part => part.has(last.steps.to - 1)),
  }
}

// How long a trickle took to move the dial, on its first day.
fn seconds_per_tick(ledger: Ledger, watch: Watch, steps: Steps) -> Int {
  Span { start, end } = ledger.meter.span_of(steps)
  first_day = ledger.meter.steps_in(Span { start, end: min(end, start + day) })
  Rate { volume, seconds } = watch.rate_in(ledger, first_day)
  ledger.meter.tick * seconds / volume
}

// Nearly all of the `lookback` will do, which allows for a watering.
fn was_seen_to_begin(ledger: Ledger, watch: Watch, first: Int, lookback: Int) -> Bool {
  began = ledger.meter.span(first).start
  before = ledger.meter.steps_in(Span { start: began - lookback, end: began })
  watch.seconds_in(ledger, before) >= lookback * 5 / 6
    and not runs_on_from_a_stay(ledger, watch.symptom.kind, first)
}

// A runaway isn't looked for while guests are in, and on top of a trickle it passes for one of
// their uses at first. So its water may have been running already.
fn runs_on_from_a_stay(ledger: Ledger, kind: Kind, step: Int) -> Bool {
  before = ledger.entries.get(step - 1) else return false
  beneath = before.share(kind.account)
  (ledger.entries[step].is_runaway or beneath > 0)
    and not before.is_vacant
    and before.volume > beneath
}
