// Gathers the water that the ledger has put down to leaks into the leaks that the page reports.
import ./accounts { Account }
import ./clock { Span, day, hour, minute }
import ./ledger { Ledger }
import ./meter { Pace, Steps }

// A leak has stopped once it's been watched for and not seen for `silence`. Its start is known if
// it was watched for in nearly all of the `lead` before it, which allows for a watering.
pub table Kind | account: Account | silence: Int | lead: Int {
  trickle      | :trickle         | 6 * hour     | 30 * minute
  refill       | :refill          | 2 * day      | 6 * hour
}

// `watched` counts the seconds of its span in which it could have been seen.
pub data Leak {
  kind: Kind,
  steps: Steps,
  span: Span,
  volume: Int,
  daily_volume: Int?,  // This is none if the leak was too brief to tell.
  bursts: Int,
  watched: Int,
  is_start_known: Bool,
  has_stopped: Bool,
}

// The leaks, in the order that they began.
pub fn find_leaks(ledger: Ledger) -> List<Leak> {
  claim every leak in result {
    begins_with_leak(ledger, leak.kind, leak.steps)
      and leak.span.start == ledger.meter.readings[leak.steps.from].at
  }

  var leaks = List<Leak>()
  for kind in Kind.all {
    for steps in stretches_of(ledger, kind) { leaks.push(describe(ledger, kind, steps)) }
  }

  leaks.sorted_by(it => it.span.start)
}

spec fn begins_with_leak(ledger: Ledger, kind: Kind, steps: Steps) -> Bool {
  0 <= steps.from < steps.to <= ledger.entries.size
    and ledger.entries[steps.from].share(kind.account) > 0
}

fn stretches_of(ledger: Ledger, kind: Kind) -> List<Steps> {
  claim every steps in result { begins_with_leak(ledger, kind, steps) }

  var stretches = List<Steps>()
  for step, entry in ledger.entries {
    if entry.share(kind.account) == 0 { continue }
    if stretches.last() is some(last)
        and not stops_in(ledger, kind, Steps { from: last.to, to: step }) {
      stretches[stretches.size - 1].to = step + 1
    } else {
      stretches.push(Steps.one(step))
    }
  }

  stretches
}

// Whether a leak has stopped, given the steps after it in which it wasn't seen. A gap counts as
// watched if the meter moved too little in it for the trickle on either side.
fn stops_in(ledger: Ledger, kind: Kind, unseen: Steps) -> Bool {
  meter = ledger.meter
  if meter.span_of(unseen).seconds() < kind.silence { return false }
  paces = trickles_beside(ledger, unseen)
  var silence = 0
  for step in unseen.from..unseen.to {
    is_watched = if kind == :trickle and meter.is_gap(step) {
      not paces.any(pace => meter.keeps_up(Steps.one(step), pace))
    } else {
      ledger.entries[step].permits(kind.account)
    }

    if is_watched { silence += meter.seconds(step) }
    if silence >= kind.silence { return true }
  }

  false
}

// The pace of any trickle in the hour's worth of readings before these steps, and in that after.
fn trickles_beside(ledger: Ledger, steps: Steps) -> List<Pace> {
  reach = hour.ceil_div(ledger.meter.spacing)
  before = Steps { from: max(0, steps.from - reach), to: steps.from }
  after = Steps { from: steps.to, to: min(steps.to + reach, ledger.entries.size) }
  [before, after].map(side => trickle_in(ledger, side)).filter(it => it.volume > 0)
}

fn trickle_in(ledger: Ledger, steps: Steps) -> Pace {
  Pace {
    volume: ledger.totals(steps)[Int(Account.trickle)],
    seconds: watched_seconds(ledger, :trickle, steps),
  }
}

fn describe(ledger: Ledger, kind: Kind, steps: Steps) -> Leak {
  meter = ledger.meter
  span = meter.span_of(steps)
  (bursts, watched) =
    (count_bursts(ledger, kind.account, steps), watched_seconds(ledger, kind, steps))

  // Rare refills need a longer watch, before it's clear that none was missed.
  lead = if kind == :refill { max(kind.lead, 2 * watched / bursts) } else { kind.lead }
  before = meter.steps_in(Span { start: span.start - lead, end: span.start })
  after = Steps { from: steps.to, to: meter.step_count() }
  volume = ledger.totals(steps)[Int(kind.account)]

  // The time from the first refill to the last is the time that it took to lose all but one.
  daily_volume = if kind == :refill {
    per_day(volume - volume / bursts, watched)
  } else {
    daily_trickle(ledger, span)
  }

  Leak {
    kind,
    steps,
    span,
    volume,
    daily_volume,
    bursts,
    watched,
    is_start_known: watched_seconds(ledger, kind, before) >= lead * 5 / 6
      and not runs_on_from_a_stay(ledger, steps.from),
    has_stopped: stops_in(ledger, kind, after),
  }
}

// A runaway isn't looked for while guests are in, so its water may have been running already.
fn runs_on_from_a_stay(ledger: Ledger, step: Int) -> Bool {
  if step == 0 or not ledger.entries[step].is_runaway { return false }
  not ledger.entries[step - 1].is_vacant and ledger.entries[step - 1].volume > 0
}

fn watched_seconds(ledger: Ledger, kind: Kind, steps: Steps) -> Int {
  var seconds = 0
  for step in steps.from..steps.to {
    if ledger.entries[step].permits(kind.account) { seconds += ledger.meter.seconds(step) }
  }

  seconds
}

fn count_bursts(ledger: Ledger, account: Account, steps: Steps) -> Int {
  var count = 0, was_flowing = false
  for step in steps.from..steps.to {
    is_flowing = ledger.entries[step].share(account) > 0
    if is_flowing and not was_flowing { count += 1 }
    was_flowing = is_flowing
  }

  count
}

// The leaks that lost any water in these steps.
pub fn seen_in(leaks: [Leak], ledger: Ledger, steps: Steps) -> List<Leak> {
  leaks.filter(leak => {
    (from, to) = (max(steps.from, leak.steps.from), min(steps.to, leak.steps.to))
    from < to and ledger.entries[from..to].any(it => it.share(leak.kind.account) > 0)
  })
}

// A crack may widen, so a trickle is judged by its last two days.
fn daily_trickle(ledger: Ledger, span: Span) -> Int? {
  lately = ledger.meter.steps_in(Span { start: max(span.start, span.end - 2 * day), end: span.end })
  Pace { volume, seconds } = trickle_in(ledger, lately)
  per_day(volume, seconds)
}

fn per_day(volume: Int, seconds: Int) -> Int? {
  if seconds < 6 * hour { none } else { volume * day / seconds }
}

// The water in an empty house that's neither the garden's, nor a leak's, nor in a gap.
pub data Stray { volume: Int, first: Span }

pub fn find_stray(ledger: Ledger) -> Stray? {
  var volume = 0, first: Span? = none
  for step, entry in ledger.entries {
    if not entry.is_vacant or entry.is_gap { continue }
    stray = entry.volume - entry.share(:garden) - entry.share(:trickle) - entry.share(:refill)
    if stray > 0 and first is none { first = ledger.meter.span(step) }
    volume += stray
  }

  Stray { volume, first: try first }
}
