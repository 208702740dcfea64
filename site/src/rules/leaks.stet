// Gathers the water that the ledger has put down to leaks into the leaks that the page reports.
import ./accounts { Account }
import ./clock { Span, day, hour, minute }
import ./ledger { Entry, Ledger }
import ./meter { Pace, Steps }
import ./runaway_limits {
  counted_seconds, counts, facts_of, is_plain_runaway, is_running, must_be_runaway,
}

// A leak has stopped once it's been watched for and not seen for `silence`. Its start is known if
// it was watched for in nearly all of the `lead` before it, which allows for a watering.
pub table Kind | account: Account | silence: Int | lead: Int {
  trickle      | :trickle         | 6 * hour     | 30 * minute
  refill       | :refill          | 2 * day      | 6 * hour
}

// `watched` counts the seconds of its span in which it could have been seen.
pub data Leak {
  kind: Kind,
  steps: Steps,
  span: Span,
  volume: Int,
  daily_volume: Int?,  // This is none if the leak was too brief to tell.
  bursts: Int,
  watched: Int,
  is_start_known: Bool,
  has_stopped: Bool,
}

// The leaks, in the order that they began.
pub fn find_leaks(ledger: Ledger) -> List<Leak> {
  claim every leak in result { is_in_ledger(leak, ledger) }
  claim every kind: Kind { lists_all(result, ledger, kind) }

  // So the host is told "No leak found" just if no water at all was put down to one.
  claim result.is_empty() == every entry in ledger.entries {
    every account: Account { account.group != :leak or entry.share(account) == 0 }
  }

  claim every i in 1..result.size { result[i - 1].span.start <= result[i].span.start }

  var leaks = List<Leak>()
  for done, kind in Kind.all {
    invariant every leak in leaks { Int(leak.kind) < done }
    invariant every earlier: Kind { Int(earlier) >= done or lists_all(leaks, ledger, earlier) }

    leaks.append(leaks_of(ledger, kind))
  }

  leaks.sorted_by(it => it.span.start)
}

// A host with a burst pipe is never told that no leak was found. The analysis settles every
// runaway, whatever she has labeled.
pub proof fn a_burst_in_the_empty_house_is_reported(ledger: Ledger, burst: Steps) {
  spec readings = ledger.meter.readings

  require ledger.has_settled_runaways() and ledger.meter.has(burst)
  require readings[burst.to].at - readings[burst.from].at >= 2 * hour
  require every step in burst.from..burst.to { is_gushing(ledger, step) }

  claim if find_leaks(ledger) returns leaks { not leaks.is_empty() }

  season = facts_of(ledger.meter, ledger.entries)
  prove every step in burst.from..burst.to { counts(season[step]) and is_running(season[step]) }
  prove every to in burst.from..burst.to + 1 {
    counted_seconds(season[burst.from..to]) == readings[to].at - readings[burst.from].at
  }

  prove is_plain_runaway(season, burst)
  prove must_be_runaway(season, burst.from)
  first = ledger.entries[burst.from]
  prove first.is_runaway and first.volume > 0
  prove first.share(:trickle) + first.share(:refill) > 0
}

spec fn is_gushing(ledger: Ledger, step: Int) -> Bool {
  span = ledger.meter.span(step)
  ledger.house.is_empty_throughout(span)
    and not (any watering in ledger.house.waterings { watering.is_due(span) })
    and not ledger.meter.is_gap(step)
    and minute * ledger.meter.volume(step) >= 1000 * (span.end - span.start)
}

fn leaks_of(ledger: Ledger, kind: Kind) -> List<Leak> {
  claim every leak in result { leak.kind == kind and is_in_ledger(leak, ledger) }
  claim lists_all(result, ledger, kind)

  stretches_of(ledger, kind).map(steps => describe(ledger, kind, steps))
}

// A leak begins at water that was put down to its kind, and has all such water in its steps.
spec fn is_in_ledger(leak: Leak, ledger: Ledger) -> Bool {
  begins_with_leak(ledger, leak.kind, leak.steps)
    and leak.span.start == ledger.meter.readings[leak.steps.from].at
    and leak.volume == lost_in(ledger, leak.kind, leak.steps)
}

spec fn begins_with_leak(ledger: Ledger, kind: Kind, steps: Steps) -> Bool {
  0 <= steps.from < steps.to <= ledger.entries.size
    and ledger.entries[steps.from].share(kind.account) > 0
}

spec fn lost_in(ledger: Ledger, kind: Kind, steps: Steps) -> Int {
  if not (0 <= steps.from <= steps.to <= ledger.entries.size) { return 0 }
  lost(ledger.entries[steps.from..steps.to], kind)
}

spec fn lost(entries: [Entry], kind: Kind) -> Int {
  entries.sum(it => it.shares[Int(kind.account)])
}

// The leaks of this kind add up to its account, and take in every step that has any of its water.
spec fn lists_all(leaks: [Leak], ledger: Ledger, kind: Kind) -> Bool {
  leaks.sum(it => if it.kind == kind { it.volume } else { 0 }) == lost(ledger.entries, kind)
    and every step, entry in ledger.entries {
      entry.share(kind.account) == 0
        or any leak in leaks { leak.kind == kind and leak.steps.has(step) }
    }
}

fn stretches_of(ledger: Ledger, kind: Kind) -> List<Steps> {
  claim every steps in result { begins_with_leak(ledger, kind, steps) }
  claim result.sum(steps => lost_in(ledger, kind, steps)) == lost(ledger.entries, kind)
  claim every step, entry in ledger.entries {
    entry.share(kind.account) == 0 or any steps in result { steps.has(step) }
  }

  var stretches = List<Steps>()
  for step, entry in ledger.entries {
    invariant every steps in stretches {
      begins_with_leak(ledger, kind, steps) and steps.to <= step
    }

    invariant stretches.sum(steps => lost_in(ledger, kind, steps))
      == lost(ledger.entries[..step], kind)
    invariant if stretches.last() is some(last) { lost(ledger.entries[last.to..step], kind) == 0 }

    if entry.share(kind.account) == 0 { continue }
    if stretches.last() is some(last)
        and not stops_in(ledger, kind, Steps { from: last.to, to: step }) {
      stretches[stretches.size - 1].to = step + 1
    } else {
      stretches.push(Steps.one(step))
    }
  }

  stretches
}

// Whether a leak has stopped, given the steps after it in which it wasn't seen. A gap counts as
// watched if the meter moved too little in it for the trickle on either side.
fn stops_in(ledger: Ledger, kind: Kind, unseen: Steps) -> Bool {
  meter = ledger.meter
  if meter.span_of(unseen).seconds() < kind.silence { return false }
  paces = trickles_beside(ledger, unseen)
  var silence = 0
  for step in unseen.from..unseen.to {
    is_watched = if kind == :trickle and meter.is_gap(step) {
      not paces.any(pace => meter.keeps_up(Steps.one(step), pace))
    } else {
      ledger.entries[step].permits(kind.account)
    }

    if is_watched { silence += meter.seconds(step) }
    if silence >= kind.silence { return true }
  }

  false
}

// The pace of any trickle in the hour's worth of readings before these steps, and in that after.
fn trickles_beside(ledger: Ledger, steps: Steps) -> List<Pace> {
  reach = hour.ceil_div(ledger.meter.spacing)
  before = Steps { from: max(0, steps.from - reach), to: steps.from }
  after = Steps { from: steps.to, to: min(steps.to + reach, ledger.entries.size) }
  [before, after].map(side => trickle_in(ledger, side)).filter(it => it.volume > 0)
}

fn trickle_in(ledger: Ledger, steps: Steps) -> Pace {
  Pace {
    volume: ledger.totals(steps)[Int(Account.trickle)],
    seconds: watched_seconds(ledger, :trickle, steps),
  }
}

fn describe(ledger: Ledger, kind: Kind, steps: Steps) -> Leak {
  claim result.kind == kind
    and result.steps == steps
    and result.volume == lost_in(ledger, kind, steps)
  claim result.span.start == ledger.meter.readings[steps.from].at

  meter = ledger.meter
  span = meter.span_of(steps)
  (bursts, watched) =
    (count_bursts(ledger, kind.account, steps), watched_seconds(ledger, kind, steps))

  // Rare refills, or rare ticks of the dial, need a longer watch to show that none was missed.
  beat = if kind == :refill { watched / bursts } else { seconds_per_tick(ledger, span) }
  lead = max(kind.lead, 2 * beat)
  before = meter.steps_in(Span { start: span.start - lead, end: span.start })
  after = Steps { from: steps.to, to: meter.step_count() }
  volume = ledger.totals(steps)[Int(kind.account)]

  // The time from the first refill to the last is the time that it took to lose all but one.
  daily_volume = if kind == :refill {
    per_day(volume - volume / bursts, watched)
  } else {
    daily_trickle(ledger, span)
  }

  Leak {
    kind,
    steps,
    span,
    volume,
    daily_volume,
    bursts,
    watched,
    is_start_known: watched_seconds(ledger, kind, before) >= lead * 5 / 6
      and not runs_on_from_a_stay(ledger, steps.from),
    has_stopped: stops_in(ledger, kind, after),
  }
}

// How long a trickle took to move the dial, on its first day.
fn seconds_per_tick(ledger: Ledger, span: Span) -> Int {
  at_first = ledger.meter.steps_in(Span { start: span.start, end: min(span.end, span.start + day) })
  Pace { volume, seconds } = trickle_in(ledger, at_first)
  ledger.meter.tick * seconds / volume
}

// A runaway isn't looked for while guests are in, so its water may have been running already.
fn runs_on_from_a_stay(ledger: Ledger, step: Int) -> Bool {
  if step == 0 or not ledger.entries[step].is_runaway { return false }
  not ledger.entries[step - 1].is_vacant and ledger.entries[step - 1].volume > 0
}

fn watched_seconds(ledger: Ledger, kind: Kind, steps: Steps) -> Int {
  var seconds = 0
  for step in steps.from..steps.to {
    if ledger.entries[step].permits(kind.account) { seconds += ledger.meter.seconds(step) }
  }

  seconds
}

fn count_bursts(ledger: Ledger, account: Account, steps: Steps) -> Int {
  var count = 0, was_flowing = false
  for step in steps.from..steps.to {
    is_flowing = ledger.entries[step].share(account) > 0
    if is_flowing and not was_flowing { count += 1 }
    was_flowing = is_flowing
  }

  count
}

// The leaks that lost any water in these steps.
pub fn seen_in(leaks: [Leak], ledger: Ledger, steps: Steps) -> List<Leak> {
  claim every leak: Leak {
    result.has(leak)
      == (leaks.has(leak) and any step, entry in ledger.entries {
        steps.has(step) and leak.steps.has(step) and entry.share(leak.kind.account) > 0
      })
  }

  leaks.filter(leak => {
    (from, to) = (max(steps.from, leak.steps.from), min(steps.to, leak.steps.to))
    from < to and ledger.entries[from..to].any(it => it.share(leak.kind.account) > 0)
  })
}

// A crack may widen, so a trickle is judged by its last two days.
fn daily_trickle(ledger: Ledger, span: Span) -> Int? {
  lately = ledger.meter.steps_in(Span { start: max(span.start, span.end - 2 * day), end: span.end })
  Pace { volume, seconds } = trickle_in(ledger, lately)
  per_day(volume, seconds)
}

fn per_day(volume: Int, seconds: Int) -> Int? {
  if seconds < 6 * hour { none } else { volume * day / seconds }
}

// The water in an empty house that's neither the garden's, nor a leak's, nor in a gap.
pub data Stray { volume: Int, first: Span }

pub fn find_stray(ledger: Ledger) -> Stray? {
  var volume = 0, first: Span? = none
  for step, entry in ledger.entries {
    if not entry.is_vacant or entry.is_gap { continue }
    stray = entry.volume - entry.share(:garden) - entry.share(:trickle) - entry.share(:refill)
    if stray > 0 and first is none { first = ledger.meter.span(step) }
    volume += stray
  }

  Stray { volume, first: try first }
}

// The water in gaps, where no leak can be seen. `worst` is the gap that's most worth a look.
pub data Unread { volume: Int, worst: Gap }

pub data Gap { span: Span, volume: Int, is_vacant: Bool }

pub fn find_unread(ledger: Ledger) -> Unread? {
  spec in_gaps = ledger.entries.sum(it => it.share(:gap))
  claim if result is some(unread) { unread.volume == in_gaps } else { in_gaps == 0 }

  var volume = 0, worst: Gap? = none
  for step, entry in ledger.entries {
    invariant volume == ledger.entries[..step].sum(it => it.share(:gap))
    invariant worst is not none or volume == 0

    if entry.share(:gap) == 0 { continue }
    volume += entry.share(:gap)
    if worst is some(it) and (entry.is_vacant, entry.volume) <= (it.is_vacant, it.volume) {
      continue
    }

    worst = Gap { span: ledger.meter.span(step), volume: entry.volume, is_vacant: entry.is_vacant }
  }

  Unread { volume, worst: try worst }
}
