// What it means for the list of leaks to be whole, and two things that follow for a host. It's for
// claims alone, and is kept apart from the code that it checks.
import ./clock { hour, minute }
import ./leaks { Kind, Leak, find_leaks }
import ./ledger { Entry, Ledger }
import ./meter { Steps }
import ./runaway_limits {
  counted_seconds, counts, facts_of, is_plain_runaway, is_running, must_be_runaway,
}

// Its start is that of the first wait with any of the empty house's water, and is known just if
// there's a wait before that, which is wholly on vacant dates.
pub spec fn begins_at_first_use(leak: Leak, ledger: Ledger) -> Bool {
  any first, entry in ledger.entries {
    entry.share(:empty_house) > 0
      and (every earlier in ledger.entries[..first] { earlier.share(:empty_house) == 0 })
      and leak.span.start == ledger.meter.readings[first].at
      and leak.is_start_known
        == (first > 0 and ledger.house.is_empty_throughout(ledger.meter.span(first - 1)))
  }
}

// A leak begins at water that was put down to its kind, and has all such water in its parts. It's
// nonstop just if it holds a runaway.
pub spec fn is_in_ledger(leak: Leak, ledger: Ledger) -> Bool {
  leak.parts.size > 0
    and (every part in leak.parts { begins_with_leak(ledger, leak.kind, part) })
    and leak.span.start == ledger.meter.readings[leak.parts[0].from].at
    and leak.volume == leak.parts.sum(part => lost_in(ledger, leak.kind, part))
    and (leak.nonstop is not none) == (leak.kind == :trickle and has_runaway(ledger, leak.parts))
}

spec fn has_runaway(ledger: Ledger, parts: [Steps]) -> Bool {
  any part in parts {
    any step, entry in ledger.entries { part.has(step) and entry.is_runaway }
  }
}

pub spec fn begins_with_leak(ledger: Ledger, kind: Kind, steps: Steps) -> Bool {
  0 <= steps.from < steps.to <= ledger.entries.size
    and ledger.entries[steps.from].share(kind.account) > 0
}

pub spec fn lost_in(ledger: Ledger, kind: Kind, steps: Steps) -> Int {
  if not (0 <= steps.from <= steps.to <= ledger.entries.size) { return 0 }
  lost(ledger.entries[steps.from..steps.to], kind)
}

pub spec fn lost(entries: [Entry], kind: Kind) -> Int {
  entries.sum(it => it.shares[Int(kind.account)])
}

// The leaks of this kind add up to its account, and each step's water is in just one of them.
pub spec fn lists_all(leaks: [Leak], ledger: Ledger, kind: Kind) -> Bool {
  leaks.sum(it => if it.kind == kind { it.volume } else { 0 }) == lost(ledger.entries, kind)
    and every step, entry in ledger.entries {
      entry.share(kind.account) == 0
        or leaks.sum(it => if it.kind == kind { times_held(it.parts, step) } else { 0 }) == 1
    }
}

pub spec fn times_held(parts: [Steps], step: Int) -> Int { parts.count(it => it.has(step)) }

// A host with a burst pipe is never told that no leak was found. The analysis settles every
// runaway, whatever she has labeled.
pub proof fn a_burst_in_the_empty_house_is_reported(ledger: Ledger, burst: Steps) {
  spec readings = ledger.meter.readings

  require ledger.has_settled_runaways() and ledger.meter.has(burst)
  require readings[burst.to].at - readings[burst.from].at >= 2 * hour
  require every step in burst.from..burst.to { is_gushing(ledger, step) }

  claim if find_leaks(ledger) returns leaks { not leaks.is_empty() }

  season = facts_of(ledger.meter, ledger.entries)
  prove every step in burst.from..burst.to { counts(season[step]) and is_running(season[step]) }
  prove every to in burst.from..burst.to + 1 {
    counted_seconds(season[burst.from..to]) == readings[to].at - readings[burst.from].at
  }

  // So the burst is a runaway, and the water of its first step has been put down to a leak.
  prove is_plain_runaway(season, burst)
  prove must_be_runaway(season, burst.from)
  first = ledger.entries[burst.from]
  prove first.is_runaway and first.volume > 0
  prove first.share(:trickle) + first.share(:refill) > 0
}

// If nobody comes, a host whose meter is seen to move in the empty house is never told that no leak
// was found, unless the garden's timer was due.
pub proof fn any_water_is_reported_if_nobody_comes(ledger: Ledger, step: Int) {
  require ledger.nobody_comes and 0 <= step < ledger.entries.size
  require ledger.meter.readings[step + 1].total > ledger.meter.readings[step].total
  require ledger.house.is_empty_throughout(ledger.meter.span(step))
    and not ledger.meter.is_gap(step)
  require not any watering in ledger.house.waterings { watering.is_due(ledger.meter.span(step)) }
  claim if find_leaks(ledger) returns leaks { not leaks.is_empty() }
}

spec fn is_gushing(ledger: Ledger, step: Int) -> Bool {
  span = ledger.meter.span(step)
  ledger.house.is_empty_throughout(span)
    and not (any watering in ledger.house.waterings { watering.is_due(span) })
    and not ledger.meter.is_gap(step)
    and minute * ledger.meter.volume(step) >= 1000 * (span.end - span.start)
}
