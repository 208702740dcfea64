// A runaway is water that runs in the empty house without a pause, at a liter a minute or more, for
// two hours or more. It's a leak whatever it looks like.
import ./clock { hour, minute }
import ./ledger { Entry }
import ./meter { Meter, Steps }
import ./rates { Rate }
import ./runaway_limits {
  Facts, counted_seconds, counted_volume, counts, facts_of, is_plain_runaway, is_possible_runaway,
  is_running, may_be_runaway, may_run_through, must_be_runaway, shortfall,
}

const slowest = Rate { volume: 1000, seconds: minute }
const shortest = 2 * hour

pub fn is_fast_enough(volume: Int, seconds: Int) -> Bool { volume >= due_in(seconds) }

fn due_in(seconds: Int) -> Int { slowest.volume * seconds / slowest.seconds }

// What a runaway runs into. Only a `pause` shows that its water stopped flowing.
pub type Ending = pause | guests | last_reading

pub data Runaway { steps: Steps, ending: Ending }

// The steps that belong to a runaway, and the runaways. One may reach across gaps and watering, but
// their steps are no part of it.
pub fn find_runaways(meter: Meter, entries: [Entry]) -> (List<Int>, List<Runaway>) {
  proved require are_read_from(meter, entries)
  spec season = facts_of(meter, entries)
  claim every step in result.0 { 0 <= step < entries.size and entries[step].is_unattended() }
  claim every step in result.0 { may_be_runaway(season, meter.tick, step) }
  claim every step in 0..entries.size {
    if must_be_runaway(season, step) { result.0.has(step) }
  }

  var steps = List<Int>(), runaways = List<Runaway>(), from = 0
  while from < entries.size {
    invariant 0 <= from <= entries.size and splits_no_flow(season, from)
    invariant every step in steps { may_be_runaway(season, meter.tick, step) }
    invariant every step in 0..from {
      if must_be_runaway(season, step) { steps.has(step) }
    }

    if not entries[from].is_unattended()
        or not is_fast_enough(meter.volume(from), meter.seconds(from)) {
      from += 1
      continue
    }

    (to, ending) = end_of_flow(meter, entries, from)
    (counted, seconds) = counted_in(meter, entries, Steps { from, to })
    if seconds >= shortest {
      steps.append(counted)
      runaways.push(Runaway { steps: Steps { from, to }, ending })
    } else {
      prove every flow: Steps {
        every step in from..to {
          if is_plain_runaway(season, flow) and flow.has(step) { not counts(season[step]) }
        }
      } by {
        a_flow_is_measured_whole(season, Steps { from, to }, flow)
      }
    }

    from = to
  }

  (steps, runaways)
}

spec fn are_read_from(meter: Meter, entries: [Entry]) -> Bool {
  entries.size == meter.readings.size - 1 and every step, entry in entries {
    entry.volume == meter.readings[step + 1].total - meter.readings[step].total
  }
}

// Whether the search can start afresh at this step, without cutting a flow's two hours in half.
spec fn splits_no_flow(season: [Facts], at: Int) -> Bool {
  require 0 <= at <= season.size

  every before in 0..at {
    every after in at..season.size {
      if counts(season[before]) and counts(season[after]) {
        any step in before..after + 1 { not is_running(season[step]) }
      }
    }
  }
}

proof fn a_flow_is_measured_whole(season: [Facts], found: Steps, flow: Steps) {
  require every step in season { step.seconds > 0 }
  require 0 <= found.from <= found.to <= season.size
  require splits_no_flow(season, found.from) and splits_no_flow(season, found.to)
  require counted_seconds(season[found.from..found.to]) < 2 * 3600
  claim every step in found.from..found.to {
    if is_plain_runaway(season, flow) and flow.has(step) { not counts(season[step]) }
  }

  if is_plain_runaway(season, flow)
      and any step in found.from..found.to { flow.has(step) and counts(season[step]) } {
    (from, to) = (max(found.from, flow.from), min(found.to, flow.to))

    // Neither end of what was found splits a flow, so none of this one counts before it,
    prove every step in flow.from..from { not counts(season[step]) }

    // or after it. That leaves it short of two hours.
    prove every step in to..flow.to { not counts(season[step]) }
  }
}

// The steps that count toward the two hours, and how many seconds they last.
fn counted_in(meter: Meter, entries: [Entry], flow: Steps) -> (List<Int>, Int) {
  proved require are_read_from(meter, entries) and meter.has(flow)
  spec season = facts_of(meter, entries)
  claim every step in result.0 { flow.has(step) and counts(season[step]) }
  claim every step in flow.from..flow.to {
    if counts(season[step]) { result.0.has(step) }
  }

  claim result.1 == counted_seconds(season[flow.from..flow.to])

  var steps = List<Int>(), seconds = 0
  for step in flow.from..flow.to {
    if not entries[step].is_unattended() { continue }
    steps.push(step)
    seconds += meter.seconds(step)
  }

  (steps, seconds)
}

// Follows a flow until it pauses or guests come. It ends with the last fast step that counts.
//
// A coarse dial stands still between its ticks. So slow steps are a pause only once they leave it a
// whole tick behind the slowest runaway, or fail to keep up with the least that this one can be.
fn end_of_flow(meter: Meter, entries: [Entry], from: Int) -> (Int, Ending) {
  proved require are_read_from(meter, entries)
  spec season = facts_of(meter, entries)
  proved require 0 <= from < entries.size and counts(season[from]) and is_running(season[from])
  claim from < result.0 <= entries.size
  claim splits_no_flow(season, result.0)
  claim every step in from..result.0 { may_run_through(season, meter.tick, from, step) }

  var to = from
  var slow_from = from
  var last_gap = from
  var behind = 0
  var rate = Rate { volume: 0, seconds: 0 }
  for step in from..entries.size {
    invariant from <= to <= step and (step == from or to > from) and behind >= 0
    invariant behind < max(meter.tick, 1)
    invariant rate.seconds == counted_seconds(season[from..step])
    invariant rate.volume == counted_volume(season[from..step])
    invariant every earlier in to..step {
      not (counts(season[earlier]) and is_running(season[earlier]))
    }

    invariant every since in from..step {
      (any between in since..step { season[between].is_gap })
        or season[since..step].sum(shortfall) <= behind
    }

    invariant every earlier in from..step { may_run_through(season, meter.tick, from, earlier) }

    (entry, seconds) = (entries[step], meter.seconds(step))
    proof if not is_running(season[step]) { a_flow_may_end(season, to, step) }
    if not entry.is_vacant { return (to, :guests) }
    if entry.is_gap {
      if not rate.may_cross(meter, step) { return (to, :pause) }

      // A tick may have come unmeasured. That can't excuse a dial that stays still time after time.
      if not meter.is_unmeasured(step) or to > last_gap { behind = 0 }
      (slow_from, last_gap) = (step + 1, step)
      continue
    }

    if not entry.is_watering {
      rate = Rate { volume: rate.volume + entry.volume, seconds: rate.seconds + seconds }
    }

    behind = max(0, behind + due_in(seconds) - entry.volume)
    if is_fast_enough(entry.volume, seconds) {
      slow_from = step + 1
      if not entry.is_watering { to = step + 1 }
    } else {
      slow_steps = Steps { from: slow_from, to: step + 1 }
      least = Rate { ..rate, volume: rate.volume - meter.tick }
      if behind >= meter.tick or not least.may_last_through(meter, slow_steps) {
        return (to, :pause)
      }
    }
  }

  proof a_flow_may_end(season, to, entries.size)
  (to, :last_reading)
}

// Nothing that runs and counts is left between a flow's end and the step that stopped it.
proof fn a_flow_may_end(season: [Facts], to: Int, stop: Int) {
  require 0 <= to <= stop <= season.size and (stop == season.size or not is_running(season[stop]))
  require every step in to..stop { not (counts(season[step]) and is_running(season[step])) }
  claim splits_no_flow(season, to)
}
