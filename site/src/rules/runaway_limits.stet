// Says which flows are runaways, for claims alone. It shares no code with the search for them.
import ./ledger { Entry }
import ./meter { Meter, Steps }

// What's known of a step before any of its water is explained.
pub spec data Facts {
  seconds: Int,
  volume: Int,
  is_gap: Bool,
  is_unmeasured: Bool,
  is_watering: Bool,
  is_vacant: Bool,
}

pub spec fn facts_of(meter: Meter, entries: [Entry]) -> [Facts] {
  require entries.size < meter.readings.size

  range_list(0, entries.size).map(step => Facts {
    seconds: meter.readings[step + 1].at - meter.readings[step].at,
    volume: meter.readings[step + 1].total - meter.readings[step].total,
    is_gap: entries[step].is_gap,
    is_unmeasured: meter.readings[step + 1].wait == :unmeasured,
    is_watering: entries[step].is_watering,
    is_vacant: entries[step].is_vacant,
  })
}

// Gaps and watering don't count toward the two hours.
pub spec fn counts(step: Facts) -> Bool {
  step.is_vacant and not step.is_gap and not step.is_watering
}

// The milliliters by which a step falls short of a liter a minute.
pub spec fn shortfall(step: Facts) -> Int { 1000 * step.seconds / 60 - step.volume }

pub spec fn counted_seconds(steps: [Facts]) -> Int {
  steps.sum(it => if counts(it) { it.seconds } else { 0 })
}

pub spec fn counted_volume(steps: [Facts]) -> Int {
  steps.sum(it => if counts(it) { it.volume } else { 0 })
}

// Whether the readings show a liter a minute in the empty house, or look away for ten minutes or
// less.
pub spec fn is_running(step: Facts) -> Bool {
  step.is_vacant
    and if step.is_gap { step.is_unmeasured and step.seconds <= 600 } else { shortfall(step) <= 0 }
}

// Two hours in which every reading shows it.
pub spec fn is_plain_runaway(season: [Facts], flow: Steps) -> Bool {
  0 <= flow.from <= flow.to <= season.size
    and counted_seconds(season[flow.from..flow.to]) >= 2 * 3600
    and every step in flow.from..flow.to { is_running(season[step]) }
}

// Two hours in which no reading rules it out.
pub spec fn is_possible_runaway(season: [Facts], tick: Int, flow: Steps) -> Bool {
  0 <= flow.from <= flow.to <= season.size
    and counted_seconds(season[flow.from..flow.to]) >= 2 * 3600
    and every step in flow.from..flow.to { may_run_through(season, tick, flow.from, step) }
}

// A flow can't outlast the vacancy, or over ten unmeasured minutes, or another gap with under half
// of its average so far, or a stretch in which it falls behind a liter a minute by as much as one
// tick of the dial.
pub spec fn may_run_through(season: [Facts], tick: Int, from: Int, step: Int) -> Bool {
  require 0 <= from <= step < season.size

  (so_far, latest) = (season[from..step], season[step])
  latest.is_vacant
    and if latest.is_gap and latest.is_unmeasured {
      latest.seconds <= 600
    } else if latest.is_gap {
      2 * (latest.volume + tick) * counted_seconds(so_far)
        >= counted_volume(so_far) * latest.seconds
    } else {
      every since in from..step + 1 {
        (any between in since..step { season[between].is_gap })
          or season[since..step + 1].sum(shortfall) < max(tick, 1)
      }
    }
}

pub spec fn must_be_runaway(season: [Facts], step: Int) -> Bool {
  any flow: Steps {
    is_plain_runaway(season, flow) and flow.has(step) and counts(season[step])
  }
}

pub spec fn may_be_runaway(season: [Facts], tick: Int, step: Int) -> Bool {
  any flow: Steps { is_possible_runaway(season, tick, flow) and flow.has(step) }
}
