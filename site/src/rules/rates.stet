// How fast water flows, and whether a flow is still running.
//
// A flow is still running where there's half of the water that its rate would give. How strictly
// that's judged depends on what a wrong answer would cost.
//
// - The functions named `may_…` ask whether the readings rule a flow out. A wrong "no" would cut a
//   leak short, or tell the host that it has stopped. So they allow for one tick that the dial has
//   yet to count, and exactly half is enough.
// - `lead_over_half` and `plainly_runs_in` ask whether water belongs to a runaway. A wrong "yes"
//   would give it a slower trickle's water, or a guest's. So they allow no tick, and exactly half
//   isn't enough.
import ./meter { Meter, Steps }

// This many milliliters in this many seconds.
pub data Rate { volume: Int, seconds: Int }

// The average over these parts, leaving out each step for which `volume_in` gives none.
pub fn Rate.over(meter: Meter, parts: [Steps], volume_in: fn(Int) -> Int?) -> Rate {
  var volume = 0, seconds = 0
  for part in parts {
    for step in part.from..part.to {
      volume += volume_in(step) else continue
      seconds += meter.seconds(step)
    }
  }

  Rate { volume, seconds }
}

pub fn Rate.volume_in(self, seconds: Int) -> Int { @volume * seconds / @seconds }

// This is positive just if the water ran at over half of this rate, and is 0 at exactly half. It
// adds up over steps, so a step that's ahead can make up for one in which the dial waited.
pub fn Rate.lead_over_half(self, volume: Int, seconds: Int) -> i128 {
  2 * i128(volume) * @seconds - i128(@volume) * seconds
}

// Whether one step shows the flow beyond doubt. A late line would leave a single step dry, so this
// goes by the evened volume.
pub fn Rate.plainly_runs_in(self, meter: Meter, step: Int) -> Bool {
  @lead_over_half(meter.evened_volume(step), meter.seconds(step)) > 0
}

// Whether one step's water may be the flow's, leaving out what ran `beneath` it. It's evened for
// the same reason. There has to be some, or the tick alone would keep a slow flow running for ever.
// What the flow would have lost is rounded down to the milliliter, which is in its favor too.
pub fn Rate.may_show_in(self, meter: Meter, step: Int, beneath: Int) -> Bool {
  spare = meter.evened_volume(step) - beneath
  spare > 0 and 2 * (spare + meter.tick) >= @volume_in(meter.seconds(step))
}

// Whether the flow may have gone on through all of these steps. It goes by the readings as they
// are, since a runaway's proved limits do, and so it makes no allowance for a late line.
pub fn Rate.may_last_through(self, meter: Meter, steps: Steps) -> Bool {
  moved = meter.readings[steps.to].total - meter.readings[steps.from].total
  @lead_over_half(moved + meter.tick, meter.span_of(steps).seconds()) >= 0
}

// The same for a gap. If it's unmeasured, the meter has nothing to say, so only its length counts.
pub fn Rate.may_cross(self, meter: Meter, gap: Int) -> Bool {
  if meter.is_unmeasured(gap) { return not meter.is_blackout(gap) }
  @may_last_through(meter, Steps.one(gap))
}

// A coarse dial stands still between its ticks, so one step that doesn't show a flow is no pause.
// This is the longest that the flow lets it stand, in seconds: one tick at half of the rate.
pub fn Rate.longest_standstill(self, meter: Meter) -> Int {
  Int(2 * i128(meter.tick) * @seconds / @volume)
}
