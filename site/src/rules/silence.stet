// Counts the time in which the readings show that a leak wasn't running. That's less than the time
// in which it has no water, since the search may have too few hours to go by, or take quick refills
// for a trickle.
import ./clock { minute }
import ./ledger { Ledger }
import ./meter { Meter, Steps }
import ./rates { Rate }

// Water that flows for less than this is somebody's use, and no sign of the leak.
const shortest_sign = 50 * minute

// Fills that are any further apart are found as refills.
const longest_between_fills = 90 * minute

// How a leak's water shows on the meter.
pub type Shape = steady(Rate) | fills(volume: Int)

pub type Silence {
  shape: Shape,
  // The trickle that the leak came on top of, whose water is no sign of it.
  beneath: Rate,
  // The seconds that count, whatever comes next.
  pub readonly certain: Int = 0,
  // After those, it has shown for this many seconds, and has then `waited` to show again.
  flowing: Int = 0,
  waited: Int = 0,
  may_have_missed_a_tick: Bool = false,
}

pub fn Silence.new(shape: Shape, ledger: Ledger, at_its_start: Steps) -> Silence {
  beneath = Rate.over(ledger.meter, [at_its_start], step => {
    entry = ledger.entries[step]
    if entry.permits(:trickle) { entry.share(:trickle) } else { none }
  })

  Silence { shape, beneath }
}

// The seconds that count, if no more steps come.
pub fn Silence.seconds(self) -> Int {
  @certain + @waited + if @flowing < shortest_sign { @flowing } else { 0 }
}

// A gap is watched only if it shows that the leak wasn't running.
pub fn Silence.watch(edit self, ledger: Ledger, step: Int) {
  @waited += ledger.meter.seconds(step)
  if not ledger.entries[step].is_gap and @shows_in(ledger, step) {
    (@flowing, @waited, @may_have_missed_a_tick) = (@flowing + @waited, 0, false)
  } else if @flowing == 0 or @waited > @longest_wait(ledger.meter) {
    (@certain, @flowing, @waited) = (@seconds(), 0, 0)
  }
}

pub fn Silence.pass_unmeasured(edit self) { @may_have_missed_a_tick = true }

// A toilet shows in a step that has three quarters of its fill.
fn Silence.shows_in(self, ledger: Ledger, step: Int) -> Bool {
  (meter, seconds) = (ledger.meter, ledger.meter.seconds(step))
  most_beneath = if @beneath.volume > 0 { @beneath.volume_in(seconds) + meter.tick } else { 0 }
  beneath = min(ledger.entries[step].share(:trickle), most_beneath)
  match @shape {
    :steady(rate) => rate.may_show_in(meter, step, beneath)
    :fills(volume) => 4 * (meter.evened_volume(step) - beneath) >= 3 * volume
  }
}

fn Silence.longest_wait(self, meter: Meter) -> Int {
  match @shape {
    :steady(rate) => rate.longest_standstill(meter) * if @may_have_missed_a_tick { 2 } else { 1 }
    :fills(_) => longest_between_fills
  }
}
