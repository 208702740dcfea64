// Decides whether a leak has stopped, which is also where one leak ends and the next may begin.
import ./clock { day, hour, minute }
import ./layers { longest_pause }
import ./ledger { Ledger }
import ./meter { Meter, Steps }
import ./rates { Rate }
import ./watch { Symptom, Watch }

// A leak has stopped once it's been watched for and not seen for this many seconds.
table silence_needed(symptom: Symptom) -> Int {
  :steady_flow => longest_pause
  :fills       => 2 * day
}

// Water that flows for less than this is somebody's use, and no sign of the leak.
const shortest_sign = 50 * minute

// Fills that are any further apart are found as refills.
const longest_between_fills = 90 * minute

// Whether a leak has stopped, given its last part and that it wasn't listed again before step `to`.
// A gap counts as watched if the meter moved too little in it for the trickle on either side.
// Unmeasured time never does, and nor do hours in which the readings still show its water.
pub fn stops_in(ledger: Ledger, watch: Watch, last: Steps, to: Int) -> Bool {
  (meter, needed, unseen) =
    (ledger.meter, silence_needed(watch.symptom), Steps { from: last.to, to })
  if meter.span_of(unseen).seconds() < needed { return false }
  rates = rates_beside(ledger, watch, unseen)
  var silence = Silence.after(ledger, watch, last)
  for step in unseen.from..unseen.to {
    if meter.is_unmeasured(step) { silence.may_have_missed_a_tick = true }
    if watch.is_hidden(step) or meter.is_unmeasured(step) { continue }
    is_watched = if watch.symptom == :steady_flow and meter.is_gap(step) {
      not rates.any(rate => rate.may_cross(meter, step))
    } else {
      ledger.entries[step].permits(watch.symptom.kind.account)
    }

    if is_watched { silence.add(ledger, step) }
    if silence.certain >= needed { return true }
  }

  silence.seconds() >= needed
}

// The leak's rate in the hour's worth of readings before these steps, and in that after.
fn rates_beside(ledger: Ledger, watch: Watch, steps: Steps) -> List<Rate> {
  (before, after) = ledger.meter.hours_beside(steps)
  [before, after].map(side => watch.rate_in(ledger, side)).filter(it => it.volume > 0)
}

// The water that would show that a leak is still running.
type Sign = flow(Rate) | fill(volume: Int)

// Counts the time in which the readings show that a leak wasn't running. That's less than the time
// in which it has no water, since the search may have too few hours to go by, or take quick refills
// for a trickle.
type Silence {
  sign: Sign,
  // The trickle that the leak came on top of, whose water is no sign of it.
  beneath: Rate,
  // The seconds that count, whatever comes next.
  certain: Int = 0,
  // After those, it has shown for this many seconds, and has then `waited` to show again.
  flowing: Int = 0,
  waited: Int = 0,
  may_have_missed_a_tick: Bool = false,
}

// The sign goes by the part's last six measured hours, since the very last may hold only its edge.
//
// The trickle beneath is measured where the part begins, since one that came later may be this same
// leak. A flow's own water is in the trickles' account too, so only the hour before shows what's
// beneath it. Refills have their own account, so their first hour shows what ran along with them.
fn Silence.after(ledger: Ledger, watch: Watch, part: Steps) -> Silence {
  (hour_before, first_hour) = ledger.meter.hours_beside(Steps { from: part.from, to: part.from })
  lately = watch.last_of(ledger, part, 6 * hour)
  match watch.symptom {
    :steady_flow => Silence {
      sign: :flow(watch.rate_in(ledger, lately)),
      beneath: trickle_in(ledger, hour_before),
    }
    :fills => Silence {
      sign: :fill(largest_refill_in(ledger, lately)),
      beneath: trickle_in(ledger, first_hour),
    }
  }
}

fn trickle_in(ledger: Ledger, steps: Steps) -> Rate {
  Rate.over(ledger.meter, [steps], step => {
    entry = ledger.entries[step]
    if entry.permits(:trickle) { entry.share(:trickle) } else { none }
  })
}

fn largest_refill_in(ledger: Ledger, steps: Steps) -> Int {
  ledger.entries[steps.from..steps.to].map(it => it.share(:refill)).max()
    else panic("a part ends with a refill")
}

// The seconds that count, if no more steps come.
fn Silence.seconds(self) -> Int {
  @certain + @waited + if @flowing < shortest_sign { @flowing } else { 0 }
}

// A gap is watched only if it shows that the leak wasn't running.
fn Silence.add(edit self, ledger: Ledger, step: Int) {
  @waited += ledger.meter.seconds(step)
  if not ledger.entries[step].is_gap and @shows_in(ledger, step) {
    (@flowing, @waited, @may_have_missed_a_tick) = (@flowing + @waited, 0, false)
  } else if @flowing == 0 or @waited > @longest_wait(ledger.meter) {
    (@certain, @flowing, @waited) = (@seconds(), 0, 0)
  }
}

// A toilet shows in a step that has three quarters of its fill.
fn Silence.shows_in(self, ledger: Ledger, step: Int) -> Bool {
  (meter, seconds) = (ledger.meter, ledger.meter.seconds(step))
  most_beneath = if @beneath.volume > 0 { @beneath.volume_in(seconds) + meter.tick } else { 0 }
  beneath = min(ledger.entries[step].share(:trickle), most_beneath)
  match @sign {
    :flow(rate) => rate.may_show_in(meter, step, beneath)
    :fill(volume) => 4 * (meter.evened_volume(step) - beneath) >= 3 * volume
  }
}

fn Silence.longest_wait(self, meter: Meter) -> Int {
  match @sign {
    :flow(rate) => rate.longest_standstill(meter) * if @may_have_missed_a_tick { 2 } else { 1 }
    :fill(_) => longest_between_fills
  }
}
