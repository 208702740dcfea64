// Gives a burst pipe its water: that of the runaways which the ledger has marked, and what goes on
// flowing once guests come. It shares the trickles' account.
import ../rules/layers { latest_rate, onward_rate }
import ../rules/ledger { Ledger }
import ../rules/rates { Rate }
import ../rules/runaways { Runaway, is_fast_enough }
import ./flow { rate_of, rate_over }
import ./trickle

// Where a steady trickle accounts for a runaway already, what's on top is left for now, since
// a toilet may be leaking too.
pub fn assign_runaways(edit ledger: Ledger) {
  for step in 0..ledger.entries.size {
    if ledger.entries[step].is_runaway
        and not is_fast_enough(ledger.entries[step].share(:trickle), ledger.meter.seconds(step)) {
      ledger.assign(step, :trickle, ledger.unexplained(step))
    }
  }

  for runaway in ledger.runaways.filter(it => it.ending == :guests) {
    follow_into_stay(edit ledger, runaway)
  }
}

// A burst doesn't stop because guests come. It may run there too briefly to be a trickle, or pass
// for a peak on top of a slower one.
fn follow_into_stay(edit ledger: Ledger, runaway: Runaway) {
  steps = steps_showing(ledger, runaway.steps.to, onward_rate(ledger, runaway))
  if steps.is_empty() { return }

  // What the guests use on top is theirs, so the burst is taken to run no faster than it did.
  latest = latest_rate(ledger, runaway)
  usual = flow.median(steps.map(step => rate_over(ledger.meter, [step])))
  rate = min(usual, rate_of(latest.volume, latest.seconds))
  for step in steps { trickle.raise_to(edit ledger, step, rate) }
}

// The steps from here on in which a flow plainly runs, until it pauses or is a runaway again.
fn steps_showing(ledger: Ledger, from: Int, rate: Rate) -> List<Int> {
  meter = ledger.meter
  var steps = List<Int>(), waited = 0
  for step in from..ledger.entries.size {
    if ledger.entries[step].is_runaway { break }
    if ledger.entries[step].is_gap {
      if not rate.may_cross(meter, step) { break }
    } else if rate.plainly_runs_in(meter, step) {
      steps.push(step)
      waited = 0
    } else {
      waited += meter.seconds(step)
      if waited > rate.longest_standstill(meter) { break }
    }
  }

  steps
}

// Takes what was left of the runaways, once the refills have been found.
pub fn assign_rest(edit ledger: Ledger) {
  claim ledger.has_settled_runaways()

  for step in 0..ledger.entries.size {
    if ledger.entries[step].is_runaway { ledger.assign(step, :trickle, ledger.unexplained(step)) }
  }
}
