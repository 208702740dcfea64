// Finds a toilet's fills. With nobody there to flush it, a fill is a refill: a suspected leak.
import ../rules/accounts { Account }
import ../rules/clock { day, hour }
import ../rules/ledger { Ledger }
import ../rules/meter { Steps, longest_fine_wait }
import ./fills { Fill }
import ./flow { Spike }

// Anything less might be an ice maker.
const least_refill = 500

fn account_for(ledger: Ledger, fill: Spike) -> Account {
  if fill.volume >= least_refill and ledger.entries[fill.steps.from].permits(:refill) {
    :refill
  } else {
    :toilet
  }
}

fn is_top_up_size(spike: Spike, tank: Fill) -> Bool {
  least_refill <= spike.volume < tank.volume and spike.seconds <= tank.seconds + spike.spacing
}

// On slow readings, fills in one step after another run together as one spike. This takes them a
// step at a time, and returns those that it took.
pub fn assign_close_refills(edit ledger: Ledger, tanks: [Fill]) -> List<Spike> {
  if tanks.is_empty() { return [] }
  spikes = ledger.meter.stretches
    .filter(it => it.spacing >= longest_fine_wait)
    .flat_map(it => flow.spikes_in(ledger, it.steps))
    .filter(it => not is_rise_in_trickle(ledger, it))

  top_ups = spikes
    .flat_map(it => possible_refills(ledger, it))
    .filter(it => tanks.any(tank => is_top_up_size(it, tank)))
  uncut = spikes.filter(it => not may_be_cut_fill(ledger, it, tanks))
  sizes = Set.of(uncut.flat_map(it => possible_refills(ledger, it)).map(it => it.volume))

  var found = List<Spike>()
  for spike in spikes.filter(it => it.steps.count() > 1) {
    refills = possible_refills(ledger, spike).filter(it => tanks.any(tank => {
      tank.is_like(it, ledger.meter) or (is_top_up_size(it, tank) and recurs(it, top_ups, ledger))
    }))

    // Two steps may instead be one fill that a reading cut in two. They're parted only if fills of
    // their sizes are seen elsewhere, where that can't be so.
    if may_be_cut_fill(ledger, spike, tanks) {
      familiar = refills.count(it => sizes.any(size => 10 * (size - it.volume).abs() <= size))
      if familiar < spike.steps.count() { continue }
    }

    found.append(refills)
  }

  for refill in found { ledger.assign_whole_refill(refill.steps.from) }
  found
}

// A trickle that speeds up leaves the same amount over in each step, as top-ups would.
fn is_rise_in_trickle(ledger: Ledger, spike: Spike) -> Bool {
  spike.seconds >= 6 * hour and ledger.entries[spike.steps.to - 1].share(:trickle) > 0
}

fn may_be_cut_fill(ledger: Ledger, spike: Spike, tanks: [Fill]) -> Bool {
  spike.steps.count() > 1
    and tanks.any(tank => tank.is_like(spike, ledger.meter) or is_top_up_size(spike, tank))
}

// Each of a spike's steps that could be a refill. A trickle with about as much water in the step
// may be this same toilet, so that's left as it is, and so is a runaway.
fn possible_refills(ledger: Ledger, spike: Spike) -> List<Spike> {
  var steps = List<Spike>()
  for step in spike.steps.from..spike.steps.to {
    (entry, fill) = (ledger.entries[step], Spike(ledger, Steps.one(step)))
    if entry.is_runaway or 4 * entry.share(:trickle) > 3 * fill.volume { continue }
    if account_for(ledger, fill) == :refill { steps.push(fill) }
  }

  steps
}

pub fn assign_flushes(edit ledger: Ledger, tank: Fill) {
  for spike in flow.all_spikes(ledger) {
    if tank.is_like(spike, ledger.meter) {
      flow.assign_all(edit ledger, spike.steps, account_for(ledger, spike))
    }
  }
}

// Finds the flushes that run into a hand wash or another flush, or sit on top of a long use.
pub fn assign_hidden_flushes(edit ledger: Ledger, tank: Fill) {
  for spike in flow.all_spikes(ledger) {
    if spike.volume <= tank.volume { continue }
    longest = 2 * (tank.seconds + spike.spacing)
    base = if spike.seconds > longest {
      flow.median(flow.rates_left(ledger, spike.steps))
    } else {
      0.0
    }

    for steps in flow.runs_where(spike.steps, step => flow.rate_left(ledger, step) > 1.05 * base) {
      bump = Spike(ledger, steps)
      extra = bump.volume - flow.volume_at(base, bump.seconds)
      slack = tank.slack(ledger.meter)
      if bump.seconds <= longest and tank.volume - slack <= extra <= 2 * tank.volume + slack {
        is_two_flushes = extra >= 2 * tank.volume - slack
        volume = if is_two_flushes { extra } else { tank.volume }
        flow.peel_top(edit ledger, steps, account_for(ledger, bump), volume)
      }
    }
  }
}

// A leaking tank is topped up long before it's empty, and by the same amount each time. That goes
// on when guests come back, but then it's counted as the toilet's, since it could be a short flush.
// The refills that were `found` already show what recurs too.
pub fn assign_top_ups(edit ledger: Ledger, tank: Fill, found: [Spike]) {
  small = (flow.all_spikes(ledger) + found)
    .filter(it => is_top_up_size(it, tank))
    .sorted_by(it => it.start)
  unattended = small.filter(it => account_for(ledger, it) == :refill)

  var latest: Fill? = none
  for spike in small {
    account = account_for(ledger, spike)
    if account == :refill and recurs(spike, unattended, ledger) {
      latest = Fill(spike, spike.start)
    }

    if latest is some(top_up) and top_up.is_like(spike, ledger.meter) {
      flow.assign_all(edit ledger, spike.steps, account)
    }
  }
}

// Whether there are two more like it within a day.
fn recurs(spike: Spike, others: [Spike], ledger: Ledger) -> Bool {
  from = others.partition_point(it => it.start < spike.start - day)
  to = others.partition_point(it => it.start <= spike.start + day)
  fill = Fill(spike, spike.start)
  var alike = 0
  for other in others[from..to] {
    if fill.is_like(other, ledger.meter) { alike += 1 }
    if alike == 3 { return true }
  }

  false
}
