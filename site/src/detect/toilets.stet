// Finds a toilet's fills. With nobody there to flush it, a fill is a refill: a suspected leak.
import ../rules/accounts { Account }
import ../rules/clock { day, hour }
import ../rules/ledger { Ledger }
import ../rules/meter { Steps, longest_fine_wait }
import ./fills { Fill }
import ./flow { Burst }

// Anything less might be an ice maker.
const least_refill = 500

fn account_for(ledger: Ledger, fill: Burst) -> Account {
  if fill.volume >= least_refill and ledger.entries[fill.steps.from].permits(:refill) {
    :refill
  } else {
    :toilet
  }
}

fn is_top_up_size(burst: Burst, tank: Fill) -> Bool {
  least_refill <= burst.volume < tank.volume and burst.seconds <= tank.seconds + burst.spacing
}

// On slow readings, fills in one step after another run together as one burst. This takes them a
// step at a time, and returns those that it took.
pub fn assign_close_refills(edit ledger: Ledger, tanks: [Fill]) -> List<Burst> {
  if tanks.is_empty() { return [] }
  bursts = ledger.meter.stretches
    .filter(it => it.spacing >= longest_fine_wait)
    .flat_map(it => flow.bursts_in(ledger, it.steps))
    .filter(it => not is_rise_in_trickle(ledger, it))

  top_ups = bursts
    .flat_map(it => possible_refills(ledger, it))
    .filter(it => tanks.any(tank => is_top_up_size(it, tank)))
  uncut = bursts.filter(it => not may_be_cut_fill(ledger, it, tanks))
  sizes = Set.of(uncut.flat_map(it => possible_refills(ledger, it)).map(it => it.volume))

  var found = List<Burst>()
  for burst in bursts.filter(it => it.steps.count() > 1) {
    refills = possible_refills(ledger, burst).filter(it => tanks.any(tank => {
      tank.is_like(it, ledger.meter) or (is_top_up_size(it, tank) and recurs(it, top_ups, ledger))
    }))

    // Two steps may instead be one fill that a reading cut in two. They're parted only if fills of
    // their sizes are seen elsewhere, where that can't be so.
    if may_be_cut_fill(ledger, burst, tanks) {
      familiar = refills.count(it => sizes.any(size => 10 * (size - it.volume).abs() <= size))
      if familiar < burst.steps.count() { continue }
    }

    found.append(refills)
  }

  for refill in found { ledger.assign_whole_refill(refill.steps.from) }
  found
}

// A trickle that speeds up leaves the same amount over in each step, as top-ups would.
fn is_rise_in_trickle(ledger: Ledger, burst: Burst) -> Bool {
  burst.seconds >= 6 * hour and ledger.entries[burst.steps.to - 1].share(:trickle) > 0
}

fn may_be_cut_fill(ledger: Ledger, burst: Burst, tanks: [Fill]) -> Bool {
  burst.steps.count() > 1
    and tanks.any(tank => tank.is_like(burst, ledger.meter) or is_top_up_size(burst, tank))
}

// Each of a burst's steps that could be a refill. A trickle with about as much water in the step
// may be this same toilet, so that's left as it is, and so is a runaway.
fn possible_refills(ledger: Ledger, burst: Burst) -> List<Burst> {
  var steps = List<Burst>()
  for step in burst.steps.from..burst.steps.to {
    (entry, fill) = (ledger.entries[step], Burst(ledger, Steps.one(step)))
    if entry.is_runaway or 4 * entry.share(:trickle) > 3 * fill.volume { continue }
    if account_for(ledger, fill) == :refill { steps.push(fill) }
  }

  steps
}

pub fn assign_flushes(edit ledger: Ledger, tank: Fill) {
  for burst in flow.all_bursts(ledger) {
    if tank.is_like(burst, ledger.meter) {
      flow.assign_all(edit ledger, burst.steps, account_for(ledger, burst))
    }
  }
}

// Finds the flushes that run into a hand wash or another flush, or sit on top of a long use.
pub fn assign_hidden_flushes(edit ledger: Ledger, tank: Fill) {
  for burst in flow.all_bursts(ledger) {
    if burst.volume <= tank.volume { continue }
    longest = 2 * (tank.seconds + burst.spacing)
    base = if burst.seconds > longest {
      flow.median(flow.rates_left(ledger, burst.steps))
    } else {
      0.0
    }

    for steps in flow.runs_where(burst.steps, step => flow.rate_left(ledger, step) > 1.05 * base) {
      bump = Burst(ledger, steps)
      extra = bump.volume - flow.volume_at(base, bump.seconds)
      slack = tank.slack(ledger.meter)
      if bump.seconds <= longest and tank.volume - slack <= extra <= 2 * tank.volume + slack {
        is_two_flushes = extra >= 2 * tank.volume - slack
        volume = if is_two_flushes { extra } else { tank.volume }
        flow.peel_top(edit ledger, steps, account_for(ledger, bump), volume)
      }
    }
  }
}

// A leaking tank is topped up long before it's empty, and by the same amount each time. That goes
// on when guests come back, but then it's counted as the toilet's, since it could be a short flush.
// The refills that were `found` already show what recurs too.
pub fn assign_top_ups(edit ledger: Ledger, tank: Fill, found: [Burst]) {
  small = (flow.all_bursts(ledger) + found)
    .filter(it => is_top_up_size(it, tank))
    .sorted_by(it => it.start)
  unattended = small.filter(it => account_for(ledger, it) == :refill)

  var latest: Fill? = none
  for burst in small {
    account = account_for(ledger, burst)
    if account == :refill and recurs(burst, unattended, ledger) {
      latest = Fill(burst, burst.start)
    }

    if latest is some(top_up) and top_up.is_like(burst, ledger.meter) {
      flow.assign_all(edit ledger, burst.steps, account)
    }
  }
}

// Whether there are two more like it within a day.
fn recurs(burst: Burst, others: [Burst], ledger: Ledger) -> Bool {
  from = others.partition_point(it => it.start < burst.start - day)
  to = others.partition_point(it => it.start <= burst.start + day)
  fill = Fill(burst, burst.start)
  var alike = 0
  for other in others[from..to] {
    if fill.is_like(other, ledger.meter) { alike += 1 }
    if alike == 3 { return true }
  }

  false
}
