// Finds a toilet's fills. With nobody there to flush it, a fill is a refill: a suspected leak.
//
// Most fills are found a spike at a time, as flushes, hidden flushes or top-ups. But on slow
// readings, refills in one step after another run together as one spike. Those are "close" refills,
// and they're found a step at a time.
import ../rules/accounts { Account }
import ../rules/clock { day, hour }
import ../rules/ledger { Ledger }
import ../rules/meter { Steps, longest_fine_wait }
import ./fills { Fill }
import ./flow { Spike }

// Anything less might be an ice maker.
const least_refill = 500

pub fn assign_fills(edit ledger: Ledger, tanks: [Fill]) {
  claim ledger.meter == old ledger.meter and ledger.house == old ledger.house
  claim ledger.nobody_comes == old ledger.nobody_comes

  if tanks.is_empty() { return }

  // These go first, or their spike might pass for one flush, or for a long use.
  close = find_close_refills(ledger, tanks)
  for refill in close { flow.assign_all(edit ledger, refill.steps, :refill) }

  for tank in tanks { assign_flushes(edit ledger, tank) }
  for tank in tanks {
    assign_hidden_flushes(edit ledger, tank)
    assign_top_ups(edit ledger, tank, close)
  }

  ledger.set_refill_starts(refill_starts(ledger, close))
}

// What counts as one refill: a close refill's one step, or any other unbroken run of refill water.
fn refill_starts(ledger: Ledger, close: [Spike]) -> List<Int> {
  edges = Set.of(close.map(it => it.steps.from) + close.map(it => it.steps.to))
  var starts = List<Int>(), was_filling = false
  for step, entry in ledger.entries {
    is_filling = entry.share(:refill) > 0
    if is_filling and (not was_filling or edges.has(step)) { starts.push(step) }
    was_filling = is_filling
  }

  starts
}

fn account_for(ledger: Ledger, fill: Spike) -> Account {
  if fill.volume >= least_refill and ledger.entries[fill.steps.from].permits(:refill) {
    :refill
  } else {
    :toilet
  }
}

fn is_top_up_size(spike: Spike, tank: Fill) -> Bool {
  least_refill <= spike.volume < tank.volume and spike.seconds <= tank.seconds + spike.spacing
}

fn find_close_refills(ledger: Ledger, tanks: [Fill]) -> List<Spike> {
  spikes = ledger.meter.stretches
    .filter(it => it.spacing >= longest_fine_wait)
    .flat_map(it => flow.spikes_in(ledger, it.steps))
    .filter(it => not is_rise_in_trickle(ledger, it))
  seen = Precedents(ledger, spikes, tanks)
  spikes
    .filter(it => it.steps.count() > 1)
    .flat_map(it => close_refills_in(ledger, it, tanks, seen))
}

// The steps of a spike that each hold a flush, or a top-up that recurs.
fn close_refills_in(ledger: Ledger, spike: Spike, tanks: [Fill], seen: Precedents) -> List<Spike> {
  refills = possible_refills(ledger, spike).filter(it => tanks.any(tank => {
    tank.is_like(it, ledger.meter)
      or (is_top_up_size(it, tank) and recurs(it, seen.top_ups, ledger))
  }))

  // Two steps may instead be one fill that a reading cut in two. They're parted only if fills of
  // their sizes are seen elsewhere, where that can't be so.
  is_one_fill = may_be_cut_fill(ledger, spike, tanks)
    and refills.count(it => seen.has_size(it.volume)) < spike.steps.count()
  if is_one_fill { [] } else { refills }
}

// What single steps hold throughout the slow readings: the `top_ups` that they could be, and the
// `sizes` of those that can't be part of a cut fill.
data Precedents { top_ups: List<Spike>, sizes: Set<Int> }

fn Precedents.new(ledger: Ledger, spikes: [Spike], tanks: [Fill]) -> Precedents {
  var top_ups = List<Spike>(), sizes = Set<Int>()
  for spike in spikes {
    may_be_cut = may_be_cut_fill(ledger, spike, tanks)
    for step in possible_refills(ledger, spike) {
      if tanks.any(tank => is_top_up_size(step, tank)) { top_ups.push(step) }
      if not may_be_cut { sizes.add(step.volume) }
    }
  }

  Precedents { top_ups, sizes }
}

fn Precedents.has_size(self, volume: Int) -> Bool {
  @sizes.any(size => 10 * (size - volume).abs() <= size)
}

// A trickle that speeds up leaves the same amount over in each step, as top-ups would.
fn is_rise_in_trickle(ledger: Ledger, spike: Spike) -> Bool {
  spike.seconds >= 6 * hour and ledger.entries[spike.steps.to - 1].share(:trickle) > 0
}

fn may_be_cut_fill(ledger: Ledger, spike: Spike, tanks: [Fill]) -> Bool {
  spike.steps.count() > 1
    and tanks.any(tank => tank.is_like(spike, ledger.meter) or is_top_up_size(spike, tank))
}

// Each of a spike's steps that could be a refill. A trickle with about as much water in the step
// may be this same toilet, so that's left as it is, and so is a runaway.
fn possible_refills(ledger: Ledger, spike: Spike) -> List<Spike> {
  var steps = List<Spike>()
  for step in spike.steps.from..spike.steps.to {
    (entry, fill) = (ledger.entries[step], Spike(ledger, Steps.one(step)))
    if entry.is_runaway or 4 * entry.share(:trickle) > 3 * fill.volume { continue }
    if account_for(ledger, fill) == :refill { steps.push(fill) }
  }

  steps
}

fn assign_flushes(edit ledger: Ledger, tank: Fill) {
  for spike in flow.all_spikes(ledger) {
    if tank.is_like(spike, ledger.meter) {
      flow.assign_all(edit ledger, spike.steps, account_for(ledger, spike))
    }
  }
}

// Finds the flushes that run into a hand wash or another flush, or sit on top of a long use.
fn assign_hidden_flushes(edit ledger: Ledger, tank: Fill) {
  for spike in flow.all_spikes(ledger) {
    if spike.volume <= tank.volume { continue }
    longest = 2 * (tank.seconds + spike.spacing)
    base = if spike.seconds > longest {
      flow.median(flow.rates_left(ledger, spike.steps))
    } else {
      0.0
    }

    for steps in flow.runs_where(spike.steps, step => flow.rate_left(ledger, step) > 1.05 * base) {
      bump = Spike(ledger, steps)
      extra = bump.volume - flow.volume_at(base, bump.seconds)
      slack = tank.slack(ledger.meter)
      if bump.seconds <= longest and tank.volume - slack <= extra <= 2 * tank.volume + slack {
        is_two_flushes = extra >= 2 * tank.volume - slack
        volume = if is_two_flushes { extra } else { tank.volume }
        flow.peel_top(edit ledger, steps, account_for(ledger, bump), volume)
      }
    }
  }
}

// A leaking tank is topped up long before it's empty, and by the same amount each time. That goes
// on when guests come back, but then it's counted as the toilet's, since it could be a short flush.
// The `close` refills have been taken already, but they still show what recurs.
fn assign_top_ups(edit ledger: Ledger, tank: Fill, close: [Spike]) {
  small = (flow.all_spikes(ledger) + close)
    .filter(it => is_top_up_size(it, tank))
    .sorted_by(it => it.start)
  unattended = small.filter(it => account_for(ledger, it) == :refill)

  var latest: Fill? = none
  for spike in small {
    account = account_for(ledger, spike)
    if account == :refill and recurs(spike, unattended, ledger) {
      latest = Fill(spike, spike.start)
    }

    if latest is some(top_up) and top_up.is_like(spike, ledger.meter) {
      flow.assign_all(edit ledger, spike.steps, account)
    }
  }
}

// Whether there are two more like it within a day.
fn recurs(spike: Spike, others: [Spike], ledger: Ledger) -> Bool {
  from = others.partition_point(it => it.start < spike.start - day)
  to = others.partition_point(it => it.start <= spike.start + day)
  fill = Fill(spike, spike.start)
  var alike = 0
  for other in others[from..to] {
    if fill.is_like(other, ledger.meter) { alike += 1 }
    if alike == 3 { return true }
  }

  false
}
