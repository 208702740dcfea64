// Finds an appliance's cycles: the example's fills, at the example's distances.
import ../rules/accounts { Account }
import ../rules/clock { Span, day }
import ../rules/ledger { Ledger }
import ../rules/meter { Steps }
import ./examples { Example, longest_use }
import ./fills { Fill }
import ./flow { Spike }

// A fill either shows as a spike of its own, or is hidden in other water.
type Sighting = alone(Steps) | hidden(steps: Steps, volume: Int)

// `may_overlap` also takes a cycle that has up to two fifths of its fills hidden.
pub fn assign_cycles(edit ledger: Ledger, example: Example, may_overlap: Bool) {
  spikes = possible_fills(ledger, example)
  most_hidden = if may_overlap { example.fills.size * 2 / 5 } else { 0 }
  for spike in spikes {
    for fill in example.fills[..most_hidden + 1] {
      if not fill.is_like(spike, ledger.meter) { continue }
      cycle =
        find_cycle(ledger, spikes, example, spike.start - fill.offset, spike.spacing) else continue
      if cycle.count(it => it is :hidden(_, _)) <= most_hidden {
        assign_cycle(edit ledger, cycle, example.fixture.account)
      }
    }
  }
}

// A cleaner may run a load or two in the empty house. What keeps coming back there is left alone,
// since a leaking toilet's top-ups can have a machine's size and timing.
fn possible_fills(ledger: Ledger, example: Example) -> List<Spike> {
  alike =
    flow.all_spikes(ledger).filter(it => example.fills.any(fill => fill.is_like(it, ledger.meter)))
  while_vacant = alike.filter(it => ledger.entries[it.steps.from].is_vacant)
  alike.filter(
    it => not ledger.entries[it.steps.from].is_vacant or loads_near(it.start, while_vacant) <= 2
  )
}

// How many loads it would take to make the spikes that are within a day of this time.
fn loads_near(at: Int, spikes: [Spike]) -> Int {
  var loads = 0, from = at - day
  while spikes.get(spikes.partition_point(it => it.start < from)) is some(next)
      and next.start <= at + day {
    loads += 1
    from = next.start + longest_use
  }

  loads
}

fn find_cycle(
  ledger: Ledger,
  spikes: [Spike],
  example: Example,
  start: Int,
  spacing: Int,
) -> List<Sighting>? {
  var cycle = List<Sighting>()
  for fill in example.fills {
    cycle.push(try find_fill(ledger, spikes, fill, start, spacing))
  }

  cycle
}

fn find_fill(ledger: Ledger, spikes: [Spike], fill: Fill, start: Int, spacing: Int) -> Sighting? {
  meter = ledger.meter
  if fill.find_in(spikes, start, spacing, meter) is some(i) {
    is_taken = ledger.unexplained(spikes[i].steps.from) == 0
    return if is_taken { none } else { :alone(spikes[i].steps) }
  }

  (due, leeway) = (start + fill.offset, fill.leeway(spacing))
  steps = meter.steps_in(Span { start: due - leeway, end: due + fill.seconds + leeway })
  if flow.volumes_left(ledger, steps).sum() < fill.volume { return none }
  :hidden(steps, fill.volume)
}

fn assign_cycle(edit ledger: Ledger, cycle: [Sighting], account: Account) {
  for sighting in cycle {
    match sighting {
      :alone(steps) => flow.assign_all(edit ledger, steps, account)
      :hidden(steps, volume) => flow.peel_top(edit ledger, steps, account, volume)
    }
  }
}
