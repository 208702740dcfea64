// A runaway may come on top of a trickle, and the ledger keeps their water in one account. To tell
// them apart, each step is put in a layer, whose leak has all of that step's water. A plain trickle
// is in layer 0. A runaway is above whatever runs at half its rate or less, and hides it.
import ./clock { hour }
import ./ledger { Ledger }
import ./meter { Meter, Steps }
import ./rates { Rate }
import ./runaways { Runaway }

// A flow that isn't seen for this long has stopped.
pub const longest_pause = 6 * hour

// How fast the runaways in these steps lost water, on average.
pub fn runaway_rate(ledger: Ledger, parts: [Steps]) -> Rate {
  Rate.over(ledger.meter, parts, step => {
    entry = ledger.entries[step]
    if entry.is_runaway { entry.volume - entry.share(:refill) } else { none }
  })
}

// Its last hour may hold only its edge, so this is the faster of its last two.
pub fn latest_rate(ledger: Ledger, runaway: Runaway) -> Rate {
  (last, _) = ledger.meter.hours_beside(Steps { from: runaway.steps.to, to: runaway.steps.to })
  (earlier, _) = ledger.meter.hours_beside(last)
  [last, earlier]
      .map(it => runaway_rate(ledger, [it]))
      .filter(it => it.seconds > 0)
      .max_by(it => it.volume_in(hour))
    else panic("a runaway ends with a step of its own")
}

// The rate that the water after a runaway is compared with. It's the average, unless the runaway
// had slowed by the time that guests came.
pub fn onward_rate(ledger: Ledger, runaway: Runaway) -> Rate {
  (average, latest) = (runaway_rate(ledger, [runaway.steps]), latest_rate(ledger, runaway))
  has_slowed = latest.volume_in(hour) < average.volume_in(hour)
  if runaway.ending == :guests and has_slowed { latest } else { average }
}

data Flow { steps: Steps, rate: Rate, onward: Rate }

pub fn layers_of(ledger: Ledger) -> List<Int> {
  claim result.size == ledger.entries.size

  var layers = List.filled(ledger.entries.size, 0)
  if ledger.runaways.is_empty() { return layers }
  flows = ledger.runaways
    .map(it => Flow {
      steps: it.steps,
      rate: runaway_rate(ledger, [it.steps]),
      onward: onward_rate(ledger, it),
    })
    .sorted_by(it => it.rate.volume * hour / it.rate.seconds)

  for i, flow in reverse flows {
    if layers[flow.steps.from] > 0 { continue }
    layers[flow.steps.from..flow.steps.to].fill(i + 1)
    spread(ledger, edit layers, flows, flow, -1)
    spread(ledger, edit layers, flows, Flow { ..flow, rate: flow.onward }, 1)
  }

  for steps in trickles_left(ledger, layers) { join_if_edges(ledger, edit layers, steps) }
  layers
}

// Follows a runaway outward, and adds to its layer whatever runs at over half of its rate.
fn spread(ledger: Ledger, edit layers: List<Int>, flows: [Flow], flow: Flow, direction: Int) {
  (meter, layer) = (ledger.meter, layers[flow.steps.from])
  var step = flow.steps.from, passed = List<Int>(), waited = 0, dry_seconds = 0, lead = i128(0)
  while 0 <= step + direction < layers.size and waited < longest_pause {
    step += direction
    if layers[step] >= layer or meter.is_unmeasured(step) { continue }
    (entry, seconds) = (ledger.entries[step], meter.seconds(step))
    if entry.is_runaway {
      other = flows.first_where(it => it.steps.has(step)) else panic("each runaway is a flow")
      if flow.rate.lead_over_half(other.rate.volume, other.rate.seconds) <= 0 { return }
      layers[other.steps.from..other.steps.to].fill(layer)
      (passed, waited, dry_seconds, lead) = ([], 0, 0, 0)
    } else if entry.permits(:trickle) {
      // A dial that waits for a tick or two may be counting a slow flow. Any longer is a pause,
      // which says nothing about the rate.
      volume = entry.share(:trickle)
      if volume > 0 or flow.rate.lead_over_half(2 * meter.tick, dry_seconds) > 0 {
        lead += flow.rate.lead_over_half(volume, seconds)
      }

      dry_seconds = if volume > 0 { 0 } else { dry_seconds + seconds }
      waited += seconds
      passed.push(step)
      if lead > 0 {
        for fast in passed { layers[fast] = layer }
        (passed, waited, lead) = ([], 0, 0)
      }
    } else if entry.is_gap and not flow.rate.may_cross(meter, step) {
      waited += seconds
    }
  }
}

// The steps in which each trickle of layer 0 has water.
fn trickles_left(ledger: Ledger, layers: [Int]) -> List<List<Int>> {
  var trickles = List<List<Int>>(), silence = longest_pause
  for step, entry in ledger.entries {
    if layers[step] > 0 or entry.is_watering { continue }
    if entry.share(:trickle) == 0 {
      silence += ledger.meter.seconds(step)
      continue
    }

    if silence >= longest_pause { trickles.push([]) }
    trickles[trickles.size - 1].push(step)
    silence = 0
  }

  trickles
}

// A runaway begins and ends partway through a step, and a use may touch it. So water that's never
// more than an hour's readings from one is just its edge, and no trickle.
fn join_if_edges(ledger: Ledger, edit layers: List<Int>, steps: [Int]) {
  var nearest = List<Int>()
  for step in steps {
    nearest.push(layer_near(ledger.meter, layers, step) else return)
  }

  for i, step in steps { layers[step] = nearest[i] }
}

fn layer_near(meter: Meter, layers: [Int], step: Int) -> Int? {
  (before, after) = meter.hours_beside(Steps.one(step))
  for distance in 1..=max(before.count(), after.count()) {
    for other in [step - distance, step + distance] {
      if before.from <= other < after.to and layers[other] > 0 { return layers[other] }
    }
  }

  none
}
