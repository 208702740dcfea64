// Takes a season's water apart, a layer at a time. The surest matches go first, and each layer
// that's peeled away uncovers what overlapped it.
import ../rules/house { House }
import ../rules/ledger { Ledger }
import ../rules/meter { Meter }
import ./bursts
import ./cycles
import ./examples { Example }
import ./fills { Fill }
import ./flow
import ./garden
import ./showers
import ./toilets
import ./trickle

// What can be told with no examples at all.
pub fn baseline(meter: Meter, house: House) -> Ledger {
  claim result.meter == meter and result.house == house and not result.nobody_comes

  var ledger = Ledger(meter, house)
  trickle.assign_trickles(edit ledger)
  bursts.assign_runaways(edit ledger)
  garden.assign_sprinklers(edit ledger)
  ledger
}

pub fn explain(take ledger: Ledger, examples: [Example]) -> Ledger {
  claim result.meter == old ledger.meter and result.house == old ledger.house
  claim result.nobody_comes == old ledger.nobody_comes
  claim result.has_settled_runaways()

  machines = examples.filter(it => it.fixture.has_cycle)
  shower_heads = examples.filter(it => it.fixture == :shower)
  tanks = examples.filter(it => it.fixture == :toilet).map(it => it.fills[0])
  taps = examples.filter(it => it.fixture == :tap).map(it => it.fills[0])

  for may_overlap in [false, true] {
    for machine in machines { cycles.assign_cycles(edit ledger, machine, may_overlap) }
    for shower in shower_heads { showers.assign_showers(edit ledger, shower) }
  }

  toilets.assign_fills(edit ledger, tanks)
  bursts.assign_rest(edit ledger)
  garden.assign_rest(edit ledger)
  for tap in taps { assign_taps(edit ledger, tap) }
  ledger
}

// A tap has no shape of its own, so it takes the small uses that are left while someone is home.
fn assign_taps(edit ledger: Ledger, example: Fill) {
  claim if old ledger.has_settled_runaways() { ledger.has_settled_runaways() }

  for spike in flow.all_spikes(ledger) {
    is_small = spike.volume <= 5 * example.volume and spike.seconds <= 4 * example.seconds
    if is_small and not ledger.entries[spike.steps.from].is_vacant {
      flow.assign_all(edit ledger, spike.steps, :tap)
    }
  }
}
