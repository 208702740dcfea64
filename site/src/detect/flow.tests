import ../helpers { meter_moving, shares_of }
import ../rules/house { House }

// A shower of 8 liters a minute, with a 6 liter flush in the middle.
const overlap = [0, 3000, 8000, 12_000, 10_000, 8100, 5000, 0, 700]

test "spikes end where the water stops" {
  spikes = all_spikes(Ledger(meter_moving(overlap), House {}))
  expect spikes.map(it => (it.steps.from, it.seconds, it.volume))
    == [(1, 360, 46_100), (8, 60, 700)]
}

test "peeling the bottom leaves the flush" {
  var ledger = Ledger(meter_moving(overlap), House {})
  peel_bottom(edit ledger, Steps { from: 2, to: 6 }, :shower, 8.0)
  expect shares_of(ledger, :unexplained) == [0, 0, 0, 4000, 2000, 0, 0, 0, 700]
}

test "peeling the top leaves the shower" {
  var ledger = Ledger(meter_moving(overlap), House {})
  peel_top(edit ledger, Steps { from: 1, to: 5 }, :toilet, 6000)
  expect shares_of(ledger, :toilet) == [0, 0, 0, 4000, 2000, 0, 0, 0, 0]
}
