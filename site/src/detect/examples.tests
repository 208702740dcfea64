import ../helpers { dishes, flush, meter_moving, meter_with, minutes_with, rinse, shower }
import ../rules/house { House }

test "a shower's rate isn't thrown by a flush on top, or a rinse beside it" {
  ledger = Ledger(meter_moving(minutes_with(30, [(2, rinse), (10, shower), (13, flush)])), House {})
  example = learn(ledger, :shower, Steps { from: 0, to: 30 })
  expect example.rate == 8.0 and example.span.seconds() == 480
}

test "a flush in the middle of a cycle isn't learned as one of its fills" {
  volumes = minutes_with(600, [(0, dishes), (30, flush), (33, rinse), (200, dishes), (400, dishes)])
  example = learn(Ledger(meter_moving(volumes), House {}), :dishwasher, Steps { from: 0, to: 60 })
  expect example.fills.map(it => (it.offset, it.volume)) == [(0, 4000), (1200, 3000), (3000, 4000)]
}

test "an example has to be a short stretch with a use in it" {
  ledger = Ledger(meter_moving(minutes_with(300, [(10, flush)])), House {})
  expect learn(ledger, :toilet, Steps { from: 0, to: 10 }) fails Refusal.no_water
  expect learn(ledger, :toilet, Steps { from: 0, to: 241 }) fails Refusal.too_long
  gappy = Ledger(meter_with([(0, 0), (1, 0), (2, 0), (9, 6000)]), House {})
  expect learn(gappy, :toilet, Steps { from: 2, to: 3 }) fails Refusal.in_gap
}
