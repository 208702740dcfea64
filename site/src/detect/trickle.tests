import ../helpers { meter_moving, shares_of, watering }
import ../rules/house { House }

fn trickle_in(volumes: [Int], minutes_apart: Int = 1, house: House = House {}) -> List<Int> {
  var ledger = Ledger(meter_moving(volumes, minutes_apart: minutes_apart), house)
  assign_trickles(edit ledger)
  shares_of(ledger, :trickle)
}

test "a trickle is found to the minute, and goes on under a shower" {
  leak = List.filled(100, 0) + List.filled(500, 300) + List.filled(200, 0)
  var volumes = copy leak
  for step in 300..310 { volumes[step] += 8000 }
  expect trickle_in(volumes) == leak
}

test "a trickle is found on a meter that only counts whole liters" {
  leak = List.filled_by(1440, i => if i % 7 == 0 { 1000 } else { 0 })
  expect trickle_in(leak) == leak
}

test "a burst pipe counts too" {
  expect trickle_in(List.filled(600, 30_000)).sum() == 18_000_000
}

test "three hours of filling a hot tub is no trickle" {
  expect trickle_in(List.filled(180, 9000) + List.filled(600, 0)).sum() == 0
}

test "a night of drip irrigation is no trickle once it's scheduled" {
  drip = List.filled(480, 500) + List.filled(600, 0)
  expect trickle_in(drip) == drip
  expect trickle_in(drip, house: House { waterings: [watering("M------", 0, 480)] }).sum() == 0
}

test "on hourly readings, a busy day is a trickle only if the night is wet too" {
  busy = List.filled_by(72, i => if i % 24 >= 6 { 40_000 } else { 0 })
  expect trickle_in(busy, minutes_apart: 60).sum() == 0
  expect trickle_in(busy.map(it => it + 9000), minutes_apart: 60) == List.filled(72, 9000)
}
