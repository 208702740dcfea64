import ../helpers { meter_moving, minutes_with, shares_of, watering }
import ../rules/house { House }

test "a flush during the watering is left on top, until nothing else has claimed it" {
  var volumes = List.filled(30, 0) + List.filled(20, 12_000) + List.filled(30, 0)
  volumes[35] += 6000
  volumes[55] = 100  // Without a small use, the dial would seem to count six liters at a time.
  var ledger = Ledger(meter_moving(volumes), House { waterings: [watering("M------", 30, 20)] })
  assign_sprinklers(edit ledger)
  expect shares_of(ledger, :garden).sum() == 240_000 and ledger.unexplained(35) == 6000
  assign_rest(edit ledger)
  expect shares_of(ledger, :garden) == volumes
}

test "one run gives away the timer's other days" {
  volumes =
    List.filled_by(21 * 24, i => if i % 24 == 5 and i / 24 % 7 is 1 | 5 { 300_000 } else { 2000 })
  ledger = Ledger(meter_moving(volumes, minutes_apart: 60), House {})
  expect schedule_like(ledger, Steps { from: 29, to: 30 }) == watering("-T---S-", 300, 60)
  expect schedule_like(ledger, Steps { from: 0, to: 25 }) is none
}

test "a bath just before the timer's ten minutes, or just after, isn't the garden's" {
  bath = List.filled(15, 17_000)
  volumes = minutes_with(80, [(0, [100]), (15, bath), (30, List.filled(20, 17_000)), (50, bath)])
  var ledger = Ledger(meter_moving(volumes), House { waterings: [watering("M------", 30, 20)] })
  assign_sprinklers(edit ledger)
  assign_rest(edit ledger)
  expect shares_of(ledger, :garden) == minutes_with(80, [(20, List.filled(40, 17_000))])
}
