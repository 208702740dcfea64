import ../helpers { meter_moving, meter_read_at, meter_with, one_day, shares_of, vacancy, watering }

test "no more water is assigned than the meter measured" {
  var ledger = Ledger(meter_moving([9000, 500]), House {})
  expect ledger.assign(0, :shower, 8000) == 8000
  expect ledger.assign(0, :toilet, 6000) == 1000
  expect ledger.assign(1, :tap, -5) == 0
  expect ledger.totals(Steps { from: 0, to: 2 }) == [0, 0, 0, 8000, 0, 0, 1000, 0, 0, 500, 0]
}

test "a gap's water stays in the total, and no account can take it" {
  var ledger = Ledger(meter_with([(0, 0), (1, 100), (2, 200), (60, 7200)]), House {})
  for account in Account.all { expect ledger.assign(2, account, 7000) == 0 }
  expect ledger.totals(Steps { from: 0, to: 3 }) == [0, 0, 0, 0, 0, 0, 0, 0, 0, 200, 7000]
}

test "a shower may overlap the watering, but a leak may not" {
  house = House { vacancies: [vacancy("06-01", "06-01")], waterings: [watering("M------", 0, 5)] }
  var ledger = Ledger(meter_moving([20_000]), house)
  expect ledger.assign(0, :trickle, 100) == 0 and ledger.assign(0, :refill, 6000) == 0
  expect ledger.assign(0, :shower, 8000) == 8000
}

test "a refill counts only from the first vacant midnight to the last" {
  house = House { vacancies: [vacancy("06-02", "06-02")] }
  var ledger = Ledger(meter_moving(List.filled(72, 10), minutes_apart: 60), house)
  for step in 0..72 {
    expect (ledger.assign(step, :refill, 10) == 10) == (24 <= step < 48)
  }
}

test "the garden gets water only on its schedule, and for ten minutes on either side" {
  house = House { waterings: [watering("M------", 30, 20)] }
  var ledger = Ledger(meter_moving(List.filled(80, 10)), house)
  for step in 0..80 {
    expect (ledger.assign(step, :garden, 10) == 10) == (20 <= step < 60)
  }
}

test "a step is vacant only if all of it is, though that may take two vacancies" {
  // It's read at noon each day. A vacancy that ends before it begins has no dates.
  meter = meter_with(List.filled_by(7, i => (720 + one_day * i, 0)))
  house = House {
    vacancies: [vacancy("06-03", "06-04"), vacancy("06-07", "06-05"), vacancy("06-02", "06-02")],
  }

  expect Ledger(meter, house).entries.map(it => it.is_vacant)
    == [false, true, true, false, false, false]
}

test "if nobody comes, the empty house takes a fixture's water, but not a leak's or a guest's" {
  house = House { vacancies: [vacancy("06-02", "06-02")] }
  var ledger = Ledger(meter_moving(List.filled(72, 1000), minutes_apart: 60), house)
  for step in [23, 24, 47, 48] {
    ledger.assign(step, :trickle, 100)
    ledger.assign(step, :refill, 200)
    ledger.assign(step, :shower, 300)
  }

  before = copy ledger
  ledger.assume_nobody_comes()
  expect ledger.entries[..24] == before.entries[..24]
    and ledger.entries[48..] == before.entries[48..]
  expect ledger.totals(Steps { from: 24, to: 48 }) == [200, 400, 0, 0, 0, 0, 0, 0, 23_400, 0, 0]
}

test "a gap and a watering keep their water, though nobody comes" {
  house = House { vacancies: [vacancy("06-01", "06-01")], waterings: [watering("M------", 30, 5)] }
  var ledger = Ledger(meter_read_at(List.filled(70, 10), it => not (50 < it < 60)), house)
  ledger.assign(30, :garden, 10)
  ledger.assume_nobody_comes()
  expect shares_of(ledger, :empty_house)
    == List.filled_by(61, step => if 20 <= step < 45 or step == 50 { 0 } else { 10 })
  expect ledger.totals(ledger.meter.all_steps()) == [0, 0, 10, 0, 0, 0, 0, 0, 350, 240, 100]
}

test "the search for fixtures can't put water down to the empty house" {
  var ledger = Ledger(meter_moving([500]), House { vacancies: [vacancy("06-01", "06-01")] })
  expect ledger.assign(0, :empty_house, 500) == 0
}
