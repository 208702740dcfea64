import ../helpers { meter_moving, meter_with, vacancy, watering }

test "no more water is assigned than the meter measured" {
  var ledger = Ledger(meter_moving([9000, 500]), House {})
  expect ledger.assign(0, :shower, 8000) == 8000
  expect ledger.assign(0, :toilet, 6000) == 1000
  expect ledger.assign(1, :tap, -5) == 0
  expect ledger.totals(Steps { from: 0, to: 2 }) == [0, 0, 0, 8000, 0, 0, 1000, 0, 500, 0]
}

test "a gap's water stays in the total, and no account can take it" {
  var ledger = Ledger(meter_with([(0, 0), (1, 100), (2, 200), (60, 7200)]), House {})
  for account in Account.all { expect ledger.assign(2, account, 7000) == 0 }
  expect ledger.totals(Steps { from: 0, to: 3 }) == [0, 0, 0, 0, 0, 0, 0, 0, 200, 7000]
}

test "a shower may overlap the watering, but a leak may not" {
  house = House { vacancies: [vacancy("06-01", "06-01")], waterings: [watering("M------", 0, 5)] }
  var ledger = Ledger(meter_moving([20_000]), house)
  expect ledger.assign(0, :trickle, 100) == 0 and ledger.assign(0, :refill, 6000) == 0
  expect ledger.assign(0, :shower, 8000) == 8000
}

test "a refill counts only from the first vacant midnight to the last" {
  house = House { vacancies: [vacancy("06-02", "06-02")] }
  var ledger = Ledger(meter_moving(List.filled(72, 10), minutes_apart: 60), house)
  for step in 0..72 {
    expect (ledger.assign(step, :refill, 10) == 10) == (24 <= step < 48)
  }
}

test "the garden gets water only on its schedule, and for ten minutes on either side" {
  house = House { waterings: [watering("M------", 30, 20)] }
  var ledger = Ledger(meter_moving(List.filled(80, 10)), house)
  for step in 0..80 {
    expect (ledger.assign(step, :garden, 10) == 10) == (20 <= step < 60)
  }
}

test "a step is vacant only if all of it is, though that may take two vacancies" {
  // It's read at noon each day. A vacancy that ends before it begins has no dates.
  meter = meter_with(List.filled_by(7, i => (720 + 1440 * i, 0)))
  house = House {
    vacancies: [vacancy("06-03", "06-04"), vacancy("06-07", "06-05"), vacancy("06-02", "06-02")],
  }

  expect Ledger(meter, house).entries.map(it => it.is_vacant)
    == [false, true, true, false, false, false]
}
