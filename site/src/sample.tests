test "the sample's meter shows what was poured, and has two gaps" {
  Season { meter, truth } = simulate_season()
  measured = meter.readings[meter.step_count()].total - opening_total
  expect 0 <= truth.sum() - measured < tick
  expect (meter.spacing, meter.tick) == (60, 100)
  expect List.filled_by(meter.step_count(), i => meter.is_gap(i)).count(it => it) == 2
}
