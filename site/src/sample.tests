import ./detect/analysis
import ./detect/examples { Fixture, learn }
import ./detect/suggestions { suggest }

test "the sample's meter shows what was poured, and has two gaps" {
  Season { meter, truth } = simulate_season()
  measured = meter.readings[meter.step_count()].total - opening_total
  expect 0 <= truth.sum() - measured < tick
  expect (meter.spacing, meter.tick) == (60, 100)
  expect List.filled_by(meter.step_count(), i => meter.is_gap(i)).count(it => it) == 2
}

fn is_within(percent: Int, found: Int, truth: Int) -> Bool {
  (found - truth).abs() * 100 <= truth * percent
}

test "labeling the first suggestions comes close to what really happened" {
  Season { meter, truth } = simulate_season(seed: each(1..=4))
  base = analysis.baseline(meter, cottage)
  labeled = Fixture.all.map(it => learn(base, it, suggest(base, it)[0]))
  found = analysis.explain(base, labeled).totals(meter.all_steps())

  allowed: List<(Account, Int)> = [
    (:trickle, 2), (:shower, 5), (:garden, 8), (:tap, 5), (:washer, 20), (:dishwasher, 40),
    (:gap, 1),
  ]
  for (account, percent) in allowed {
    expect is_within(percent, found[Int(account)], truth[Int(account)])
  }

  // Refills are counted as the toilet's while guests are in.
  (toilet, refill) = (Int(Account.toilet), Int(Account.refill))
  expect is_within(8, found[toilet] + found[refill], truth[toilet] + truth[refill])
}
