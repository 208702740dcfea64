import ./detect/analysis
import ./helpers { roughened }
import ./rules/leaks { find_leaks }
import ./detect/examples { Fixture, learn }
import ./detect/suggestions { suggest }

test "the sample's meter shows what was poured, and has two gaps" {
  Season { meter, truth } = simulate_season()
  measured = meter.readings[meter.step_count()].total - opening_total
  expect 0 <= truth.sum() - measured < tick
  expect (meter.spacing, meter.tick) == (60, 100)
  expect List.filled_by(meter.step_count(), i => meter.is_gap(i)).count(it => it) == 2
}

fn is_within(percent: Int, found: Int, truth: Int) -> Bool {
  (found - truth).abs() * 100 <= truth * percent
}

test "labeling the first suggestions comes close to what really happened" {
  Season { meter, truth } = simulate_season(seed: each(1..=4))
  base = analysis.baseline(meter, cottage)
  labeled = Fixture.all.map(it => learn(base, it, suggest(base, it)[0]))
  found = analysis.explain(base, labeled).totals(meter.all_steps())

  allowed: List<(Account, Int)> = [
    (:trickle, 2), (:shower, 5), (:garden, 8), (:tap, 5), (:washer, 20), (:dishwasher, 40),
    (:gap, 1),
  ]
  for (account, percent) in allowed {
    expect is_within(percent, found[Int(account)], truth[Int(account)])
  }

  // Refills are counted as the toilet's while guests are in.
  (toilet, refill) = (Int(Account.toilet), Int(Account.refill))
  expect is_within(8, found[toilet] + found[refill], truth[toilet] + truth[refill])
}

test "a rougher meter still shows the trickle, and raises no false alarm" {
  Season { meter, truth } = simulate_season()
  (minutes_apart, dial_tick) = (each(1, 5, 15, 60), each(100, 1000, 3790))
  found = find_leaks(analysis.baseline(roughened(meter, minutes_apart, dial_tick), cottage))
  (lost, trickle) = (found.sum(it => it.volume), truth[Int(Account.trickle)])

  if minutes_apart < 60 and dial_tick <= 1000 {
    expect found.map(it => it.span.start / day) == [pipe_cracks / day]
    expect is_within(2, lost, trickle)
  } else {
    // To a meter that can't show one refill, the leaking toilet is a trickle too.
    expect found[0].span.start / day == flapper_fails / day
    expect is_within(12, lost, trickle + truth[Int(Account.refill)])
  }
}
