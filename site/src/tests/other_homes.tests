// Recognition on homes that it wasn't tuned on. If you tune it on these, judge it on other seeds.
import ../detect/analysis
import ../detect/examples { learn }
import ../helpers { roughened }
import ../home_simulation { Fault, Home, simulate_home }
import ../rules/accounts { Account }
import ../rules/clock { Span, hour, minute }
import ../rules/leaks { Kind, find_leaks }
import ../rules/ledger { Ledger }
import ../rules/meter { Meter, Reading }
import ../rules/odd_water { find_stray }

fn explained(home: Home) -> Ledger {
  base = analysis.baseline(home.meter, home.house)
  labels = home.trial_runs.map(((fixture, span)) => learn(base, fixture, home.meter.steps_in(span)))
  analysis.explain(base, labels)
}

const homes = 40

fn seconds_logged(home: Home, span: Span) -> Int {
  steps = home.meter.steps_in(span)
  List
    .filled_by(steps.count(), i => home.meter.seconds(steps.from + i))
    .filter(it => it <= minute)
    .sum()
}

test "a sound home has no leak" {
  set_time_limit(120s)
  expect find_leaks(explained(simulate_home(each(1..=homes), :sound))) == []
}

test "one fault is listed as one leak, with its start and its loss" {
  set_time_limit(120s)
  (fault, kind) = each((Fault.crack, Kind.trickle), (:flapper, :refill), (:burst, :trickle))
  home = simulate_home(each(1..=homes), fault)
  found = find_leaks(explained(home))

  // A gap doesn't count toward a runaway's two hours.
  if seconds_logged(home, home.fault_span) < 2 * hour {
    expect found == []
    return
  }

  expect found.map(it => it.kind) == [kind]
  (leak, began, lost) = (found[0], home.fault_span.start, home.truth[Int(kind.account)])
  expect (leak.volume - lost).abs() * 100 <= 5 * lost
  expect leak.has_stopped == (fault == :burst) and (leak.nonstop is not none) == (fault == :burst)
  if seconds_logged(home, Span { start: began, end: began + 1 }) > 0 {
    expect (leak.span.start - began).abs() <= 30 * minute
  } else {
    expect leak.span.start > began and not leak.is_start_known
  }
}

// The same meter, with a crack that loses this many milliliters an hour.
fn with_crack(meter: Meter, began: Int, hourly: Int) -> Meter {
  Meter.of(meter.readings.map(it => Reading {
    at: it.at,
    total: it.total + max(0, it.at - began) * hourly / hour,
  })) else panic("they're still in order")
}

test "a burst on top of an older crack is listed apart from it, with its own start and loss" {
  set_time_limit(120s)
  home = simulate_home(each(1..=homes), :burst)
  if seconds_logged(home, home.fault_span) < 2 * hour { return }
  [alone] = find_leaks(explained(home)) else panic("there should be one")
  cracked = with_crack(home.meter, home.meter.readings[0].at + 24 * hour, 12_000)
  found = find_leaks(explained(Home { ..home, meter: cracked }))
  expect found.map(it => (it.nonstop is not none, it.has_stopped)) == [(false, false), (true, true)]
  expect (found[1].span.start - alone.span.start).abs() <= minute
  expect (found[1].volume - alone.volume - 200 * alone.watched / minute).abs() * 100 <= alone.volume
}

test "if nobody comes, a home keeps its guests' figures and its leaks, and gains one at most" {
  set_time_limit(120s)
  home = simulate_home(each(1..=10), each(Fault.sound, :crack, :flapper, :burst))
  unticked = explained(home)
  var ticked = copy unticked
  ticked.assume_nobody_comes()
  for step, entry in unticked.entries {
    if not entry.is_vacant { expect ticked.entries[step] == entry }
  }

  found = find_leaks(ticked)
  expect found.filter(it => it.kind != :empty_house) == find_leaks(unticked)

  // Every home has an ice maker, whose water the page had put down to no known reason.
  stray = find_stray(unticked) else panic("there should be some")
  expect found.filter(it => it.kind == :empty_house).map(it => (it.volume, it.span.start))
    == [(stray.volume, stray.first.start)]
  expect find_stray(ticked) is none
}

const gallon = 3785

test "a sound home has no trickle, though its dial counts liters or gallons" {
  set_time_limit(120s)
  home = simulate_home(each(1..=homes), :sound)
  for minutes_apart in [1, 15, 60] {
    for dial_tick in [1000, gallon] {
      rough = roughened(home.meter, minutes_apart, dial_tick)
      expect find_leaks(analysis.baseline(rough, home.house)) == []
    }
  }
}

test "on a gallon dial, a crack that loses two gallons an hour is one leak, and hasn't stopped" {
  set_time_limit(120s)
  home = simulate_home(each(1..=homes), :sound)
  cracked = with_crack(home.meter, home.fault_span.start, 2 * gallon)
  for minutes_apart in [1, 15, 60] {
    found = find_leaks(analysis.baseline(roughened(cracked, minutes_apart, gallon), home.house))
    expect found.map(it => it.has_stopped) == [false]
  }
}

test "a home has its one crack, or no leak, though its logger keeps changing pace" {
  set_time_limit(120s)
  (fault, count) = each((Fault.sound, 0), (:crack, 1))
  home = simulate_home(each(1..=homes), fault)
  kept =
    home.meter.readings.filter(it => it.at % (15 * minute) == 0 or it.at / (34 * hour) % 2 == 0)
  meter = Meter.of(kept) else panic("they're still in order")
  for dial in [meter, roughened(meter, 1, gallon)] {
    expect find_leaks(analysis.baseline(dial, home.house)).size == count
  }
}

test "a sound home has no trickle, though its logger writes only when the dial has moved" {
  set_time_limit(120s)
  home = simulate_home(each(1..=homes), :sound)
  kept = roughened(home.meter, 5, 1).readings.chunks_by(it => it.total).map(it => it[0])
  meter = Meter.of(kept) else panic("they're still in order")
  expect find_leaks(analysis.baseline(meter, home.house)) == []
}

// These are the errors that were measured, in percent and rounded up, so any that grows is noticed.
const fixture_errors: List<(Account, Int, Int)> = [
  (:garden, 5, 24), (:shower, 7, 37), (:washer, 25, 71), (:dishwasher, 25, 54), (:toilet, 5, 11),
  (:tap, 9, 51),
]

test "each fixture's total is no further out than README.md says, on average and at worst" {
  set_time_limit(120s)
  totals = List.filled_by(homes, i => {
    home = simulate_home(i + 1, :sound)
    (explained(home).totals(home.meter.all_steps()), home.truth)
  })

  for (account, average, worst) in fixture_errors {
    errors = totals.map(
      ((found, truth)) => 100.0 * (F64(found[Int(account)]) / F64(truth[Int(account)]) - 1.0).abs()
    )
    expect errors.sum() <= F64(average * homes) and errors.all(it => it <= F64(worst))
  }
}

test "a leaking toilet keeps its refills, though they're like the dishwasher's fills" {
  home = simulate_home(351, :flapper)
  lost = home.truth[Int(Account.refill)]
  expect (find_leaks(explained(home)).sum(it => it.volume) - lost).abs() * 100 <= 5 * lost
}

// Of 500 homes, these show the ways in which a dial that counts half liters misled it.
// README.md has them among its limits.

test "an ice maker that tips a coarse dial passes for refills, but only of a few liters" {
  found = find_leaks(explained(simulate_home(268, :sound)))
  expect found.all(it => it.kind == :refill) and found.sum(it => it.volume) <= 4500
}

test "a leaking toilet is listed first, though a trickle may take much of its water" {
  home = simulate_home(each(337, 351, 367), :flapper)
  leak = find_leaks(explained(home))[0]
  expect leak.kind == :refill and (leak.span.start - home.fault_span.start).abs() <= hour
}

test "a crack is dated to within the hour, though the taps before it look like its first drops" {
  home = simulate_home(each(154, 492), :crack)
  [leak] = find_leaks(explained(home)) else panic("there should be one")
  expect (leak.span.start - home.fault_span.start).abs() <= hour
}
