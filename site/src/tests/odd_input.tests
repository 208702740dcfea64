// The proofs say nothing about a call that panics, so these tests look for one.
import test_tabs
import time { Date }
import ../chart/calendar
import ../chart/plot { Plot }
import ../detect/analysis
import ../detect/examples { Example, Fixture, learn }
import ../detect/garden
import ../detect/suggestions { suggest }
import ../helpers { at, leaks_in, meter_moving, meter_with, minutes_with, vacancy }
import ../page_helpers { open_two_days }
import ../rules/bill { Bill, Price }
import ../rules/house { House, Vacancy, Watering }
import ../rules/leaks { Kind, find_leaks }
import ../rules/logbook { Amounts, Line, Logbook, parts_in_a_milliliter }
import ../rules/meter { Meter, Reading, Steps }
import ../state/saved
import ../text/report { Finding }

type Choice = Int where 0 <= it < 6

// Some steps that are all alike.
data Spell { seconds: Choice, volume: Choice, count: Choice }

fn meter_of(spells: [Spell]) -> Meter? {
  var last = Reading { at: at("06-01 20:00"), total: 0 }
  var readings: List<Reading> = [last]
  for spell in spells[..min(spells.size, 20)] {
    for _ in 0..[1, 1, 2, 5, 30, 400][spell.count] {
      last.at += [60, 60, 60, 1, 900, 3600][spell.seconds]
      last.total += [0, 0, 1, 300, 6000, 100_000_000][spell.volume]
      readings.push(last)
    }
  }

  Meter.of(readings)
}

// As usage, the longer waits go unmeasured.
fn logbook_of(dial: Meter, amounts: Amounts) -> Logbook {
  lines = List.filled_by(dial.readings.size, i => {
    used = if i < dial.step_count() { dial.volume(i) } else { 0 }
    amount = if amounts == :totals {
      i128(dial.readings[i].total)
    } else {
      parts_in_a_milliliter * used
    }

    Line { at: dial.readings[i].at, amount }
  })

  Logbook.of(amounts, lines, []) else panic("a meter's readings are in order")
}

test "any readings can be labeled and drawn, and the leaks listed hold all the leak water" (
  spells: List<Spell>,
  labels: List<(Fixture, u8, u8)>,
  timer: Watering?,
  price: Price,
  nobody_comes: Bool,
) {
  set_time_limit(120s)
  dial = meter_of(spells) else return
  amounts = each(Amounts.totals, :usage_from)
  book = logbook_of(dial, amounts)
  readings = saved.meter_of(saved.pack(book).unpack()) else panic("nothing is damaged")
  expect readings == if amounts == :totals { dial } else { book.meter() }
  waterings = [timer].filter_map(it => it)
  base = analysis.baseline(readings, House { vacancies: [vacancy("06-02", "06-04")], waterings })

  var learned = List<Example>()
  for (fixture, start, count) in labels[..min(labels.size, 6)] {
    from = start % readings.step_count()
    steps = Steps { from, to: min(from + count + 1, readings.step_count()) }
    _ = (suggest(base, fixture), garden.schedule_like(base, steps))
    learned.push(learn(base, fixture, steps) catch _ { continue })
  }

  var ledger = analysis.explain(base, learned)
  if nobody_comes { ledger.assume_nobody_comes() }
  season = readings.span_of(readings.all_steps())
  _ = (
    Plot(ledger, season).stacked(),
    plot.ticks(season),
    plot.gaps(readings, [readings.all_steps()], season),
    calendar.patches(ledger, calendar.whole_days(season)),
  )

  found = find_leaks(ledger)
  lines = Bill(ledger, readings.all_steps(), price).lines
  for leak in found { _ = Finding(leak, price, :dollar) }
  for kind in Kind.all {
    expect found.filter(it => it.kind == kind).sum(it => it.volume)
      == lines[Int(kind.account)].volume
  }
}

test "no run of clicks and keys breaks the page" with test_tabs {
  set_time_limit(120s)
  tab = open_two_days()
  tab.run_random_steps(120)
  expect tab.is_visible("Water Meter Leak Finder")
}

test "the largest amounts over the longest times don't overflow" {
  (huge, hours) = (400_000_000_000, 2 * 365 * 24)
  last = Date.parse("2028-05-30") else panic("that's a date")
  empty = House { vacancies: [Vacancy { ..vacancy("06-01", "06-01"), last }] }
  two_moves = minutes_with(hours + 48, [(0, [huge]), (hours - 24, [huge])])
  expect leaks_in(meter_moving(two_moves, minutes_apart: 60), empty).map(it => it.volume)
    == [huge, huge]

  before_a_gap = List.filled_by(481, i => (i, i * 2_000_000_000))
  long_gap = meter_with(before_a_gap + [(60 * hours, before_a_gap[480].1)])
  expect leaks_in(long_gap, empty).map(it => it.has_stopped) == [true]
}
