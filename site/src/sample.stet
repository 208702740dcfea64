// A made-up summer at a rental cottage, read every minute. It keeps what each fixture really used,
// which the page never looks at, so that tests can mark the page's answers.
import random { Rng }
import time { Date }
import ./rules/accounts { Account, Shares, account_count }
import ./rules/clock { Span, day, hour, minute }
import ./rules/house { House, Vacancy, Watering }
import ./rules/meter { Meter, Reading }

pub data Season { meter: Meter, truth: Shares }

const season = Span { start: midnight(6, 1), end: midnight(8, 24) }
const opening_total = 482_113_400
const tick = 100

const flapper_fails = midnight(6, 24) + 11 * hour + 5 * minute
const pipe_cracks = midnight(7, 14) + 15 * hour + 40 * minute
const crack_widens = midnight(8, 2) + 4 * hour

const outages = [
  Span { start: midnight(7, 3) + 18 * hour, end: midnight(7, 5) + 9 * hour },
  Span { start: midnight(8, 8) + 6 * hour, end: midnight(8, 8) + 13 * hour },
]

const sprinklers = Watering {
  weekdays: [true, false, true, false, true, false, false],
  start: 6 * 60 + 30,
  minutes: 20,
}

pub const cottage = House {
  vacancies: [
    Vacancy { first: date(6, 8), last: date(6, 11) },
    Vacancy { first: date(6, 22), last: date(6, 28) },
    Vacancy { first: date(7, 13), last: date(7, 17) },
    Vacancy { first: date(7, 27), last: date(7, 30) },
    Vacancy { first: date(8, 15), last: date(8, 23) },
  ],
  waterings: [sprinklers],
}

// Each fill's minutes into the cycle, and its liters.
const washer_fills = [(0, 21.0), (24, 15.0), (38, 15.0)]
const dishwasher_fills = [(0, 3.8), (14, 3.4), (52, 3.4), (67, 3.8)]

fn date(month: Int, day_of_month: Int) -> Date {
  Date.of(2026, month, day_of_month) else panic("the sample's dates are real")
}

fn midnight(month: Int, day_of_month: Int) -> Int {
  Int(date(month, day_of_month).day_number()) * day
}

// `flow` has the milliliters that passed in each minute of the season.
type Simulation { rng: Rng, flow: List<Int>, truth: Shares = [0; account_count] }

pub fn simulate_season(seed: Int = 1) -> Season {
  var simulation = Simulation {
    rng: random.new(seed),
    flow: List.filled(season.seconds() / minute, 0),
  }

  for start in season.start..season.end by day {
    is_vacant = cottage.vacancies.any(it => it.span().overlaps(Span { start, end: start + day }))
    if not is_vacant { simulation.host_guests(start) }
    if sprinklers.runs_on(start / day) {
      simulation.draw(:garden, start + sprinklers.start * minute + 20, 250.0, 12.5)
    }
  }

  simulation.spring_leaks()
  Season { meter: read_meter(simulation.flow), truth: simulation.truth }
}

fn Simulation.host_guests(edit self, start: Int) {
  for _ in 0..@rng.between(2, 4) {
    at = if @rng.chance(0.7) { @time_between(start, 6, 9) } else { @time_between(start, 17, 22) }
    @draw(:shower, at, @amount_between(42.0, 105.0), 8.4)
  }

  for _ in 0..@rng.between(11, 18) {
    at = @time_between(start, 6, if @rng.chance(0.3) { 9 } else { 23 })
    @draw(:toilet, at, 6.0, 4.8)
    @draw(:tap, at + @rng.between(40, 420), @amount_between(0.5, 1.4), 3.0)
  }

  for _ in 0..@rng.between(8, 14) {
    @draw(:tap, @time_between(start, 7, 22), @amount_between(0.4, 4.5), @amount_between(1.5, 4.0))
  }

  if @rng.chance(0.6) {
    @run_cycle(:dishwasher, @time_between(start, 19, 22), dishwasher_fills, 2.6)
  }

  if @rng.chance(0.4) {
    @run_cycle(:washer, @time_between(start, 8, 15), washer_fills, 10.5)
  }

  // Someone hoses down a kayak now and then, which matches no fixture.
  if @rng.chance(0.15) {
    @draw(:unexplained, @time_between(start, 14, 18), @amount_between(50.0, 110.0), 15.0)
  }
}

fn Simulation.spring_leaks(edit self) {
  @pour(:trickle, Span { start: pipe_cracks, end: crack_widens }, 0.35)
  @pour(:trickle, Span { start: crack_widens, end: season.end }, 0.62)

  var at = flapper_fails
  while at < season.end - hour {
    @draw(:refill, at, 2.4, 4.8)
    at += @rng.between(35 * minute, 50 * minute)
  }
}

fn Simulation.time_between(edit self, start: Int, first_hour: Int, last_hour: Int) -> Int {
  start + @rng.between(first_hour * hour, last_hour * hour)
}

fn Simulation.amount_between(edit self, low: F64, high: F64) -> F64 {
  low + (high - low) * @rng.float()
}

fn Simulation.run_cycle(edit self, account: Account, start: Int, fills: [(Int, F64)], rate: F64) {
  for (minutes, liters) in fills {
    @draw(account, start + minutes * minute + @rng.between(-40, 40), liters, rate)
  }
}

// Draws about this many liters, at about this many a minute.
fn Simulation.draw(edit self, account: Account, start: Int, liters: F64, usual_rate: F64) {
  rate = usual_rate * @amount_between(0.95, 1.05)
  seconds = (liters * @amount_between(0.97, 1.03) / rate * 60.0).round().to_int_clamped(1, day)
  @pour(account, Span { start, end: start + seconds }, rate)
}

fn Simulation.pour(edit self, account: Account, span: Span, rate: F64) {
  for start in span.start / minute * minute..span.end by minute {
    seconds = min(span.end, start + minute) - max(span.start, start)
    volume = (rate * 1000.0 * F64(seconds) / 60.0).round().to_int_clamped(0, 1_000_000)
    @flow[(start - season.start) / minute] += volume
    is_unseen = outages.any(it => it.start <= start < it.end)
    @truth[Int(if is_unseen { Account.gap } else { account })] += volume
  }
}

fn read_meter(flow: [Int]) -> Meter {
  var total = opening_total
  var readings: List<Reading> = [Reading { at: season.start, total }]
  for i, volume in flow {
    total += volume
    at = season.start + (i + 1) * minute
    if outages.any(it => it.start < at < it.end) { continue }
    readings.push(Reading { at, total: total / tick * tick })
  }

  Meter.of(readings) else panic("the simulated meter only goes forward")
}
