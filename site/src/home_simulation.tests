// Six weeks at a made-up home, to try recognition on something that it wasn't tuned on. This shares
// no code with the sample. Each seed has its own fixtures, bookings, timer, dial and outages, and
// there's much that the sample lacks: pressure that drops as uses overlap, tanks that fill slowly
// at the end, flushes at night, an ice maker, two garden zones and a timer that drifts.
import random { Rng }
import time { Date }
import ./detect/examples { Fixture }
import ./helpers { at }
import ./rules/accounts { Account, Shares, account_count }
import ./rules/clock { Span, day, hour, minute }
import ./rules/house { House, Vacancy, Watering }
import ./rules/meter { Meter, Reading }

pub type Fault = sound | crack | flapper | burst

// `truth` leaves out the water in gaps, and has refills as the toilet's while guests are in.
pub data Home {
  meter: Meter,
  house: House,
  truth: Shares,
  trial_runs: List<(Fixture, Span)>,
  fault_span: Span,
}

const first_monday = at("03-02 00:00")
const days = 42
const slot = 10

// Milliliters, at this many a minute, from this many minutes into a use.
data Draw { delay: Int = 0, volume: Int, rate: Int }

data Plumbing { tank: Draw, shower_rate: Int, washer: List<Draw>, dishwasher: List<Draw> }

// Times count from the first Monday, and `flow` has the milliliters in each slot of ten seconds.
type World {
  rng: Rng,
  flow: List<Int> = List.filled(days * day / slot, 0),
  is_empty_on: List<Bool> = [],
  outages: List<Span> = [],
  truth: Shares = [0; account_count],
}

pub fn simulate_home(seed: Int, fault: Fault) -> Home {
  var world = World { rng: random.new(seed) }
  plumbing = world.choose_plumbing()
  (spacing, tick) = ([30, 60][world.rng.below(2)], [10, 100, 500][world.rng.below(3)])
  for _ in 0..3 {
    start = world.pick(2 * 1440, (days - 2) * 1440) * minute
    end = start + world.pick(5, 600) * minute
    world.outages.push(Span { start, end })
  }

  vacancies = world.take_bookings()
  house = House { vacancies, waterings: [world.water_garden()] }

  // On the first day, the host runs each fixture by itself, and labels those runs.
  var trial_runs = List<(Fixture, Span)>()
  for i, fixture in Fixture.all {
    start = (9 + 3 * i) * hour
    world.use(plumbing, fixture, start + 5 * minute + 20)
    trial_runs.push((fixture, on_the_calendar(Span { start, end: start + 3 * hour })))
  }

  for date in 1..days {
    if not world.is_empty_on[date] { world.host_guests(plumbing, date) }
    for _ in 0..2 {
      world.draw(:unexplained, world.time_on(date, 0, 23), Draw { volume: 120, rate: 1200 })
    }
  }

  fault_span = on_the_calendar(world.spring(fault, plumbing))
  Home { meter: world.read_meter(spacing, tick), house, truth: world.truth, trial_runs, fault_span }
}

fn on_the_calendar(span: Span) -> Span {
  Span { start: first_monday + span.start, end: first_monday + span.end }
}

fn World.pick(edit self, low: Int, high: Int) -> Int { low + @rng.below(high - low + 1) }

fn World.time_on(edit self, date: Int, first_hour: Int, last_hour: Int) -> Int {
  date * day + @pick(first_hour * hour, last_hour * hour)
}

fn World.choose_plumbing(edit self) -> Plumbing {
  Plumbing {
    tank: Draw { volume: @pick(4500, 13_000), rate: @pick(4000, 10_000) },
    shower_rate: @pick(6000, 12_000),
    washer: @choose_cycle(
      fills: @pick(2, 4),
      least: 12_000,
      most: 40_000,
      rate: @pick(8000, 14_000),
    ),
    dishwasher: @choose_cycle(fills: @pick(3, 5), least: 2500, most: 5000, rate: @pick(2000, 4500)),
  }
}

fn World.choose_cycle(edit self, fills: Int, least: Int, most: Int, rate: Int) -> List<Draw> {
  var cycle = List<Draw>(), delay = 0
  for _ in 0..fills {
    cycle.push(Draw { delay, volume: @pick(least, most), rate })
    delay += @pick(10, 35)
  }

  cycle
}

// Stays of two to nine days, with three to six empty ones between.
fn World.take_bookings(edit self) -> List<Vacancy> {
  var vacancies = List<Vacancy>()
  while @is_empty_on.size < days {
    (booked, empty) = (@pick(2, 9), @pick(3, 6))
    first = first_monday / day + @is_empty_on.size + booked
    vacancies.push(Vacancy {
      first: Date.from_day_number(first),
      last: Date.from_day_number(first + empty - 1),
    })

    @is_empty_on.append(List.filled(booked, false) + List.filled(empty, true))
  }

  vacancies
}

// By the end, the timer's clock is up to eight minutes out.
fn World.water_garden(edit self) -> Watering {
  var weekdays = [false; 7]
  for _ in 0..4 { weekdays[@pick(0, 6)] = true }
  (start, zone_minutes, drift) = (@pick(2 * 60, 7 * 60), @pick(5, 25), @pick(-480, 480))
  zone_rates = [@pick(3000, 20_000), @pick(3000, 20_000)]
  for date in 0..days {
    if not weekdays[date % 7] { continue }
    for zone, rate in zone_rates {
      opens = date * day + (start + zone * zone_minutes) * minute + drift * date / days
      @pour(:garden, Span { start: opens, end: opens + zone_minutes * minute }, rate)
    }
  }

  Watering { weekdays, start, minutes: 2 * zone_minutes }
}

fn World.host_guests(edit self, plumbing: Plumbing, date: Int) {
  for _ in 0..@pick(1, 6) {
    if @rng.chance(0.8) { @use(plumbing, :shower, @time_on(date, 6, 22)) }
    if @rng.chance(0.3) { @use(plumbing, :toilet, @time_on(date, 0, 5)) }
    for _ in 0..@pick(3, 6) { @use(plumbing, :toilet, @time_on(date, 6, 23)) }
    for _ in 0..@pick(4, 10) { @use(plumbing, :tap, @time_on(date, 6, 23)) }
  }

  if @rng.chance(0.5) { @use(plumbing, :washer, @time_on(date, 8, 19)) }
  if @rng.chance(0.7) { @use(plumbing, :dishwasher, @time_on(date, 9, 21)) }
}

fn World.use(edit self, plumbing: Plumbing, fixture: Fixture, start: Int) {
  draws: List<Draw> = match fixture {
    :toilet => [plumbing.tank]
    :shower => [Draw { volume: plumbing.shower_rate * @pick(4, 15), rate: plumbing.shower_rate }]
    :washer => plumbing.washer
    :dishwasher => plumbing.dishwasher
    :tap => [Draw { volume: @pick(500, 3500), rate: @pick(2000, 7000) }]
  }

  pace = @pick(58, 62)
  for it in draws { @draw(fixture.account, start + it.delay * pace, it) }
}

// A flapper or a burst begins on a vacant date, where it can be seen.
fn World.spring(edit self, fault: Fault, plumbing: Plumbing) -> Span {
  var date = @pick(7, 28)
  while fault != :crack and not @is_empty_on[date] { date += 1 }
  start = @time_on(date, 9, 15)
  var end = days * day
  match fault {
    :sound => {}
    :crack => @pour(:trickle, Span { start, end }, @pick(60, 900))
    :burst => {
      end = start + @pick(3 * hour, 8 * hour)
      @pour(:trickle, Span { start, end }, @pick(2000, 30_000))
    }
    :flapper => {
      top_up = Draw { volume: @pick(1000, 3500), rate: plumbing.tank.rate }
      for due in start..end - hour by @pick(15, 120) * minute {
        @draw(if @is_empty_on[due / day] { :refill } else { :toilet }, due, top_up)
      }
    }
  }

  Span { start, end }
}

fn World.draw(edit self, account: Account, start: Int, wanted: Draw) {
  var left = wanted.volume * @pick(96, 104) / 100, now = start
  while left > 0 {
    var volume = wanted.rate * slot / minute
    if @flow[now / slot] > 300 { volume = volume * 85 / 100 }
    if account is :toilet | :refill and left < 600 { volume /= 3 }
    @add(account, now, min(left, volume))
    left -= volume
    now += slot
  }
}

fn World.pour(edit self, account: Account, span: Span, rate: Int) {
  for now in span.start..span.end by slot { @add(account, now, rate * slot / minute) }
}

fn World.add(edit self, account: Account, now: Int, volume: Int) {
  @flow[now / slot] += volume
  if not @outages.any(it => it.start <= now < it.end) { @truth[Int(account)] += volume }
}

fn World.read_meter(self, spacing: Int, tick: Int) -> Meter {
  var readings = List<Reading>(), total = 7_654_321
  for i, volume in @flow {
    now = i * slot
    if now % spacing == 0 and not @outages.any(it => it.start < now < it.end) {
      readings.push(Reading { at: first_monday + now, total: total / tick * tick })
    }

    total += volume
  }

  Meter.of(readings) else panic("the simulated meter only goes forward")
}
