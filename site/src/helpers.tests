// Made-up water, meters and houses, for any test. page_helpers.tests has the helpers that need a
// page.
import time
import tzdata
import zone { Zone }
import ./detect/analysis
import ./rules/accounts { Account }
import ./rules/clock { minute }
import ./rules/house { House, MinuteOfDay, RunMinutes, Vacancy, Watering }
import ./rules/leaks { Leak, find_leaks }
import ./rules/ledger { Ledger }
import ./rules/meter { Meter, Reading }

// Tests count time in minutes after the start of June.
pub const june = at("06-01 00:00")
pub const one_day = 1440

pub type Percent = Int where 0 <= it <= 100

// Reads a time such as "06-01 05:30", in 2026. The first of June was a Monday.
pub fn at(text: Str) -> Int {
  (time.parse("2026-{text.replace(" ", "T")}:00Z") else panic("that isn't a time")).ms() / 1000
}

pub fn zone_named(name: Str) -> Zone { tzdata.load(name) else panic("that isn't a zone") }

// A meter that's read at these minutes after the start of June, with these totals in milliliters.
pub fn meter_with(readings: [(Int, Int)]) -> Meter {
  Meter.of(readings.map(((minutes, total)) => Reading { at: june + minutes * minute, total }))
    else panic("those readings are out of order")
}

// A meter that's read evenly from the start of June, and moves by these milliliters.
pub fn meter_moving(volumes: [Int], minutes_apart: Int = 1) -> Meter {
  var readings: List<(Int, Int)> = [(0, 500_000)]
  for i, volume in volumes {
    readings.push(((i + 1) * minutes_apart, readings[i].1 + volume))
  }

  meter_with(readings)
}

// A meter that moves by these milliliters each minute. After the start of June, it's read at just
// those minutes that pass the test.
pub fn meter_read_at(volumes: [Int], is_read: fn(Int) -> Bool) -> Meter {
  var readings: List<(Int, Int)> = [(0, 0)], total = 0
  for i, volume in volumes {
    total += volume
    if is_read(i + 1) { readings.push((i + 1, total)) }
  }

  meter_with(readings)
}

// The same water, as a rougher meter would have logged it.
pub fn roughened(meter: Meter, minutes_apart: Int, dial_tick: Int) -> Meter {
  kept = meter.readings.filter(it => it.at % (minutes_apart * minute) == 0)
  Meter.of(kept.map(it => Reading { at: it.at, total: it.total / dial_tick * dial_tick }))
    else panic("they're still in order")
}

// Takes dates such as "06-01".
pub fn vacancy(first: Str, last: Str) -> Vacancy {
  Vacancy { first: date(first), last: date(last) }
}

fn date(text: Str) -> time.Date {
  time.Date.parse("2026-{text}") else panic("that isn't a date")
}

// The house is empty on June 2, and guests come at the end of it.
pub const empty_tuesday = House { vacancies: [vacancy("06-02", "06-02")] }
pub const guests_come = 2 * one_day

// Takes weekdays such as "M-W-F--".
pub fn watering(days: Str, start: MinuteOfDay, minutes: RunMinutes) -> Watering {
  var weekdays = [false; 7]
  for i in 0..7 { weekdays[i] = days[i] != '-' }
  Watering { weekdays, start, minutes }
}

// What an account was given in each step.
pub fn shares_of(ledger: Ledger, account: Account) -> List<Int> {
  ledger.entries.map(it => it.share(account))
}

// Ten days of hourly readings, with guests from the third to the sixth. In each of these hours, 6 L
// is put down to the account.
pub fn leaking(account: Account, hours: [Int]) -> Ledger {
  house = House { vacancies: [vacancy("06-01", "06-02"), vacancy("06-07", "06-10")] }
  volumes = List.filled_by(240, i => if hours.has(i) { 6000 } else { 0 })
  var ledger = Ledger(meter_moving(volumes, minutes_apart: 60), house)
  for step in hours { ledger.assign(step, account, 6000) }
  if account == :refill { ledger.set_refill_starts(hours) }
  ledger
}

// The leaks that are listed with nothing labeled.
pub fn leaks_in(meter: Meter, house: House) -> List<Leak> {
  find_leaks(analysis.explain(analysis.baseline(meter, house), []))
}

pub fn minutes_to_end(leak: Leak) -> Int { (leak.span.end - june) / minute }

// The minute at which some water begins, and its milliliters in one minute after another.
pub type Use = (Int, List<Int>)

// So many milliliters in each minute between two others.
pub fn flow(from: Int, to: Int, rate: Int) -> Use { (from, List.filled(to - from, rate)) }

// The same fill over and over, so many minutes apart.
pub fn fills(from: Int, to: Int, apart: Int, fill: List<Int>) -> List<Use> {
  List.filled_by((to - fill.size - from) / apart + 1, i => (from + i * apart, fill))
}

// Minute-by-minute volumes, in which each use is added from its own first minute on.
pub fn minutes_with(size: Size, uses: [Use]) -> List<Int> {
  var volumes = List.filled(size, 0)
  for (start, use) in uses {
    for i, volume in use { volumes[start + i] += volume }
  }

  volumes
}

pub const flush: List<Int> = [4000, 2000]
pub const rinse: List<Int> = [700, 600]
pub const shower: List<Int> = [3000, 8000, 8000, 8000, 8000, 8000, 8000, 5000]
pub const dishes = minutes_with(52, [(0, [2500, 1500]), (20, [2500, 500]), (50, [2500, 1500])])

// One drip at 01:00 shows that the dial counts in tenths of a liter.
pub const drip: Use = (60, [100])

// Two quiet hours, which begin with such a drip.
pub const quiet_start = minutes_with(120, [(0, [100])])

// A few showers and flushes, from seven in the morning on.
pub fn guests_on(date: Int) -> List<Use> {
  [(430, flush), (455, shower), (700, flush), (1085, shower), (1300, flush)].map(
    ((start, use)) => (date * one_day + start, use)
  )
}
