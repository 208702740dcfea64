// Leaks of many sizes, read at many paces. Each is listed with the water that was poured, and has
// stopped just if it was mended.
import ./detect/analysis
import ./helpers {
  at, flush, meter_moving, meter_read_at, minutes_with, roughened, shower, vacancy, watering,
}
import ./rules/clock { minute }
import ./rules/house { House }
import ./rules/leaks { Leak, find_leaks }
import ./rules/meter { Meter }

const one_day = 1440

// Milliliters a minute, from so many minutes after the start of June.
type Use = (Int, List<Int>)

type Percent = Int where 0 <= it <= 100

fn flow(from: Int, to: Int, rate: Int) -> Use { (from, List.filled(to - from, rate)) }

// One drip shows that the dial counts in tenths of a liter.
const drip: Use = (60, [100])

// A few showers and flushes, from seven in the morning on.
fn guests_on(date: Int) -> List<Use> {
  [(430, flush), (455, shower), (700, flush), (1085, shower), (1300, flush)].map(
    ((start, use)) => (date * one_day + start, use)
  )
}

fn leaks_in(meter: Meter, house: House) -> List<Leak> {
  find_leaks(analysis.explain(analysis.baseline(meter, house), []))
}

fn minutes_to_end(leak: Leak) -> Int { (leak.span.end - at("06-01 00:00")) / minute }

const guests_come = 2 * one_day
const empty_tuesday = House { vacancies: [vacancy("06-02", "06-02")] }

test "a burst that runs into a stay keeps its water until it's mended, and only then has stopped" (
  speed: Percent,
  beneath: Percent,
  early: Percent,
  late: Percent,
  is_mended: Bool,
) {
  set_time_limit(120s)
  (rate, slow) = (2000 + 200 * speed, 5 * beneath)
  (begins, ends) = (guests_come - 180 - 7 * early, guests_come + 14 * late)
  last = if is_mended { 4 * one_day + 420 } else { ends / 60 * 60 }
  uses = [drip, flow(0, last, slow), flow(begins, min(ends, last), rate - slow)]
  volumes = minutes_with(5 * one_day, uses + guests_on(2) + guests_on(3))[..last]
  for dial_tick in [100, 3785] {
    for apart in [1, 5, 15, 60] {
      found = leaks_in(roughened(meter_moving(volumes), apart, dial_tick), empty_tuesday)
      bursts = found.filter(it => it.nonstop is not none)
      expect bursts.map(it => it.has_stopped) == [is_mended]

      // Its first and last steps may be missed, and it may take a guest's shower. A drip that's too
      // slow for a trickle may pass for its edge, for up to an hour.
      edge = if 0 < 60 * slow < max(1000, dial_tick) { 60 } else { 10 }
      (burst, minutes) = (bursts[0], min(ends, last) - begins)
      expect (minutes_to_end(burst) - min(ends, last)).abs() <= apart + edge
      expect (burst.volume - minutes * rate).abs() <= (apart + 10) * rate + 130_000
    }
  }
}

test "a burst that has slowed, or a gap or a watering in the stay, doesn't make it stop" {
  (first_rate, apart) = (each(8000, 30_000), each(1, 15, 60))
  last = guests_come + 18 * 60
  volumes = minutes_with(last, [
    drip,
    flow(0, last, 100),
    flow(guests_come - 720, guests_come - 180, first_rate),
    flow(guests_come - 180, last, 8000),
  ])
  meter = meter_read_at(volumes, it => it % apart == 0 and not (120 < it - guests_come < 240))
  found = leaks_in(meter, House { ..empty_tuesday, waterings: [watering("--W----", 370, 40)] })
  expect found.map(it => (it.nonstop is not none, it.has_stopped))
    == [(false, false), (true, false)]

  // The gap keeps two hours of it, and the watering one.
  expect found[1].volume == 540 * (first_rate + 100) + 18 * 60 * 8100
}
