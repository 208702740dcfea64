// A steady trickle, which has to be told from the garden's watering and from busy guests.
import test_tabs { BrowserTab }
import ../../helpers {
  Percent, Use, drip, flow, june, leaks_in, meter_moving, meter_read_at, minutes_with, one_day,
  roughened, watering,
}
import ../../page_helpers { add_watering, cards, liters, logged, open_pasted }
import ../../rules/clock { minute }
import ../../rules/house { House }
import ../../rules/meter { Meter }

const two_weeks = 14 * one_day

// Two weeks of hourly readings, in which the garden is watered from 02:00 to 04:00 each day.
fn open_with_night_watering(uses: [Use]) -> BrowserTab {
  watered = List.filled_by(14, date => flow(date * one_day + 120, date * one_day + 240, 2000))
  tab = open_pasted(
    logged(minutes_with(two_weeks, watered + uses + [drip]), it => it % 60 == 0),
    vacant: "",
  )
  add_watering(tab, "02:00", 120)
  tab
}

test "a trickle stays once the garden's night schedule is given" with test_tabs {
  tab = open_with_night_watering([flow(0, two_weeks, 500)])
  expect cards(tab) == [
    "A steady trickle",
    "8,400 L · $54.60",
    "Began Mon Jun 1, 00:00 or earlier. At last look it lost 720 L a day. At that rate, 30 more days cost $140.40.",
  ]
  expect liters(tab) == [
    "Steady trickle | 8,400.0",
    "Garden watering | 5,040.1",
    "Unexplained | 0.0",
    "Total | 13,440.1 L",
  ]
}

test "guests who use water in every waking hour are no trickle, though the night is watered"
    with test_tabs {
  hours = List.filled_by(14 * 24, i => i).filter(it => it % 24 >= 6)
  tab = open_with_night_watering(hours.map(it => flow(60 * it + 30, 60 * it + 31, 30_000)))
  expect cards(tab) == []
  expect liters(tab) == ["Garden watering | 3,360.1", "Unexplained | 7,560.0", "Total | 10,920.1 L"]
}

// The minutes between two others that the meter reads outside any watering.
fn minutes_unwatered(meter: Meter, house: House, from: Int, to: Int) -> Int {
  List
    .filled_by(meter.step_count(), step => meter.span(step))
    .filter(span => not house.is_watering(span))
    .sum(span => {
      (start, end) = ((span.start - june) / minute, (span.end - june) / minute)
      max(0, min(end, to) - max(start, from))
    })
}

test "two days of steady water are a trickle, wherever the watering falls" (
  speed: Percent,
  delay: Percent,
  timer: Percent,
  length: Percent,
  is_mended: Bool,
) {
  set_time_limit(120s)
  (rate, begins) = (200 + 7 * speed, 120 + 15 * delay)
  last = if is_mended { 5 * one_day } else { (begins + 2 * one_day).ceil_div(60) * 60 }
  ends = if is_mended { begins + 2 * one_day } else { last }
  volumes = minutes_with(last, [drip, flow(begins, ends, rate)])

  // The second program covers the whole night, whatever the first does.
  drawn = watering("MTWTFSS", 14 * timer, 1 + 4 * length)
  for waterings in [[drawn, drawn], [drawn, watering("MTWTFSS", 60, 240)]] {
    for (apart, dial_tick) in [(60, 100), (15, 100), (1, 100), (60, 3785), (1, 3785)] {
      (meter, house) = (roughened(meter_moving(volumes), apart, dial_tick), House { waterings })
      found = leaks_in(meter, house)
      expect found.map(it => it.has_stopped) == [is_mended]

      // Each watering may cost it a step of the dial.
      poured = rate * minutes_unwatered(meter, house, begins, ends)
      expect (found[0].volume - poured).abs() <= poured / 50 + 6 * dial_tick
    }
  }
}

const watered_nightly = House { waterings: [watering("MTWTFSS", 120, 120)] }

test "a reading that's missing each day doesn't let the watering hide a trickle" {
  meter = meter_read_at(
    minutes_with(4 * one_day, [drip, flow(0, 4 * one_day, 500)]),
    it => it % 60 == 0 and it % one_day != 720,
  )
  expect leaks_in(meter, watered_nightly).map(it => (it.volume, it.has_stopped))
    == [(4 * 18 * 30_000, false)]
}

test "busy hours around a watered night are no trickle, unless they go on for two days" {
  hours = each(20, 30, 47)
  volumes = minutes_with(4 * one_day, [drip, flow(12 * 60, (12 + hours) * 60, 500)])
  expect leaks_in(roughened(meter_moving(volumes), 60, 100), watered_nightly) == []
}

test "nor are busy days, if the logger is down each night or the garden is watered for days" {
  volumes = List.filled_by(7 * one_day, i => if i % one_day >= 6 * 60 { 500 } else { 20 })
  by_day = meter_read_at(volumes, it => it % 60 == 0 and not (0 < it % one_day < 7 * 60))
  expect leaks_in(by_day, watered_nightly) == []

  evening = minutes_with(7 * one_day, [drip, flow(15 * 60, one_day, 500)])
  long_watering = House { waterings: [watering("-TW----", 10, 1440)] }
  expect leaks_in(roughened(meter_moving(evening), 60, 100), long_watering) == []
}
