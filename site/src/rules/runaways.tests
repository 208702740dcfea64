import ../helpers { at, meter_moving, meter_read_at, minutes_with, quiet_start, vacancy, watering }
import ./house { House }
import ./ledger { Ledger }
import ./meter { Reading }

// How long a runaway is seen to last, when a dial with this tick is read this often. The flow has
// each minute's milliliters, and there's a quiet hour on either side.
fn minutes_found(flow: [Int], dial_tick: Int, seconds_apart: Int) -> Int {
  var readings = List<Reading>(), total = 0
  for i, volume in List.filled(60, 0) + flow + List.filled(60, 0) + [dial_tick, 0] {
    for second in 0..minute by seconds_apart {
      shown = (total + volume * second / minute) / dial_tick * dial_tick
      readings.push(Reading { at: at("06-01 00:00") + i * minute + second, total: shown })
    }

    total += volume
  }

  logged = Meter.of(readings) else panic("they're in order")
  found = Ledger(logged, House { vacancies: [vacancy("06-01", "06-01")] })
  found.entries.count(it => it.is_runaway) * seconds_apart / minute
}

test "a dial that waits for its next tick isn't a pause" {
  (rate, dial_tick) = (each(1000, 1500, 8000), each(100, 1000, 3790, 10_000))
  found = minutes_found(List.filled(180, rate), dial_tick, each(10, 60))
  expect 180 - 2 * dial_tick.ceil_div(rate) <= found <= 180
}

test "a slower flow is no runaway, though each tick looks fast" {
  expect minutes_found(List.filled(300, 900), each(100, 1000, 3790, 10_000), each(10, 60)) == 0
}

test "a pause that the dial can show is one" {
  flow = List.filled(100, 8000) + [0, 0] + List.filled(100, 8000)
  expect minutes_found(flow, each(100, 1000, 3790), each(10, 60)) == 0
}

test "two uses with three still hours between them are no runaway, though nothing else is logged" {
  logged = meter_moving(minutes_with(24, [(6, [301_400]), (10, [287_700])]), minutes_apart: 60)
  found = Ledger(logged, House { vacancies: [vacancy("06-01", "06-01")] })
  expect found.entries.count(it => it.is_runaway) == 0
}

test "a runaway carries on across a gap that has half of its average so far, less one tick" {
  // It averages 6 liters a minute, since the watering doesn't count, and the gap lasts ten minutes.
  (moved, minutes) = each((29_900, 120), (29_800, 0))
  before = quiet_start + List.filled(30, 2000) + List.filled(21, 40_000) + List.filled(30, 10_000)
  volumes = before + minutes_with(10, [(0, [moved])]) + List.filled(60, 20_000)
  found = Ledger(meter_read_at(volumes, it => not (before.size < it < before.size + 10)), House {
    vacancies: [vacancy("06-01", "06-01")],
    waterings: [watering("M------", 160, 1)],
  })

  expect found.entries.count(it => it.is_runaway) == minutes
}
