import ../helpers { at, flow, leaks_in, meter_read_at, minutes_with, vacancy, watering }
import ./house { House, Watering }
import ./leaks { Leak }

// Six days, of which the middle four are vacant, from hour 24 to hour 120. Each flow has the hours
// that it runs between, and its milliliters a minute. There are no readings between those of `gap`.
fn leaks_from(
  flows: [(Int, Int, Int)],
  gap: (Int, Int) = (0, 0),
  timers: [Watering] = [],
  hours: Size = 144,
) -> List<Leak> {
  uses = flows.map(((from, to, rate)) => flow(60 * from, 60 * to, rate))
  volumes = minutes_with(60 * hours, [(0, List.filled(1, 100))] + uses)
  logged = meter_read_at(volumes, it => not (60 * gap.0 < it < 60 * gap.1))
  house = House { vacancies: [vacancy("06-02", "06-05")], waterings: timers }
  leaks_in(logged, house)
}

// Each leak's first and last hour, its liters, and its runaways' milliliters a minute.
fn outline(found: [Leak]) -> List<(Int, Int, Int, Int)> {
  start = at("06-01 00:00")
  found.map(
    it => (
      (it.span.start - start) / hour,
      (it.span.end - start) / hour,
      it.volume / 1000,
      it.nonstop.map(nonstop => 60 * nonstop.rate.volume / nonstop.rate.seconds) else 0,
    )
  )
}

test "a burst on a trickle keeps the hours that it ran while guests were in" {
  (from, to) = each((20, 30), (116, 126))
  expect outline(leaks_from([(2, 144, 100), (from, to, 9900)]))
    == [(2, 144, 792, 0), (from, to, 6000, 10_000)]
}

test "a burst on a trickle that's first seen as the guests leave may have begun earlier" {
  (from, is_known) = each((23, false), (24, true))
  expect leaks_from([(2, 144, 100), (from, 26, 9900)])[1].is_start_known == is_known
}

test "a gap or a watering in a burst keeps its water, and splits neither leak" {
  flows = [(2, 144, 100), (40, 60, 9900)]
  expect outline(leaks_from(flows, gap: (45, 55))) == [(2, 144, 732, 0), (40, 60, 6000, 10_000)]
  expect outline(leaks_from(flows, timers: [watering("-T-----", 20 * 60, 100)]))
    == [(2, 144, 732, 0), (40, 60, 10_800, 10_000)]
}

test "a runaway's hours don't count toward a trickle's having stopped, though those around it do" {
  (trickle_ends, has_stopped) = each((40, false), (38, false), (37, true))
  found = leaks_from([(2, trickle_ends, 100), (40, 60, 10_000)], hours: 63)
  expect found.size == 2 and found[0].has_stopped == has_stopped
}

test "a trickle's daily loss is known after days of a runaway" {
  found = leaks_from([(2, 101, 100), (28, 100, 9900)], hours: 101)
  expect outline(found) == [(2, 101, 162, 0), (28, 100, 43_200, 10_000)]
  expect found[0].daily_volume == 144_000 and not found[0].has_stopped
}

test "a trickle that's first seen as a runaway ends may have begun earlier" {
  found = leaks_from([(40, 50, 10_000), (50, 144, 100)])
  expect found.map(it => it.is_start_known) == [true, false]
}

test "like runaways are one leak until six hours part them, and a trickle has the water between" {
  expect outline(leaks_from([(2, 144, 100), (40, 43, 7900), (48, 51, 11_900)]))
    == [(2, 144, 816, 0), (40, 51, 3600, 10_000)]
  expect outline(leaks_from([(2, 144, 100), (40, 43, 7900), (49, 52, 11_900)]))
    == [(2, 144, 816, 0), (40, 43, 1440, 8000), (49, 52, 2160, 12_000)]
  expect outline(leaks_from([(40, 43, 8000), (48, 51, 12_000)])) == [(40, 51, 3600, 10_000)]
}

test "a trickle that joins a slow runaway is still apart from a fast one" {
  found =
    leaks_from([(2, 100, 800), (30, 40, 400), (60, 70, 19_200), (97, 100, 19_200)], hours: 100)
  expect outline(found) == [(2, 97, 4320, 1200), (60, 70, 12_000, 20_000), (97, 100, 3600, 20_000)]
  expect found.map(it => it.nonstop?.is_still_running) == [false, false, true]
  expect found.map(it => it.has_stopped) == [false, true, false]
}

test "a fast trickle joins a runaway across a pause of under six hours" {
  expect outline(leaks_from([(2, 20, 6000), (25, 28, 8000)])) == [(2, 28, 7920, 8000)]
  expect outline(leaks_from([(2, 20, 6000), (26, 29, 8000)]))
    == [(2, 20, 6480, 0), (26, 29, 1440, 8000)]
}

test "a runaway reaches the last reading across a gap or a watering, unless that shows it to end" {
  (ends, is_still_running) = each((48, true), (44, false))
  in_gap = leaks_from([(30, ends, 8000)], gap: (43, 48), hours: 48)
  in_watering =
    leaks_from([(30, ends, 8000)], timers: [watering("-T-----", 19 * 60, 300)], hours: 48)
  for found in [in_gap, in_watering] {
    expect found.map(it => it.nonstop?.is_still_running) == [is_still_running]
  }
}
