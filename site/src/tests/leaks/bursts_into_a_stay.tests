// A burst pipe that's still running when the guests arrive.
import test_tabs { BrowserTab }
import ../../helpers {
  Percent, drip, empty_tuesday, flow, guests_come, guests_on, leaks_in, meter_moving, meter_read_at,
  minutes_to_end, minutes_with, one_day, roughened, watering,
}
import ../../page_helpers { cards, liters, logged, open_pasted }
import ../../rules/house { House }

// The readings end at 18:00 on June 3, and the burst begins at 20:00 on June 2, which is vacant.
fn open_with_burst(apart: Int, ends: Int) -> BrowserTab {
  volumes = minutes_with(66 * 60, [drip, flow(0, 66 * 60, 50), flow(44 * 60, ends, 8000)])
  open_pasted(logged(volumes, it => it % apart == 0), vacant: "2026-06-02")
}

test "a burst on a small trickle goes on when the guests arrive" with test_tabs {
  tab = open_with_burst(each(60, 15), 66 * 60)
  expect cards(tab) == [
    "A steady trickle",
    "132 L · $0.86",
    "Began Mon Jun 1, 00:00 or earlier. At last look it lost 72.1 L a day. At that rate, 30 more days cost $14.05.",
    "Water running nonstop",
    "10,626 L · $69.07",
    "Began Tue Jun 2, 20:00. It averaged 8.1 L a minute. At last look it lost 11,592 L a day. At that rate, 30 more days cost $2,260.44.",
  ]
  expect liters(tab) == ["Steady trickle | 10,758.1", "Unexplained | 0.0", "Total | 10,758.1 L"]
  tab.click("Copy a note for the plumber")
  note = tab.copied() else ""
  expect note.contains("Water running nonstop (10,626 L") and not note.contains("stopped")
}

test "a burst that ends as the guests arrive has stopped, and the trickle hasn't" with test_tabs {
  expect cards(open_with_burst(each(60, 15), 2 * one_day)) == [
    "A steady trickle",
    "186 L · $1.21",
    "Began Mon Jun 1, 00:00 or earlier. At last look it lost 72.0 L a day. At that rate, 30 more days cost $14.04.",
    "Water running nonstop",
    "1,932 L · $12.56",
    "Began Tue Jun 2, 20:00. It averaged 8.1 L a minute. It stopped after Wed Jun 3, 00:00.",
  ]
}

test "a burst that runs into a stay keeps its water until it's mended, and only then has stopped" (
  speed: Percent,
  beneath: Percent,
  early: Percent,
  late: Percent,
  is_mended: Bool,
) {
  set_time_limit(120s)
  (rate, slow) = (2000 + 200 * speed, 5 * beneath)
  (begins, ends) = (guests_come - 180 - 7 * early, guests_come + 14 * late)
  last = if is_mended { 4 * one_day + 420 } else { ends / 60 * 60 }
  uses = [drip, flow(0, last, slow), flow(begins, min(ends, last), rate - slow)]
  volumes = minutes_with(5 * one_day, uses + guests_on(2) + guests_on(3))[..last]
  for dial_tick in [100, 3785] {
    for apart in [1, 5, 15, 60] {
      found = leaks_in(roughened(meter_moving(volumes), apart, dial_tick), empty_tuesday)
      bursts = found.filter(it => it.nonstop is not none)
      expect bursts.map(it => it.has_stopped) == [is_mended]

      // Its first and last steps may be missed, and it may take a guest's shower in the next. For
      // up to an hour, a coarse dial's tick or a drip that's no trickle may pass for its edge.
      edge = if dial_tick > 100 or 0 < 60 * slow < 1000 { 60 } else { 10 }
      (burst, minutes) = (bursts[0], min(ends, last) - begins)
      expect (minutes_to_end(burst) - min(ends, last)).abs() <= 2 * apart + edge
      expect (burst.volume - minutes * rate).abs() <= (apart + 10) * rate + 130_000
    }
  }
}

test "a burst keeps all of its water in a stay, though its first half hour sets a trickle's rate" {
  volumes = minutes_with(3720, [drip, flow(0, 3720, 50), flow(2250, 3720, 2150)])
  found = leaks_in(roughened(meter_moving(volumes), 60, 100), empty_tuesday)
  expect found.map(it => it.volume) == [111_100, 3_235_500]
}

test "a burst that has slowed, or a gap or a watering in the stay, doesn't make it stop" {
  (first_rate, apart) = (each(8000, 30_000), each(1, 15, 60))
  last = guests_come + 18 * 60
  volumes = minutes_with(last, [
    drip,
    flow(0, last, 100),
    flow(guests_come - 720, guests_come - 180, first_rate),
    flow(guests_come - 180, last, 8000),
  ])
  meter = meter_read_at(volumes, it => it % apart == 0 and not (120 < it - guests_come < 240))
  found = leaks_in(meter, House { ..empty_tuesday, waterings: [watering("--W----", 370, 40)] })
  expect found.map(it => (it.nonstop is not none, it.has_stopped))
    == [(false, false), (true, false)]

  // The gap keeps two hours of it, and the watering one.
  expect found[1].volume == 540 * (first_rate + 100) + 18 * 60 * 8100
}
