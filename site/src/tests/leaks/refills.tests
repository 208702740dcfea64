// A toilet that refills by itself in the empty house.
import test_tabs { BrowserTab, css }
import ../../detect/analysis
import ../../detect/examples { learn }
import ../../helpers {
  Percent, Use, drip, fills, flow, meter_moving, minutes_with, one_day, roughened, shower, vacancy,
}
import ../../page_helpers {
  cards, headline, label_flush, label_hour, liters, logged, open_labeled, open_pasted, two_flushes,
}
import ../../rules/house { House }
import ../../rules/leaks { Leak, find_leaks }
import ../../rules/meter { Steps }

test "a single refill is a leak, though it may have been a visitor" with test_tabs {
  tab = open_pasted(two_flushes())
  label_flush(tab)
  expect cards(tab) == [
    "A toilet refilling in the empty house",
    "6.0 L · $0.04",
    "Began Tue Jun 2, 10:00. Just one refill, which may have been a visitor. It's too soon to tell if it has stopped.",
  ]
  expect liters(tab)
    == ["Toilet refilling | 6.0", "Toilet | 6.0", "Unexplained | 0.1", "Total | 12.1 L"]
}

fn open_with_top_ups(volume: Int) -> BrowserTab {
  open_labeled(fills(one_day + 5, 2 * one_day, 10, [volume]))
}

test "a tank that keeps topping itself up by 0.8 liters is a leak" with test_tabs {
  tab = open_with_top_ups(800)
  expect tab.texts(css(".suspect h2")) == ["A toilet refilling in the empty house"]
  expect tab.texts(css(".suspect button")) == ["Began Tue Jun 2, 00:05 or earlier"]
  expect liters(tab) == [
    "Toilet refilling | 115.2",
    "Shower | 56.0",
    "Toilet | 6.0",
    "Unexplained | 0.1",
    "Total | 177.3 L",
  ]
  expect tab.count(css(".caveats")) == 0
}

test "top-ups of half a liter are refills" with test_tabs {
  expect liters(open_with_top_ups(500))[0] == "Toilet refilling | 72.0"
}

test "anything less may be an ice maker" with test_tabs {
  tab = open_with_top_ups(400)
  expect headline(tab) == "No leak found so far" and liters(tab).has("Unexplained | 57.7")
}

test "top-ups are still a leak once a dishwasher's fill of their size is labeled" with test_tabs {
  top_ups = fills(one_day + 5, 2 * one_day, 30, [3800])
  tab = open_labeled(top_ups + [(1200, [2500, 1500])])
  label_hour(tab, 20.0, "Dishwasher")
  tab.click("Whole season")
  expect headline(tab) == "1 suspected leak"
  expect liters(tab)[..3] == ["Toilet refilling | 182.4", "Shower | 56.0", "Dishwasher | 4.0"]
}

// A flush at 07:00 on June 1 is labeled, and the house is empty from the next day on.
fn open_with_fills(apart: Int, days: Size, uses: [Use]) -> BrowserTab {
  volumes = minutes_with(days * one_day, uses + [drip, flow(420, 421, 6000)])
  tab = open_pasted(logged(volumes, it => it % apart == 0), vacant: "2026-06-02 to 2026-06-0{days}")
  label_flush(tab)
  tab
}

const refilling = "A toilet refilling in the empty house"
const slow_fills = fills(one_day, 3 * one_day, 120, [6000])

test "a toilet that begins to refill in one quarter hour after another hasn't stopped"
    with test_tabs {
  tab = open_with_fills(15, 6, slow_fills + fills(3 * one_day, 6 * one_day, 20, [6000]))
  expect cards(tab) == [
    refilling,
    "1,440 L · $9.36",
    "Began Tue Jun 2, 00:00 or earlier. 240 refills, about 30 minutes apart. At that rate, 30 more days cost $56.04.",
  ]
  expect liters(tab)
    == ["Toilet refilling | 1,440.0", "Toilet | 6.0", "Unexplained | 0.1", "Total | 1,446.1 L"]
}

test "a toilet that no longer refills has stopped" with test_tabs {
  expect cards(open_with_fills(15, 6, slow_fills)) == [
    refilling,
    "144 L · $0.94",
    "Began Tue Jun 2, 00:00 or earlier. 24 refills, about 2 hours apart. It stopped after Wed Jun 3, 22:15.",
  ]
}

test "a toilet that refills in most steps from the start is listed" with test_tabs {
  (read_each, apart, volume, count, lost) = each(
    (15, 20, 6000, 144, "864.0"),
    (15, 20, 2000, 144, "288.0"),
    (5, 6, 6000, 480, "2,880.0"),
    (60, 75, 6000, 39, "234.0"),
  )
  tab = open_with_fills(read_each, 3, fills(one_day, 3 * one_day, apart, [volume]))
  expect tab.count(css(".suspect")) == 1
  [title, _, story] = cards(tab) else panic("there should be one card")
  expect title == refilling
    and story.contains(". {count} refills,")
    and not story.contains("stopped")
  expect liters(tab)[..2] == ["Toilet refilling | {lost}", "Toilet | 6.0"]
}

const long_vacancy = House { vacancies: [vacancy("06-02", "06-30")] }

// A flush at 07:00 on June 1 is labeled, and then the house is empty.
fn leaks_with_toilet(uses: [Use], tank: List<Int>, days: Size, apart: Int) -> List<Leak> {
  volumes = minutes_with(days * one_day, uses + [drip, (420, tank)])
  base = analysis.baseline(roughened(meter_moving(volumes), apart, 100), long_vacancy)
  toilet = learn(base, :toilet, Steps { from: 420 / apart, to: 480 / apart })
  find_leaks(analysis.explain(base, [toilet]))
}

test "on slow readings, each fill in the empty house is a refill, though the next step has one too" (
  size: Percent,
  part: Percent,
  is_top_up: Bool,
  slack: Percent,
  delay: Percent,
) {
  set_time_limit(120s)
  tank = 4000 + 100 * size
  fill = if is_top_up { (500 + (tank - 500) * part / 100) / 100 * 100 } else { tank }

  // At these waits, a dry step comes too often for the fills to pass for a trickle.
  for (apart, least_wait) in [(5, 6), (15, 19), (60, 75)] {
    wait = least_wait + apart * slack / 50
    uses = fills(one_day + delay, 4 * one_day, wait, [fill])
    found = leaks_with_toilet(uses, [tank], 4, apart)
    expect found.map(it => (it.kind, it.volume, it.has_stopped))
      == [(:refill, uses.size * fill, false)]

    // Top-ups that only ever come in pairs of steps read just as one fill that's cut in two.
    may_be_halves = is_top_up and apart == 60 and wait is 89..=91
    expect found[0].refill_count == uses.size
      or (may_be_halves and 2 * found[0].refill_count == uses.size)
  }
}

test "a fill that a reading cuts in two is still one refill" {
  fill: List<Int> = each([4000, 2000], [3000, 3000], [1000, 1000], [2800, 200])
  (apart, wait) = each((5, 120), (15, 120), (15, 121), (60, 240))
  uses = fills(one_day + 59, 3 * one_day, wait, fill)
  expect leaks_with_toilet(uses, [4000, 2000], 3, apart).map(it => (it.volume, it.refill_count))
    == [(uses.size * fill.sum(), uses.size)]
}

test "quick refills on top of a trickle are found too" {
  uses = fills(one_day, 3 * one_day, 20, [each(2000, 6000)])
  found = leaks_with_toilet(uses + [flow(0, 3 * one_day, 100)], [6000], 3, 15)
  expect found.map(it => (it.kind, it.volume, it.has_stopped))
    == [(:trickle, 432_100, false), (:refill, uses.sum(it => it.1[0]), false)]
}

test "steady water stays a trickle, though each step's is like a fill" {
  uses: List<Use> = each(
    [flow(one_day, 3 * one_day, 400)],
    fills(one_day, 3 * one_day, 8, [6000]),
    [flow(one_day, 3 * one_day, 100), flow(2 * one_day + 600, 3 * one_day, 200)],
    [flow(one_day, 3 * one_day, 1000), flow(2 * one_day, 2 * one_day + 120, 400)],
  )
  expect leaks_with_toilet(uses, [6000], 3, 15).map(it => it.kind) == [:trickle]
}

test "however fast a toilet comes to leak, it has stopped just if it was mended" (
  is_top_up: Bool,
  quickness: Percent,
  has_trickle: Bool,
  is_mended: Bool,
) {
  set_time_limit(120s)
  fill: List<Int> = [if is_top_up { 2000 } else { 6000 }]
  later = if is_mended { [] } else { fills(3 * one_day, 9 * one_day, 3 + quickness, fill) }
  beneath = flow(0, 9 * one_day, if has_trickle { 150 } else { 0 })
  for apart in [1, 5, 15, 60] {
    uses = fills(one_day, 3 * one_day, 180, fill) + later + [beneath]
    found = leaks_with_toilet(uses, [6000], 9, apart).filter(it => it.kind == :refill)
    expect found.map(it => it.has_stopped) == [is_mended]
  }
}

test "a mended toilet has stopped, though a trickle then begins or a cleaner comes" {
  later: List<Use> = each(
    [flow(3 * one_day, 6 * one_day, 100)],
    [(4 * one_day + 600, shower), (5 * one_day + 600, shower)],
  )
  uses = fills(one_day, 3 * one_day, 120, [6000]) + later
  found = leaks_with_toilet(uses, [6000], 6, each(1, 15)).filter(it => it.kind == :refill)
  expect found.map(it => it.has_stopped) == [true]
}
