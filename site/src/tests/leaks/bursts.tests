// A burst pipe in the empty house, and any trickle that it comes on top of.
import test_tabs { BrowserTab, css }
import ../../helpers {
  Use, drip, june, leaks_in, meter_moving, minutes_with, one_day, roughened, vacancy,
}
import ../../page_helpers {
  add_watering, cards, headline, liters, logged, open_labeled, open_pasted,
}
import ../../rules/clock { minute }
import ../../rules/house { House }
import ../../rules/meter { Meter }
import ../../text/report { Finding }
import ../../text/wording

const four_days = 4 * one_day

fn open_four_days(uses: [Use]) -> BrowserTab {
  open_pasted(logged(minutes_with(four_days, uses), _ => true), vacant: "2026-06-03 to 2026-06-04")
}

const old_trickle: Use = (0, List.filled(four_days, 100))
const its_outlook = "Began Mon Jun 1, 00:00 or earlier. At last look it lost 144 L a day. At that rate, 30 more days cost $28.08."

test "a burst on top of a trickle has its own card, which says that it's still running"
    with test_tabs {
  tab = open_four_days([old_trickle, (four_days - 240, List.filled(240, 20_000))])
  told =
    "Began Thu Jun 4, 20:00. It averaged 20.1 L a minute. It was still running at the last reading."
  expect cards(tab) == [
    "A steady trickle", "552 L · $3.59", its_outlook,
    "Water running nonstop", "4,824 L · $31.36", told,
  ]
  expect liters(tab).last() == "Total | 5,376.0 L"
  expect tab.texts(css(".flag span")) == ["Steady trickle", "Water running nonstop"]
  expect tab.texts(css(".onset")) == [
    "Steady trickle began Mon Jun 1, 00:00 or earlier",
    "Water running nonstop began Thu Jun 4, 20:00",
  ]
  tab.click("Copy a note for the plumber")
  expect (tab.copied() else "").contains("Water running nonstop (4,824 L · $31.36)\n{told}\n")
}

test "a burst that's over says so, and the trickle goes on" with test_tabs {
  tab = open_four_days([old_trickle, (2 * one_day + 600, List.filled(600, 20_000))])
  expect cards(tab) == [
    "A steady trickle",
    "516 L · $3.35",
    its_outlook,
    "Water running nonstop",
    "12,060 L · $78.39",
    "Began Wed Jun 3, 10:00. It averaged 20.1 L a minute. At last look it lost 28,944 L a day. It stopped after Wed Jun 3, 20:00.",
  ]
  expect liters(tab).last() == "Total | 12,576.0 L"
}

test "a flow that began while guests were in is one leak with its runaway" with test_tabs {
  tab = open_four_days([drip, (one_day, List.filled(3 * one_day, 6000))])
  expect cards(tab) == [
    "Water running nonstop",
    "25,920 L · $168.48",
    "Began Tue Jun 2, 00:00. It averaged 6.0 L a minute. At last look it lost 8,640 L a day. It was still running at the last reading. At that rate, 30 more days cost $1,684.80.",
  ]
}

const two_days_empty = House { vacancies: [vacancy("06-03", "06-04")] }
const trickling = "A steady trickle"
const nonstop = "Water running nonstop"
const still_running = "It was still running at the last reading."

fn findings(meter: Meter, house: House = two_days_empty) -> List<Finding> {
  leaks_in(meter, house).map(leak => Finding(leak, 6.50, :dollar))
}

fn after(minutes: Int) -> Text { wording.moment(june + minutes * minute) }

fn says(finding: Finding, title: Str, start: Int, volume: Int) -> Bool {
  finding.title == title
    and finding.began == "Began {after(start)}"
    and finding.loss.starts_with("{wording.liters(volume)} ·")
}

type Tenths = Int where 1 <= it <= 9
type Extra = Int where 0 <= it <= 300
type Minutes = Int where 0 <= it <= 1200

test "a runaway is apart from a trickle of half its rate or less, and one leak with any other" (
  tenths: Tenths,
  drawn: Extra,
  delay: Minutes,
  length: Minutes,
  is_over: Bool,
) {
  set_time_limit(120s)
  (slow, start) = (100 * tenths, 2 * one_day + delay)
  minutes = if is_over { 120 + length } else { four_days - start }
  for fast in [2 * slow - 100, 2 * slow, 1000 + 100 * drawn].filter(it => it >= 1000) {
    found = findings(meter_moving(minutes_with(four_days, [
      (0, [100]),
      (600, List.filled(four_days - 600, slow)),
      (start, List.filled(minutes, fast - slow)),
    ])))

    (trickled, poured) = ((four_days - 600 - minutes) * slow, minutes * fast)
    if 2 * slow <= fast {
      expect found.size == 2
      expect says(found[0], trickling, 600, trickled) and says(found[1], nonstop, start, poured)
      expect found[0].pattern.starts_with(
        "At last look it lost {wording.liters(one_day * slow)} a day. At that"
      )
      expect found[1].pattern.contains("It stopped after {after(start + minutes)}.") == is_over
    } else {
      expect found.size == 1 and says(found[0], nonstop, 600, trickled + poured)
    }

    burst = found[found.size - 1].pattern
    expect burst.contains("It averaged {wording.liters(fast)} a minute.")
    expect burst.contains(still_running) != is_over
  }
}

test "on any dial, however often it's read, a burst is one card that says if it's still running" (
  drawn: Extra,
  delay: Minutes,
  length: Minutes,
  has_trickle: Bool,
  is_over: Bool,
) {
  set_time_limit(120s)
  (fast, start) = (2000 + 100 * drawn, 2 * one_day + delay)
  minutes = if is_over { 240 + length / 2 } else { four_days - start }

  // It begins and ends partway through a minute. A first small use shows the dial's step.
  burst = [400] + List.filled(minutes - 2, fast) + [if is_over { 400 } else { fast }]
  for dial_tick in [100, 1000, 3785, 10_000] {
    volumes = minutes_with(four_days, [
      (0, [dial_tick]),
      (600, List.filled(four_days - 600, if has_trickle { 400 } else { 0 })),
      (start, burst),
    ])
    for minutes_apart in [1, 15, 60] {
      found = findings(roughened(meter_moving(volumes), minutes_apart, dial_tick))
      expect found.map(it => it.title).join(", ")
        == if has_trickle { "{trickling}, {nonstop}" } else { nonstop }
      expect found[found.size - 1].pattern.contains(still_running) != is_over
      if has_trickle { expect not found[0].pattern.contains("stopped") }
    }
  }
}

fn open_with_burst(start: Int, minutes: Size) -> BrowserTab {
  open_labeled([(start, List.filled(minutes, 8000))])
}

test "a burst in the empty house is a leak, though it flows like the shower" with test_tabs {
  tab = open_with_burst(one_day + 20 * 60, 240)
  expect headline(tab) == "1 suspected leak"
  expect tab.texts(css(".suspect p")) == [
    "Began Tue Jun 2, 20:00. It averaged 8.0 L a minute. It was still running at the last reading.",
  ]
  expect liters(tab) == [
    "Steady trickle | 1,920.0",
    "Shower | 56.0",
    "Toilet | 6.0",
    "Unexplained | 0.1",
    "Total | 1,982.1 L",
  ]
}

test "two hours of it are enough" with test_tabs {
  tab = open_with_burst(one_day + 600, 120)
  expect headline(tab) == "1 suspected leak" and liters(tab)[0] == "Steady trickle | 960.0"
}

test "a burst that was running as the guests left counts from midnight, and may have begun earlier"
    with test_tabs {
  (early, began) = each((0, "Began Tue Jun 2, 00:00"), (60, "Began Tue Jun 2, 00:00 or earlier"))
  tab = open_with_burst(one_day - early, early + 120)
  expect tab.texts(css(".suspect button")) == [began] and liters(tab)[0] == "Steady trickle | 960.0"
}

test "a shorter flow is still a shower, and so is a long one while guests are in" with test_tabs {
  (start, minutes, row) =
    each((one_day + 600, 119, "Shower | 1,008.0"), (600, 240, "Shower | 1,976.0"))
  tab = open_with_burst(start, minutes)
  expect headline(tab) == "No leak found so far" and liters(tab)[0] == row
}

test "four hours of scheduled watering are no burst" with test_tabs {
  tab = open_with_burst(one_day + 20 * 60, 240)
  add_watering(tab, "20:00", 240, days: "-T-----")
  expect headline(tab) == "No leak found so far" and liters(tab)[0] == "Garden watering | 1,920.0"
}
