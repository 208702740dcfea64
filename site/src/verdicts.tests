// What the host is told, from the readings that she pastes to the headline and the table.
import test_tabs { BrowserTab, css }
import ./helpers { Use, fills, flush, minutes_with, one_day }
import ./page_helpers {
  add_watering, headline, label_flush, label_hour, label_shower, liters, logged, open_pasted,
}

with test_tabs

fn without_an_afternoon(volumes: [Int]) -> Text {
  logged(volumes, minutes => not (12 * 60 < minutes < 18 * 60))
}

test "a sound house has no leak, though its logger writes only when the dial moves" {
  week = List.filled_by(7 * one_day, i => {
    if i / 60 % 24 is 7 | 9 | 12 | 15 | 18 | 21 and i % 60 < 10 { 8000 } else { 0 }
  })

  tab = open_pasted(logged(week, minutes => minutes == 0 or week[minutes - 1] > 0), vacant: "")
  expect headline(tab) == "No leak found so far"
  expect liters(tab) == ["Unexplained | 3,024.0", "Gap in readings | 336.0", "Total | 3,360.0 L"]
}

test "a trickle carries on across a gap in which the meter kept moving" {
  tab = open_pasted(without_an_afternoon(List.filled(2 * one_day, 200)), vacant: "")
  expect headline(tab) == "1 suspected leak"
  expect liters(tab)
    == ["Steady trickle | 504.0", "Unexplained | 0.0", "Gap in readings | 72.0", "Total | 576.0 L"]
}

test "two short flows with a dry gap between them are no trickle" {
  four_hours = List.filled(240, 200)
  volumes = minutes_with(2 * one_day, [(8 * 60, four_hours), (18 * 60, four_hours)])
  tab = open_pasted(without_an_afternoon(volumes), vacant: "")
  expect headline(tab) == "No leak found so far"
  expect liters(tab) == ["Unexplained | 96.0", "Total | 96.0 L"]
}

test "a trickle is said to have stopped, if the meter then stood still through a long gap" {
  tab = open_pasted(
    without_an_afternoon(minutes_with(19 * 60, [(0, List.filled(720, 200))])),
    vacant: "",
  )
  expect tab.has_text(css(".suspect"), "It stopped after Mon Jun 1, 12:00.")
}

// Monday has a flush and a shower, which are labeled, and a drip. On Tuesday the house is empty.
fn open_labeled(uses: [Use]) -> BrowserTab {
  monday: List<Use> = [(420, flush), (450, List.filled(7, 8000)), (540, [100])]
  tab = open_pasted(logged(minutes_with(2 * one_day, monday + uses), _ => true))
  label_flush(tab)
  label_shower(tab)
  tab
}

fn open_with_top_ups(volume: Int) -> BrowserTab {
  open_labeled(fills(one_day + 5, 2 * one_day, 10, [volume]))
}

test "a tank that keeps topping itself up by 0.8 liters is a leak" {
  tab = open_with_top_ups(800)
  expect tab.texts(css(".suspect h2")) == ["A toilet refilling in the empty house"]
  expect tab.texts(css(".suspect button")) == ["Began Tue Jun 2, 00:05 or earlier"]
  expect liters(tab) == [
    "Toilet refilling | 115.2",
    "Shower | 56.0",
    "Toilet | 6.0",
    "Unexplained | 0.1",
    "Total | 177.3 L",
  ]
  expect tab.count(css(".caveats")) == 0
}

test "top-ups of half a liter are refills" {
  expect liters(open_with_top_ups(500))[0] == "Toilet refilling | 72.0"
}

test "anything less may be an ice maker" {
  tab = open_with_top_ups(400)
  expect headline(tab) == "No leak found so far" and liters(tab).has("Unexplained | 57.7")
}

test "top-ups are still a leak once a dishwasher's fill of their size is labeled" {
  top_ups = fills(one_day + 5, 2 * one_day, 30, [3800])
  tab = open_labeled(top_ups + [(1200, [2500, 1500])])
  label_hour(tab, 20.0, "Dishwasher")
  tab.click("Whole season")
  expect headline(tab) == "1 suspected leak"
  expect liters(tab)[..3] == ["Toilet refilling | 182.4", "Shower | 56.0", "Dishwasher | 4.0"]
}

fn open_with_burst(start: Int, minutes: Size) -> BrowserTab {
  open_labeled([(start, List.filled(minutes, 8000))])
}

test "a burst in the empty house is a leak, though it flows like the shower" {
  tab = open_with_burst(one_day + 20 * 60, 240)
  expect headline(tab) == "1 suspected leak"
  expect tab.texts(css(".suspect p")) == [
    "Began Tue Jun 2, 20:00. It averaged 8.0 L a minute. It was still running at the last reading.",
  ]
  expect liters(tab) == [
    "Steady trickle | 1,920.0",
    "Shower | 56.0",
    "Toilet | 6.0",
    "Unexplained | 0.1",
    "Total | 1,982.1 L",
  ]
}

test "two hours of it are enough" {
  tab = open_with_burst(one_day + 600, 120)
  expect headline(tab) == "1 suspected leak" and liters(tab)[0] == "Steady trickle | 960.0"
}

test "a burst that was running as the guests left counts from midnight, and may have begun earlier" {
  (early, began) = each((0, "Began Tue Jun 2, 00:00"), (60, "Began Tue Jun 2, 00:00 or earlier"))
  tab = open_with_burst(one_day - early, early + 120)
  expect tab.texts(css(".suspect button")) == [began] and liters(tab)[0] == "Steady trickle | 960.0"
}

test "a shorter flow is still a shower, and so is a long one while guests are in" {
  (start, minutes, row) =
    each((one_day + 600, 119, "Shower | 1,008.0"), (600, 240, "Shower | 1,976.0"))
  tab = open_with_burst(start, minutes)
  expect headline(tab) == "No leak found so far" and liters(tab)[0] == row
}

test "four hours of scheduled watering are no burst" {
  tab = open_with_burst(one_day + 20 * 60, 240)
  add_watering(tab, "20:00", 240, days: "-T-----")
  expect headline(tab) == "No leak found so far" and liters(tab)[0] == "Garden watering | 1,920.0"
}

test "a flood in the empty house is pointed out, though the logger was down" {
  volumes = minutes_with(2 * one_day, [(0, [100]), (one_day + 720, List.filled(360, 20_000))])
  tab = open_pasted(logged(volumes, minutes => not (720 < minutes - one_day < 1080)))
  expect tab.has_text(css(".caveats"), "7,200 L flowed during gaps in the readings")
  expect tab.has_text(css(".caveats"), "7,200 L in the empty house, after Tue Jun 2, 12:00.")
}

// The whole liters that the cards beside the headline say were lost, or flowed.
fn liters_pointed_out(tab: BrowserTab) -> Int {
  tab.texts(css(".suspect strong, .caveats p:not(.coarse-dial)")).sum(text => {
    (figure, rest) = text.cut_text(" L ")
    if rest is none { return 0 }
    figure.replace(",", "").cut('.').0.to_int() else panic("that isn't an amount")
  })
}

test "whenever the logger is down, all of a flood in the empty house is pointed out" {
  volumes = minutes_with(2 * one_day, [(one_day + 720, List.filled(360, 20_000))])
  (stops, resumes) = (one_day + each(-60, 700, 730, 900), one_day + each(960, 1070, 1200))
  tab = open_pasted(logged(volumes, minutes => not (stops < minutes < resumes)))
  expect liters_pointed_out(tab) == 7200
}
