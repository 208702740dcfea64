// What the host is told when readings are missing between running totals.
import test_tabs { BrowserTab, css }
import ../../helpers { minutes_with, one_day }
import ../../page_helpers { headline, liters, logged, open_pasted }

with test_tabs

fn without_an_afternoon(volumes: [Int]) -> Text {
  logged(volumes, minutes => not (12 * 60 < minutes < 18 * 60))
}

test "a sound house has no leak, though its logger writes only when the dial moves" {
  week = List.filled_by(7 * one_day, i => {
    if i / 60 % 24 is 7 | 9 | 12 | 15 | 18 | 21 and i % 60 < 10 { 8000 } else { 0 }
  })

  tab = open_pasted(logged(week, minutes => minutes == 0 or week[minutes - 1] > 0), vacant: "")
  expect headline(tab) == "No leak found so far"
  expect liters(tab) == ["Unexplained | 3,024.0", "Gap in readings | 336.0", "Total | 3,360.0 L"]
}

test "a trickle carries on across a gap in which the meter kept moving" {
  tab = open_pasted(without_an_afternoon(List.filled(2 * one_day, 200)), vacant: "")
  expect headline(tab) == "1 suspected leak"
  expect liters(tab)
    == ["Steady trickle | 504.0", "Unexplained | 0.0", "Gap in readings | 72.0", "Total | 576.0 L"]
}

test "two short flows with a dry gap between them are no trickle" {
  four_hours = List.filled(240, 200)
  volumes = minutes_with(2 * one_day, [(8 * 60, four_hours), (18 * 60, four_hours)])
  tab = open_pasted(without_an_afternoon(volumes), vacant: "")
  expect headline(tab) == "No leak found so far"
  expect liters(tab) == ["Unexplained | 96.0", "Total | 96.0 L"]
}

test "a trickle is said to have stopped, if the meter then stood still through a long gap" {
  tab = open_pasted(
    without_an_afternoon(minutes_with(19 * 60, [(0, List.filled(720, 200))])),
    vacant: "",
  )
  expect tab.has_text(css(".suspect"), "It stopped after Mon Jun 1, 12:00.")
}

test "a flood in the empty house is pointed out, though the logger was down" {
  volumes = minutes_with(2 * one_day, [(0, [100]), (one_day + 720, List.filled(360, 20_000))])
  tab = open_pasted(logged(volumes, minutes => not (720 < minutes - one_day < 1080)))
  expect tab.has_text(css(".caveats"), "7,200 L flowed during gaps in the readings")
  expect tab.has_text(css(".caveats"), "7,200 L in the empty house, after Tue Jun 2, 12:00.")
}

// The whole liters that the cards beside the headline say were lost, or flowed.
fn liters_pointed_out(tab: BrowserTab) -> Int {
  tab.texts(css(".suspect strong, .caveats p:not(.coarse-dial)")).sum(text => {
    (figure, rest) = text.cut_text(" L ")
    if rest is none { return 0 }
    figure.replace(",", "").cut('.').0.to_int() else panic("that isn't an amount")
  })
}

test "whenever the logger is down, all of a flood in the empty house is pointed out" {
  volumes = minutes_with(2 * one_day, [(one_day + 720, List.filled(360, 20_000))])
  (stops, resumes) = (one_day + each(-60, 700, 730, 900), one_day + each(960, 1070, 1200))
  tab = open_pasted(logged(volumes, minutes => not (stops < minutes < resumes)))
  expect liters_pointed_out(tab) == 7200
}
