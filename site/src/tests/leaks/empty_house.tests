// While "Nobody comes while it's empty" is ticked, any water in the empty house is a leak.
import test_tabs { BrowserTab, css }
import ../../helpers { Use, drip, flush, minutes_with, one_day }
import ../../page_helpers {
  add_watering, breakdown, cards, drag_across, headline, label_flush, label_shower, liters, logged,
  open_pasted, paste,
}

with test_tabs

const box = "Nobody comes while it's empty"
const title = "Water used in the empty house"

const ninety_minutes: Use = (one_day + 600, List.filled(90, 8000))
const morning_shower: Use = (420, List.filled(7, 8000))

fn toggle(tab: BrowserTab) {
  tab.click("House and price")
  tab.click(box)
  tab.click("Save")
}

fn open_ticked(text: Str, vacant: Str = "2026-06-02") -> BrowserTab {
  tab = open_pasted(text, vacant: vacant)
  toggle(tab)
  tab
}

fn three_days_with(uses: [Use]) -> List<Int> { minutes_with(3 * one_day, uses + [drip]) }

fn open_with(uses: [Use], vacant: Str = "2026-06-02") -> BrowserTab {
  open_ticked(logged(three_days_with(uses), _ => true), vacant: vacant)
}

fn has_stray_note(tab: BrowserTab) -> Bool { tab.screen().contains("for no known reason") }

test "an hour and a half of water is a leak, after a reload too, until the box is unticked" {
  tab = open_with([ninety_minutes])
  for _ in 0..2 {
    expect headline(tab) == "1 suspected leak" and not has_stray_note(tab)
    expect cards(tab) == [title, "720 L · $4.68", "Began Tue Jun 2, 10:00."]
    expect liters(tab) == ["Empty house | 720.0", "Unexplained | 0.1", "Total | 720.1 L"]
    tab.reload()
  }

  toggle(tab)
  expect headline(tab) == "No leak found so far" and has_stray_note(tab)
  expect liters(tab) == ["Unexplained | 720.1", "Total | 720.1 L"]
}

test "it's a leak though it's like the labeled shower" {
  tab = open_with([morning_shower, ninety_minutes])
  label_shower(tab)
  expect liters(tab)
    == ["Shower | 56.0", "Empty house | 720.0", "Unexplained | 0.1", "Total | 776.1 L"]
  toggle(tab)
  expect liters(tab) == ["Shower | 776.0", "Unexplained | 0.1", "Total | 776.1 L"]
}

test "a drip that's too slow for a trickle is a leak while the house is empty" {
  tab = open_with([(0, List.filled(3 * one_day, 10))])
  expect cards(tab) == [title, "14.4 L · $0.09", "Began Tue Jun 2, 00:00 or earlier."]
  expect liters(tab) == ["Empty house | 14.4", "Unexplained | 28.9", "Total | 43.3 L"]
}

test "a trickle underneath keeps its water and its card" {
  tab = open_with([ninety_minutes, (0, List.filled(3 * one_day, 200))])
  expect headline(tab) == "2 suspected leaks"
  expect liters(tab)
    == ["Steady trickle | 864.1", "Empty house | 720.0", "Unexplained | 0.0", "Total | 1,584.1 L"]
  ticked = cards(tab)
  toggle(tab)
  expect ticked == cards(tab) + [title, "720 L · $4.68", "Began Tue Jun 2, 10:00."]
}

test "water running nonstop keeps its card, and a selection names just the leak that's in it" {
  tab = open_with([(one_day + 600, List.filled(180, 8000)), (one_day + 1200, [5000])])
  ticked = cards(tab)
  expect ticked[0] == "Water running nonstop" and ticked[1].starts_with("1,440 L")

  drag_across(tab, 43.0 / 72.0, 45.0 / 72.0)
  expect liters(tab) == ["Empty house | 5.0", "Unexplained | 0.0", "Total | 5.0 L"]
  expect tab.texts(css(".onset")) == ["{title} began Tue Jun 2, 20:00"]

  toggle(tab)
  expect ticked == cards(tab) + [title, "5.0 L · $0.03", "Began Tue Jun 2, 20:00."]
}

test "two vacancies have one leak, which leaves out what flowed before midnight" {
  uses: List<Use> = [(one_day - 10, List.filled(20, 8000)), (3 * one_day + 540, [3000])]
  tab = open_ticked(
    logged(minutes_with(5 * one_day, uses + [drip]), _ => true),
    vacant: "2026-06-02\n2026-06-04",
  )
  expect cards(tab) == [title, "83.0 L · $0.54", "Began Tue Jun 2, 00:00 or earlier."]
  expect liters(tab) == ["Empty house | 83.0", "Unexplained | 80.1", "Total | 163.1 L"]
}

test "a wait that's only partly on a vacant date has no leak" {
  tab = open_ticked(
    logged(three_days_with([(one_day + 5, List.filled(10, 8000))]), it => it % 60 == 30)
  )
  expect headline(tab) == "No leak found so far"
  expect liters(tab) == ["Unexplained | 80.1", "Total | 80.1 L"]
}

test "with no vacant date there's no leak" {
  tab = open_with([ninety_minutes], vacant: "")
  expect headline(tab) == "No leak found so far"
  expect liters(tab) == ["Unexplained | 720.1", "Total | 720.1 L"]
}

test "a few drops are a leak, and aren't written as none" {
  (volume, written) = each((1, "0.001"), (40, "0.04"), (50, "0.1"))
  expect cards(open_with([(one_day + 600, [volume])]))
    == [title, "{written} L · $0.00", "Began Tue Jun 2, 10:00."]
}

test "the leak is in both charts and the plumber's note" {
  tab = open_with([ninety_minutes])
  expect tab.texts(css(".plot .flag")) == [title] and tab.count(css(".plot path.empty_house")) == 1
  expect tab.attribute(css(".map .empty_house"), "d") == "M333.3 417H666.7V479H333.3Z"
  tab.click("Taken apart")
  expect tab.texts(css(".lane .name")) == ["Empty house", "Unexplained"]
  tab.click("Copy a note for the plumber")
  expect (tab.copied() else "").contains("{title} (720 L · $4.68)\nBegan Tue Jun 2, 10:00.\n")
}

test "its flag fits a phone, on either side of where flags turn around" {
  tab = open_with([(each(3020, 3030), [5000])], vacant: "2026-06-03")
  tab.resize(360, 740)
  expect tab.is_visible(css(".flag span")) and not tab.overflows_horizontally(css("html"))
  expect tab.bounding_box(css(".flag span")).x >= 0.0
}

test "the garden's timer is a leak only until it's on the schedule" {
  tab = open_with([(one_day + 300, List.filled(10, 20_000)), (one_day + 320, [2000])])
  expect cards(tab) == [title, "202 L · $1.31", "Began Tue Jun 2, 05:00."]
  add_watering(tab, "05:00", 10)
  expect cards(tab) == [title, "2.0 L · $0.01", "Began Tue Jun 2, 05:20."]
  expect liters(tab)
    == ["Garden watering | 200.0", "Empty house | 2.0", "Unexplained | 0.1", "Total | 202.1 L"]
}

test "a gap keeps its water and its note, and is a vacant wait like any other" {
  tab = open_ticked(logged(three_days_with([ninety_minutes]), it => not (590 < it - one_day < 660)))
  expect cards(tab) == [title, "240 L · $1.56", "Began Tue Jun 2, 11:00."]
  expect liters(tab)
    == ["Empty house | 240.0", "Unexplained | 0.1", "Gap in readings | 480.0", "Total | 720.1 L"]
  expect tab.has_text(css(".caveats"), "That includes 480 L in the empty house")
}

test "refills leave the empty house's leak once a flush is labeled" {
  tab = open_with([(420, flush), (one_day + 180, flush), (one_day + 900, flush)])
  expect cards(tab) == [title, "12.0 L · $0.08", "Began Tue Jun 2, 03:00."]
  label_flush(tab)
  expect tab.texts(css(".suspect h2")) == ["A toilet refilling in the empty house"]
  expect liters(tab)
    == ["Toilet refilling | 12.0", "Toilet | 6.0", "Unexplained | 0.1", "Total | 18.1 L"]
}

test "the guests keep their minute of a shower that runs past midnight" {
  tab = open_with([morning_shower, (one_day - 1, morning_shower.1)])
  label_shower(tab)
  drag_across(tab, 20.0 / 72.0, 26.0 / 72.0)
  expect breakdown(tab)[..2] == ["Shower | 8.0 | $0.05", "Empty house | 48.0 | $0.31"]
}

fn is_ticked(tab: BrowserTab) -> Bool {
  tab.click("House and price")
  answer = tab.is_checked(box)
  tab.click("Cancel")
  answer
}

test "the box starts unticked, changes only by Save, outlasts new readings, and isn't the sample's" {
  tab = open_pasted(logged(three_days_with([]), it => it % 60 == 0))
  tab.click("House and price")
  tab.click(box)
  tab.click("Cancel")
  expect not is_ticked(tab)
  toggle(tab)
  paste(tab, logged(minutes_with(2 * one_day, [drip]), it => it % 60 == 0))
  expect is_ticked(tab)
  tab.click("Sample")
  expect not is_ticked(tab)
}

test "notes that were saved before there was a box open with it unticked" {
  tab = open_pasted(logged(three_days_with([ninety_minutes]), _ => true))
  saved = tab.stored(:local, "notes") else panic("the dates were saved")
  older = saved.replace(`,"nobody_comes":false`, "")
  expect not older.contains("nobody_comes")
  tab.store(:local, "notes", older)
  tab.reload()
  expect headline(tab) == "No leak found so far" and has_stray_note(tab) and not is_ticked(tab)
}
