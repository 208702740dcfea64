// A burst, and any trickle that it comes on top of.
import test_tabs { BrowserTab, css, open_tab }
import ./helpers { minutes_with }
import ./page_helpers { liters, logged, paste }

const four_days = 4 * 1440

fn open_four_days(uses: [(Int, List<Int>)]) -> BrowserTab {
  tab = open_tab("/")
  paste(tab, logged(minutes_with(four_days, uses), _ => true), vacant: "2026-06-03 to 2026-06-04")
  tab
}

fn cards(tab: BrowserTab) -> List<Text> { tab.texts(css(".suspect :is(h2, strong, p)")) }

const old_trickle: (Int, List<Int>) = (0, List.filled(four_days, 100))
const its_outlook = "Began Mon Jun 1, 00:00 or earlier. At last look it lost 144 L a day. At that rate, 30 more days cost $28.08."

test "a burst on top of a trickle has its own card, which says that it's still running"
    with test_tabs {
  tab = open_four_days([old_trickle, (four_days - 240, List.filled(240, 20_000))])
  told =
    "Began Thu Jun 4, 20:00. It averaged 20.1 L a minute. It was still running at the last reading."
  expect cards(tab) == [
    "A steady trickle", "552 L · $3.59", its_outlook,
    "Water running nonstop", "4,824 L · $31.36", told,
  ]
  expect liters(tab).last() == "Total | 5,376.0 L"
  expect tab.texts(css(".flag span")) == ["Steady trickle", "Water running nonstop"]
  expect tab.texts(css(".onset")) == [
    "Steady trickle began Mon Jun 1, 00:00 or earlier",
    "Water running nonstop began Thu Jun 4, 20:00",
  ]
  tab.click("Copy a note for the plumber")
  expect (tab.copied() else "").contains("Water running nonstop (4,824 L · $31.36)\n{told}\n")
}

test "a burst that's over says so, and the trickle goes on" with test_tabs {
  tab = open_four_days([old_trickle, (2 * 1440 + 600, List.filled(600, 20_000))])
  expect cards(tab) == [
    "A steady trickle",
    "516 L · $3.35",
    its_outlook,
    "Water running nonstop",
    "12,060 L · $78.39",
    "Began Wed Jun 3, 10:00. It averaged 20.1 L a minute. At last look it lost 28,944 L a day. It stopped after Wed Jun 3, 20:00.",
  ]
  expect liters(tab).last() == "Total | 12,576.0 L"
}

test "a flow that began while guests were in is one leak with its runaway" with test_tabs {
  tab = open_four_days([(60, [100]), (1440, List.filled(3 * 1440, 6000))])
  expect cards(tab) == [
    "Water running nonstop",
    "25,920 L · $168.48",
    "Began Tue Jun 2, 00:00. It averaged 6.0 L a minute. At last look it lost 8,640 L a day. It was still running at the last reading. At that rate, 30 more days cost $1,684.80.",
  ]
}
