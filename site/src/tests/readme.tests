// The example in README.md, and what it says that the page shows.
import test_tabs { css }
import ../page_helpers { breakdown, cards, headline, open_pasted }

const readings = """
  time,liters
  2026-06-01 21:00,1000.0
  2026-06-01 22:00,1062.5
  2026-06-01 23:00,1063.0
  2026-06-02 00:00,1063.0
  2026-06-02 01:00,1063.0
  2026-06-02 02:00,1093.0
  2026-06-02 03:00,1123.0
  2026-06-02 04:00,1153.0
  2026-06-02 05:00,1183.0
  2026-06-02 06:00,1213.0
  2026-06-02 07:00,1243.0
  2026-06-02 08:00,1273.0
  2026-06-02 09:00,1303.0
  """

test "the example in README.md runs as it's shown" with test_tabs {
  tab = open_pasted(readings, vacant: "2026-06-02")
  expect headline(tab) == "1 suspected leak"
  expect cards(tab) == [
    "A steady trickle",
    "240 L · $1.56",
    "Began Tue Jun 2, 01:00. At last look it lost 720 L a day. At that rate, 30 more days cost $140.40.",
  ]
  expect breakdown(tab)
    == ["Steady trickle | 240.0 | $1.56", "Unexplained | 63.0 | $0.41", "Total | 303.0 L | $1.97"]
  expect tab.texts(css(".caveats p")) == [
    "The readings are 60 minutes apart, so one fixture may be taken for another.",
    "A trickle may not show in less than a day of readings.",
    "Label one flush, to check for a toilet that refills by itself.",
  ]
}
