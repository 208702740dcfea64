// A toilet that refills by itself in the empty house.
import test_tabs { BrowserTab, css }
import ../../helpers { fills, one_day }
import ../../page_helpers { headline, label_hour, liters, open_labeled }

fn open_with_top_ups(volume: Int) -> BrowserTab {
  open_labeled(fills(one_day + 5, 2 * one_day, 10, [volume]))
}

test "a tank that keeps topping itself up by 0.8 liters is a leak" with test_tabs {
  tab = open_with_top_ups(800)
  expect tab.texts(css(".suspect h2")) == ["A toilet refilling in the empty house"]
  expect tab.texts(css(".suspect button")) == ["Began Tue Jun 2, 00:05 or earlier"]
  expect liters(tab) == [
    "Toilet refilling | 115.2",
    "Shower | 56.0",
    "Toilet | 6.0",
    "Unexplained | 0.1",
    "Total | 177.3 L",
  ]
  expect tab.count(css(".caveats")) == 0
}

test "top-ups of half a liter are refills" with test_tabs {
  expect liters(open_with_top_ups(500))[0] == "Toilet refilling | 72.0"
}

test "anything less may be an ice maker" with test_tabs {
  tab = open_with_top_ups(400)
  expect headline(tab) == "No leak found so far" and liters(tab).has("Unexplained | 57.7")
}

test "top-ups are still a leak once a dishwasher's fill of their size is labeled" with test_tabs {
  top_ups = fills(one_day + 5, 2 * one_day, 30, [3800])
  tab = open_labeled(top_ups + [(1200, [2500, 1500])])
  label_hour(tab, 20.0, "Dishwasher")
  tab.click("Whole season")
  expect headline(tab) == "1 suspected leak"
  expect liters(tab)[..3] == ["Toilet refilling | 182.4", "Shower | 56.0", "Dishwasher | 4.0"]
}
