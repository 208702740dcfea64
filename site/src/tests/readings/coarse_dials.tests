// A slow trickle may not move a coarse dial often enough to be found.
import test_tabs { BrowserTab, css, open_tab }
import ../../helpers { june }
import ../../page_helpers { headline, line_at, liters }
import ../../text/wording

with test_tabs

// Four vacant days of hourly readings.
fn open_hourly(unit: Str, total_at: fn(Int) -> Text) -> BrowserTab {
  lines = List.filled_by(97, i => line_at(june + 3600 * i, total_at(i)))
  tab = open_tab("/")
  tab.click("Paste readings")
  tab.paste("Meter readings", lines.join(""))
  tab.type("The meter counts", unit)
  tab.type("Vacant dates", "2026-06-01 to 2026-06-04")
  tab.click("Look for leaks")
  tab
}

fn dial_notes(tab: BrowserTab) -> List<Text> { tab.texts(css(".caveats .coarse-dial")) }

test "a dial of cubic feet comes with a note on the trickles that it may hide" {
  tab = open_hourly("Cubic feet", hours => "{1000 + hours / 3}")
  expect headline(tab) == "No leak found so far" and liters(tab)[0] == "Unexplained | 906.14"
  expect dial_notes(tab)
    == ["The dial moves in steps of 28.3 L, so a trickle of under 340 L a day may not be listed."]
  tab.click("Sample")
  expect dial_notes(tab) == []
}

test "on a dial of over two liters, a trickle is listed unless it's slower than a note allows for" {
  (step, shown, limit) = each((2100, "2.1", "25.2"), (3785, "3.8", "45.4"), (10_000, "10.0", "120"))
  daily_steps = each(3, 11, 12, 13, 17)
  tab = open_hourly(
    "Liters",
    hours => wording.exact_liters(hours * daily_steps / 24 * step, 3).replace(",", ""),
  )
  expect dial_notes(tab) == [
    "The dial moves in steps of {shown} L, so a trickle of under {limit} L a day may not be listed.",
  ]
  if daily_steps >= 12 { expect headline(tab) != "No leak found so far" }
}

test "a dial of two liters needs no note, since a liter an hour is twelve of its steps a day" {
  tab = open_hourly("Liters", hours => "{hours / 2 * 2}")
  expect dial_notes(tab) == [] and headline(tab) == "1 suspected leak"
}
