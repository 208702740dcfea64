// Readings that are added to those that are saved.
import test_tabs { BrowserTab, open_tab }
import ../../helpers { one_day }
import ../../page_helpers {
  add, breakdown, cards, fill_in_watering, label_flush, liters, minute_lines, offer, open_two_days,
  paste, preview, sensor_export,
}

with test_tabs

// The meter gains 0.2 L a minute, until a repair at 09:00 on June 3.
fn totals(from: Int, to: Int) -> Text {
  minute_lines(from, to + 1, i => {
    tenths = 10_000 + 2 * min(i, 2 * one_day + 540)
    "{tenths / 10}.{tenths % 10}"
  })
}

fn first_piece() -> Text { totals(0, 2 * one_day) }

fn second_piece() -> Text { totals(one_day + 720, 4 * one_day) }

fn expect_repaired(tab: BrowserTab) {
  expect cards(tab) == [
    "A steady trickle",
    "684 L · $4.45",
    "Began Mon Jun 1, 00:00 or earlier. At last look it lost 288 L a day. It stopped after Wed Jun 3, 09:00.",
  ]
  expect liters(tab).last() == "Total | 684.0 L"
}

test "adding is offered once there are readings, and the preview says what it would make" {
  tab = open_tab("/")
  offer(tab, first_piece())
  expect not tab.is_visible("Add to my readings")
  tab.click("Look for leaks")
  offer(tab, second_piece())
  expect tab.is_checked("Add to my readings") and not tab.is_checked("Replace them")
  expect preview(tab)
    == "2,880 new lines, and 721 that you already have. That makes 684 L in all, over Jun 1 – Jun 4, 2026, with 0.0 L in gaps."
}

test "a repair is seen to have held, in either order, and however often a piece is added" {
  pieces = each([first_piece(), second_piece()], [second_piece(), first_piece()])
  tab = open_tab("/")
  for piece in pieces { add(tab, piece) }
  expect_repaired(tab)
  tab.reload()
  expect_repaired(tab)
  for piece in pieces {
    add(tab, piece)
    expect_repaired(tab)
  }
}

test "what doesn't go with the saved readings is refused, and one line that does is enough" {
  tab = open_tab("/")
  for piece in [first_piece(), second_piece()] { add(tab, piece) }
  before = tab.stored(:local, "readings")
  for (line, amounts, why) in [
    ("2026-06-01 12:00,1145", "Running totals", "Line 1 contradicts the amount that's saved"),
    ("2026-06-05 06:00,1600", "Running totals", "The meter runs backward at line 1."),
    ("2029-07-01 00:00,1700", "Running totals", "Line 1 would bring your readings to over three"),
    ("2026-06-05 06:00,1", "Usage from each time", "Your saved readings are running totals"),
  ] {
    offer(tab, line)
    tab.type("The amounts are", amounts)
    expect preview(tab).starts_with(why) and tab.is_disabled("Look for leaks")
    tab.click("Cancel")
  }

  expect tab.stored(:local, "readings") == before and liters(tab).last() == "Total | 684.0 L"
  offer(tab, "2026-06-05 06:00,1700")
  expect preview(tab).starts_with("1 new line, and 0 that")
    and preview(tab).ends_with("16.0 L in gaps.")
  tab.click("Look for leaks")
  expect liters(tab)[2..] == ["Gap in readings | 16.0", "Total | 700.0 L"]
  paste(tab, sensor_export)
  expect liters(tab).last() == "Total | 10.5 L"
}

test "readings that were saved before there were kinds are running totals" {
  tab = open_tab("/")
  tab.store(:local, "readings", `{"seconds":[1780272000,60],"volumes":[1000000,2000]}`)
  tab.store(:local, "source", `"own"`)
  tab.reload()
  add(tab, "2026-06-01 00:01,1002\n2026-06-01 00:02,1005")
  expect liters(tab) == ["Unexplained | 5.0", "Total | 5.0 L"]
}

test "labels, dates, the schedule and the price are kept, and the sample is never touched" {
  tab = open_two_days()
  label_flush(tab)
  tab.click("House and price")
  fill_in_watering(tab, "05:00", 10)
  tab.type("Price of 1,000 liters", "10")
  tab.click("Save")
  own = breakdown(tab)
  tab.click("Sample")
  sample = breakdown(tab)
  add(tab, "2026-05-31 23:59,1000")
  expect breakdown(tab) == own and own.any(it => it.starts_with("Toilet refilling"))
  tab.click("Sample")
  expect breakdown(tab) == sample
}

test "two tabs that add at once keep each other's lines, unless they disagree" {
  (first, second) = (open_tab("/"), open_tab("/"))
  if each(true, false) { add(first, totals(10, 20)) }
  offer(first, totals(0, 10))
  offer(second, totals(10, 30))
  for tab in [second, first] { tab.click("Look for leaks") }
  for tab in [first, second] { expect liters(tab) == ["Unexplained | 6.0", "Total | 6.0 L"] }

  offer(first, "2026-06-01 00:31,1007")
  add(second, "2026-06-01 00:31,1008")
  expect preview(first).starts_with("Line 1 contradicts") and first.is_disabled("Look for leaks")
}

test "readings that there was no room to save can still be added to" {
  tab = open_tab("/")
  if each(true, false) { add(tab, totals(0, 10)) }
  tab.set_storage_full(true)
  add(tab, totals(0, 20))
  add(tab, totals(21, 30))
  expect liters(tab) == ["Unexplained | 6.0", "Total | 6.0 L"]
}
