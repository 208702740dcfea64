// What the host is told, from an export that gives usage.
import test_tabs { BrowserTab, css, open_tab }
import ./helpers { one_day }
import ./page_helpers {
  add, cards, headline, liters, minute_lines, offer, open_in, open_pasted, paste, preview, shown,
  utility_export,
}

with test_tabs

test "usage covers the time before or after each line, and the choices are remembered" {
  (amounts, name, period) = each(
    ("Usage up to each time", "usage_until", "Mon Jun 1, 23:57 – Tue Jun 2, 00:00"),
    ("Usage from each time", "usage_from", "Mon Jun 1, 23:58 – Tue Jun 2, 00:01"),
  )
  tab = open_tab("/")
  offer(tab, utility_export)
  tab.type("Amount column", "Usage (0, 2)")
  tab.type("The amounts are", amounts)
  expect preview(tab).starts_with("3 readings, 1 minute apart. 5.0 L in all, over {period}.")
  tab.click("Look for leaks")
  tab.reload()
  expect liters(tab) == ["Unexplained | 5.0", "Total | 5.0 L"] and shown(tab) == period
  expect tab.texts(css(".dial")) == ["The usage so far went from 0.0 to 5.0 L."]
  offer(tab, utility_export)
  expect (tab.value("Amount column"), tab.value("The amounts are")) == ("5", name)
}

test "a day of hundredths of a gallon is 54.51 liters, in one piece or two" {
  (tab, first) = (open_tab("/"), each(0, 720))
  offer(tab, minute_lines(first, one_day, _ => "0.01"))
  tab.type("The meter counts", "US gallons")
  tab.type("The amounts are", "Usage from each time")
  tab.click("Look for leaks")
  tab.reload()
  if first > 0 { add(tab, minute_lines(0, first, _ => "0.01")) }
  expect liters(tab).last() == "Total | 54.51 L"
}

test "a day with no lines is pointed out as unmeasured, and the trickle isn't said to have stopped" {
  tab = open_pasted(
    minute_lines(0, one_day, _ => "0.2") + minute_lines(2 * one_day, 3 * one_day, _ => "0.2"),
    vacant: "",
    amounts: :usage_from,
  )
  expect cards(tab) == [
    "A steady trickle",
    "576 L · $3.74",
    "Began Mon Jun 1, 00:00 or earlier. At last look it lost 288 L a day. At that rate, 30 more days cost $56.16.",
  ]
  expect tab.texts(css(".unmeasured")) == [
    "24 hours in all went unmeasured, and that time's water is missing from the totals. The longest stretch is 24 hours, from Tue Jun 2, 00:00.",
  ]
  expect liters(tab) == ["Steady trickle | 576.0", "Unexplained | 0.0", "Total | 576.0 L"]
  expect tab.attribute(css(".map .gap"), "d") == "M333.3 0H666.7V1000H333.3Z"
  tab.click("Tue Jun 2, 00:00")
  expect tab.texts(css(".selected")) == ["0.0 L in 24 hours"]

  add(tab, minute_lines(one_day, 2 * one_day, _ => "0.2"))
  tab.reload()
  expect tab.texts(css(".suspect strong")) == ["864 L · $5.62"]
    and tab.count(css(".unmeasured")) == 0
  expect liters(tab).last() == "Total | 864.0 L"
}

test "each unmeasured stretch is drawn however short, and the note adds them up" {
  tab = open_pasted(
    minute_lines(0, 3 * one_day, i => if i is 100 | 102 | 2000..=2002 | 4000 { "-" } else { "0" }),
    vacant: "",
    amounts: :usage_from,
  )

  expect tab.texts(css(".unmeasured")) == [
    "6 minutes in all went unmeasured, and that time's water is missing from the totals. The longest stretch is 3 minutes, from Tue Jun 2, 09:20.",
  ]

  // From this far out, the first two touch.
  expect tab.count(css(".plot .unread")) == 3
}

fn open_with_burst(unavailable_minutes: Int) -> BrowserTab {
  lines = minute_lines(0, 2 * one_day, i => {
    if 0 <= i - (one_day + 11 * 60 + 25) < unavailable_minutes { return "unavailable" }
    if i == 60 { "0.1" } else if i / 60 - 24 is 10..=12 { "8" } else { "0" }
  })

  open_pasted(lines, vacant: "2026-06-02", amounts: :usage_from)
}

test "a burst carries on across ten lines that are unavailable" {
  expect cards(open_with_burst(10)) == [
    "Water running nonstop",
    "1,360 L · $8.84",
    "Began Tue Jun 2, 10:00. It averaged 8.0 L a minute. It stopped after Tue Jun 2, 13:00.",
  ]
}

test "eleven leave it too short on either side" {
  tab = open_with_burst(11)
  expect headline(tab) == "No leak found so far"
  expect liters(tab) == ["Unexplained | 1,352.1", "Total | 1,352.1 L"]
}

test "a line given twice counts twice only in an hour that the clocks repeat" {
  (date, rows) = each(
    ("11-01", "Unexplained | 10.0; Gap in readings | 10.0; Total | 20.0 L"),
    ("06-01", "Unexplained | 15.0; Total | 15.0 L"),
  )
  lines = ["00:00,1", "01:00,5", "01:00,5", "02:00,2", "03:00,3", "04:00,4"]
  tab = open_in("America/Los_Angeles")
  paste(tab, lines.map(it => "2026-{date} {it}").join("\n"), vacant: "", amounts: :usage_from)
  tab.reload()
  expect liters(tab).join("; ") == rows
}

test "two amounts for one time are refused at the second" {
  tab = open_tab("/")
  lines = ["00:00,1", "01:00,5", "01:00,6", "02:00,2", "03:00,3", "04:00,4"]
  offer(tab, lines.map(it => "2026-06-01 {it}").join("\n"))
  tab.type("The amounts are", "Usage from each time")
  expect preview(tab) == "Line 3 gives a second, different amount for the same time."
}
