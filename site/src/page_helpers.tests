// For page tests: readings as text, the steps that a host takes, and ways to read the page back.
import test_tabs { BrowserTab, css, open_blank_tab, open_tab }
import ./helpers { Use, drip, flush, june, minutes_with, one_day, rinse, shower }
import ./rules/logbook { Amounts }

// Monday has guests: a 6 L flush at 07:00, a 56 L shower at 07:30, the two together at 09:00, and a
// 1.3 L rinse at 10:00. There are no readings from 14:00 to 15:00, when a third shower is taken.
// On Tuesday the house is empty. The toilet refills at 03:00 and at 15:00, the garden gets 200 L at
// 05:00, and a trickle of 0.5 L a minute begins at noon.
pub fn two_days() -> Text {
  volumes = minutes_with(2 * one_day, [
    (420, flush), (450, shower), (540, shower), (543, flush), (600, rinse), (860, shower),
    (1620, flush), (1740, List.filled(10, 20_000)), (2160, List.filled(720, 500)), (2340, flush),
  ])
  logged(volumes, minutes => not (840 < minutes < 900))
}

// Three days with a drip, and 6 L in one minute at 07:00 on Monday and at 10:00 on Tuesday.
pub fn two_flushes() -> Text {
  logged(minutes_with(3 * one_day, [drip, (420, [6000]), (one_day + 600, [6000])]), _ => true)
}

// One line of an export. `zone` is written after the time, as "Z" is.
pub fn line_at(seconds: Int, amount: Str, zone: Str = "") -> Text {
  "{"{Moment.from_seconds(seconds)}".first_bytes(19)}{zone},{amount}\n"
}

// The export of a meter that starts at 1,000 L, and moves by these milliliters each minute. It's
// read at just those minutes after `start` that pass the test.
pub fn logged(
  volumes: [Int],
  is_read: fn(Int) -> Bool,
  amounts: Amounts = :totals,
  start: Int = june,
  zone: Str = "",
) -> Text {
  var readings = List<(Int, Int)>(), dial = 1_000_000
  for minutes, volume in [0] + volumes {
    dial += volume
    if is_read(minutes) { readings.push((start + 60 * minutes, dial)) }
  }

  var text = "time,liters\n"
  for i, (seconds, total) in readings {
    amount = match amounts {
      :totals => total
      :usage_from => (readings.get(i + 1) else continue).1 - total
      :usage_until => total - (readings.get(i - 1) else continue).1
    }

    text.add(line_at(seconds, "{amount / 1000}.{(amount % 1000).zero_pad(3)}", zone: zone))
  }

  text
}

// A line for each of these minutes, for a test that has to spell out the amounts.
pub fn minute_lines(from: Int, to: Int, amount_at: fn(Int) -> Text) -> Text {
  List.filled_by(to - from, i => line_at(june + 60 * (from + i), amount_at(from + i))).join("")
}

pub const two_readings = "2026-06-01 00:00,1\n2026-06-01 00:01,2"

// These take the place of any that are saved.
pub fn paste(tab: BrowserTab, readings: Str, vacant: Str = "2026-06-02", amounts: Amounts? = none) {
  offer(tab, readings)
  if amounts is some(kind) { tab.type("The amounts are", kind.label) }
  if tab.is_visible("Replace them") { tab.click("Replace them") }
  tab.type("Vacant dates", vacant)
  tab.click("Look for leaks")
}

pub fn add(tab: BrowserTab, readings: Str) {
  offer(tab, readings)
  tab.click("Look for leaks")
}

// Opens the form, and puts readings in it.
pub fn offer(tab: BrowserTab, readings: Str) {
  tab.click("Paste readings")
  tab.paste("Meter readings", readings)
}

// What the form says of the readings that are in it.
pub fn preview(tab: BrowserTab) -> Text { tab.texts(css("dialog p.alert")).join("") }

pub const sensor_export = """
  entity_id,state,last_changed
  sensor.water,1000,2026-06-01T00:00:00Z
  sensor.water,1006,2026-06-01T00:01:00Z
  sensor.water,1006,2026-06-01T00:02:00Z
  sensor.water,unavailable,2026-06-01T00:03:00Z
  sensor.water,1010.5,2026-06-01T00:04:00Z
  """

pub const utility_export = """
  Meter,Date,Time,Note,Reading,Usage
  77,6/1/2026,23:58,,1000,0
  77,6/1/2026,23:59,checked,1002,2
  77,6/1/2026,24:00,,1005,3
  """

pub fn open_pasted(
  readings: Str,
  vacant: Str = "2026-06-02",
  amounts: Amounts? = none,
) -> BrowserTab {
  tab = open_tab("/")
  paste(tab, readings, vacant: vacant, amounts: amounts)
  tab
}

pub fn open_two_days() -> BrowserTab { open_pasted(two_days()) }

// Monday has a flush and a shower, which are labeled, and a drip. On Tuesday the house is empty.
pub fn open_labeled(uses: [Use]) -> BrowserTab {
  monday: List<Use> = [(420, flush), (450, List.filled(7, 8000)), (540, [100])]
  tab = open_pasted(logged(minutes_with(2 * one_day, monday + uses), _ => true))
  label_flush(tab)
  label_shower(tab)
  tab
}

pub fn open_in(browser_zone: Str) -> BrowserTab {
  tab = open_blank_tab()
  tab.set_time_zone(browser_zone)
  tab.visit("/")
  tab
}

// Takes a start such as "05:00", and weekdays such as "M-W-F--".
pub fn add_watering(tab: BrowserTab, start: Str, minutes: Int, days: Str = "MTWTFSS") {
  tab.click("House and price")
  fill_in_watering(tab, start, minutes)
  for i, name in ["Mon", "Tue", "Wed", "Thu", "Fri", "Sat", "Sun"] {
    if days[i] == '-' { tab.click(name) }
  }

  tab.click("Save")
}

// Adds a daily watering to the form that's open, and doesn't save it.
pub fn fill_in_watering(tab: BrowserTab, start: Str, minutes: Int) {
  tab.click("Add a watering time")
  tab.type("Starts at", start)
  tab.type("Minutes", "{minutes}")
}

pub fn label_flush(tab: BrowserTab) { label_first_offered(tab, "Find a flush") }

pub fn label_shower(tab: BrowserTab) { label_first_offered(tab, "Find one shower") }

fn label_first_offered(tab: BrowserTab, button: Str) {
  for it in [button, "Yes, label it", "Whole season"] { tab.click(it) }
}

// The breakdown's rows, and then its total.
pub fn breakdown(tab: BrowserTab) -> List<Text> {
  var rows = List<Text>()
  for cells in tab.texts(css(".breakdown td, .breakdown .total span")).chunks(3) {
    rows.push(cells.join(" | "))
  }

  rows
}

pub fn headline(tab: BrowserTab) -> Text { tab.texts(css(".findings h1")).join("") }

// Each leak's title, loss and story, one after another.
pub fn cards(tab: BrowserTab) -> List<Text> { tab.texts(css(".suspect :is(h2, strong, p)")) }

// The breakdown without its costs.
pub fn liters(tab: BrowserTab) -> List<Text> {
  breakdown(tab).map(row => Text(row.cut_last('|').0.trim()))
}

pub fn shown(tab: BrowserTab) -> Text { tab.texts(css("#flow h2")).join("") }

// Moves the pointer to a fraction of the way across the chart.
pub fn point_across(tab: BrowserTab, fraction: F64) {
  tab.point_at(css(".plot"), tab.bounding_box(css(".plot")).width * fraction, 100.0)
}

pub fn drag_across(tab: BrowserTab, from: F64, to: F64) {
  point_across(tab, from)
  tab.pointer_down()
  point_across(tab, to)
  tab.pointer_up()
}

// Clicks this many hours into the two days, from the view of them both.
pub fn click_hour(tab: BrowserTab, hours: F64) {
  if tab.is_enabled("Whole season") { tab.click("Whole season") }
  drag_across(tab, hours / 48.0, hours / 48.0)
}

pub fn label_hour(tab: BrowserTab, hours: F64, fixture: Str) {
  click_hour(tab, hours)
  tab.click(css(".bar button", text: fixture))
}

// Whether all of a button shows in the open form, with no scrolling.
pub fn is_in_view(tab: BrowserTab, button: Str) -> Bool {
  (form, box) = (tab.bounding_box(css("dialog")), tab.bounding_box(button))
  form.y <= box.y and box.y + box.height <= form.y + form.height
}
