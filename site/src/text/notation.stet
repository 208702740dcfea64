// Reads dates, times and amounts as meters and spreadsheets write them.
import json { Json }
import time { Date, TimeOfDay }
import zone { Zone }
import ../rules/clock { day }
import ../rules/logbook { Amounts, most_milliliters }
import ./zones

// Gallons and cubic feet are rounded to 10 milliliters, so that liters need only two decimals.
pub table Unit | label: Str     | nanoliters: Int   | rounded_to: Int {
  liters       | "Liters"       | 1_000_000_000     | 1
  cubic_meters | "Cubic meters" | 1_000_000_000_000 | 1
  gallons      | "US gallons"   | 3_785_411_784     | 10
  cubic_feet   | "Cubic feet"   | 28_316_846_592    | 10
}

pub table DateOrder | label: Str {
  month_first       | "March 4"
  day_first         | "3 April"
}

pub table DecimalMark | label: Str | mark: u8 | grouping: u8 {
  point               | "1,234.5"  | '.'      | ','
  comma               | "1.234,5"  | ','      | '.'
}

pub data Notation {
  unit: Unit = :liters,
  date_order: DateOrder = :month_first,
  decimal_mark: DecimalMark = :point,
  amounts: Amounts = :totals,
}

pub Unit is Json
pub DateOrder is Json
pub DecimalMark is Json
pub Notation is Json

// A time as it's written, and how many seconds ahead of UTC it says that it is.
pub data Stamp { at: Int, offset: Int? = none }

pub fn Stamp.on_clock_of(self, house: Zone) -> Int {
  offset = @offset else return @at
  zones.wall_time(house, Moment.from_seconds(@at - offset))
}

const clock_marks = ascii_set("0123456789:.")
const offset_marks = ascii_set("0123456789:")

// Spreadsheets write no-break spaces in dates and times.
pub fn with_plain_spaces(text: Str) -> Text { text.replace("\u{a0}", " ").replace("\u{202f}", " ") }

// With no `order`, the year has to come first.
pub fn read_date(text: Str, order: DateOrder?) -> Date? {
  dashed = text.replace("/", "-").replace(".", "-")
  [first, second, third] = dashed.split('-').list() else return none
  (a, b, c) = (try first.parse_digits(10), try second.parse_digits(10), try third.parse_digits(10))
  if first.size == 4 { return Date.of(a, b, c) }
  year = try match third.size {
    2 => some(2000 + c)
    4 => some(c)
    else => none
  }

  if (try order) == :month_first { Date.of(year, a, b) } else { Date.of(year, b, a) }
}

// Reads a time in lower case, such as "5:30pm" or "17:30:00.000+02:00", as seconds since midnight.
fn read_time(text: Str) -> Stamp? {
  end = text.bytes.skip(0, clock_marks)
  rest = text.bytes[end..].trim()
  (is_am, is_pm) = (rest.starts_with("am"), rest.starts_with("pm"))
  parts = text.first_bytes(end).cut('.').0.split(':').list()
  if parts.size is not 2..=3 { return none }

  var hours = try parts[0].parse_digits(10)
  if is_am or is_pm {
    if hours is not 1..=12 { return none }
    hours = hours % 12 + (if is_pm { 12 } else { 0 })
  }

  seconds = if parts.size == 3 { try parts[2].parse_digits(10) } else { 0 }
  minutes = try parts[1].parse_digits(10)
  at = if (hours, minutes, seconds) == (24, 0, 0) {
    day
  } else {
    try seconds_in(hours, minutes, seconds)
  }

  with_zone(at, if is_am or is_pm { rest[2..].trim() } else { rest })
}

fn seconds_in(hours: Int, minutes: Int, seconds: Int) -> Int? {
  (try TimeOfDay.of(hours, minutes, seconds)).ms_since_midnight() / 1000
}

// Only a zone may follow a time. It has an offset, a name, both or neither.
fn with_zone(at: Int, text: [u8]) -> Stamp? {
  signed = (text.strip_prefix("utc") else text.strip_prefix("gmt") else text).trim()
  if signed.starts_with("+") or signed.starts_with("-") {
    end = signed.skip(1, offset_marks)
    if not is_zone_name(signed[end..].trim()) { return none }
    size = try read_offset(signed[1..end])
    return Stamp { at, offset: if signed[0] == '-' { -size } else { size } }
  }

  if not is_zone_name(text) { return none }
  is_utc = text.cut('[').0.trim() is "z" | "utc" | "gmt" or text is "[utc]" | "[gmt]"
  Stamp { at, offset: if is_utc { 0 } else { none } }
}

fn is_zone_name(name: [u8]) -> Bool {
  name.is_empty()
    or name == "z"
    or (name.size >= 3 and name.all(it => it is 'a'..='z'))
    or (name.contains("[") and name.ends_with("]"))
}

// Reads "5", "0530" or "05:30" as seconds.
fn read_offset(text: [u8]) -> Int? {
  (hours, minutes) = if text.size > 2 and not text.has(':') {
    (text[..text.size - 2], some(text[text.size - 2..]))
  } else {
    text.cut(':')
  }

  seconds_in(try hours.parse_digits(10), try (minutes else "0").parse_digits(10), 0)
}

pub fn Notation.read_moment(self, text: Str) -> Stamp? {
  lower = text.trim().lower_ascii()
  before_t = lower.cut('t').0
  (date_text, some(time_text)) =
    lower.cut(if before_t.has(' ') { ' ' } else { 't' }) else return none
  date = try read_date(date_text, @date_order)
  Stamp { at, offset } = try read_time(time_text.trim())
  Stamp { at: Int(date.day_number()) * day + at, offset }
}

// Reads an amount as a logbook keeps it.
pub fn Notation.read_amount(self, text: Str) -> i128? {
  milliliters = try @read_milliliters(text)
  if @amounts == :totals { return i128(milliliters) }
  (try @read_figure(text, 15)) * i128(@unit.nanoliters)
}

pub fn Notation.read_milliliters(self, text: Str) -> Int? {
  billionths = try @read_figure(text, 9)
  divisor = i128(@unit.rounded_to) * 1_000_000_000_000_000
  milliliters =
    (billionths * i128(@unit.nanoliters) + divisor / 2) / divisor * i128(@unit.rounded_to)
  if milliliters > most_milliliters { none } else { Int(milliliters) }
}

// Reads a figure to so many decimals, as a count of the last of them.
fn Notation.read_figure(self, text: Str, decimals: Size) -> i128? {
  (whole_text, fraction_text) = text.trim().cut(@decimal_mark.mark)
  groups = whole_text.split(@decimal_mark.grouping).list()
  if groups[1..].any(group => group.size != 3) { return none }
  whole = try groups.join("").parse_digits(10)
  fraction = fraction_text else ""
  if whole > most_milliliters or not fraction.bytes.all(it => it.is_digit()) { return none }

  i128(whole) * i128(Int(10).pow(decimals))
    + i128(try fraction.first_bytes(decimals).pad_end(decimals, fill: '0').parse_digits(10))
}
