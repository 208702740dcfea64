// How amounts and times are written on the page.
import json { Json }
import time { Date }
import ../rules/clock { Span, day, day_of, hour, minute, since_midnight }
import ../rules/house { Watering, weekday_of }

pub const weekday_names = ["Mon", "Tue", "Wed", "Thu", "Fri", "Sat", "Sun"]

pub table Currency | symbol: Str {
  dollar           | "$"
  euro             | "€"
  pound            | "£"
}

pub Currency is Json

// What a reader takes a figure such as "1,234.5" to be, in thousandths.
pub spec fn thousandths_in(figure: [u8]) -> Int {
  opaque

  (whole, decimals) = figure.cut('.')
  1000 * value_of_digits(whole.filter(c => c != ','), 10)
    + value_of_digits(((decimals else "") + "000")[..3], 10)
}

proof fn a_figure_reads_back(whole: Int, decimals: [u8]) {
  require whole >= 0
  claim thousandths_in(decimal_with_commas(whole) + "." + decimals)
    == 1000 * whole + value_of_digits((decimals + "000")[..3], 10)

  decimal_without_commas(whole)
}

pub fn Currency.amount(self, cents: Int) -> Text {
  claim if cents >= 0 { thousandths_in(result.bytes[@symbol.size..]) == 10 * cents }

  proof if cents >= 0 {
    a_figure_reads_back(cents / 100, zero_padded(cents % 100, 2))
    number_reads_back(cents % 100, 2)
  }

  "{@symbol}{(cents / 100).with_commas()}.{(cents % 100).zero_pad(2)}"
}

// The decimals that it takes to write all of these as liters, with nothing rounded away.
pub fn decimals_for(volumes: [Int]) -> Int {
  claim 1 <= result <= 3
  claim every volume in volumes {
    (result > 1 or volume % 100 == 0) and (result > 2 or volume % 10 == 0)
  }

  if volumes.all(it => it % 100 == 0) { return 1 }
  if volumes.all(it => it % 10 == 0) { 2 } else { 3 }
}

pub fn exact_liters(volume: Int, decimals: Int) -> Text {
  claim if volume >= 0 and fits_in(volume, decimals) { thousandths_in(result) == volume }

  proof if volume >= 0 and fits_in(volume, decimals) {
    a_figure_reads_back(volume / 1000, zero_padded(volume % 1000, 3)[..decimals])
    only_zeros_are_cut(volume % 1000, decimals)
  }

  "{(volume / 1000).with_commas()}.{(volume % 1000).zero_pad(3).first_bytes(decimals)}"
}

pub spec fn fits_in(volume: Int, decimals: Int) -> Bool {
  decimals == 3 or (decimals == 2 and volume % 10 == 0) or (decimals == 1 and volume % 100 == 0)
}

proof fn only_zeros_are_cut(part: Int, decimals: Int) {
  require 0 <= part < 1000 and fits_in(part, decimals)

  spec digits = zero_padded(part, 3)
  claim digits.size == 3 and every c in digits { '0' <= c <= '9' }
  claim value_of_digits((digits[..decimals] + "000")[..3], 10) == part
}

// A rounded amount, for a sentence.
pub fn liters(volume: Int) -> Text {
  if volume < 100_000 { return "{exact_liters(volume + 50, 1)} L" }
  "{((volume + 500) / 1000).with_commas()} L"
}

fn date_of(at: Int) -> Date { time.date(Moment.from_ms(at * 1000)) }

pub fn month_and_day(at: Int) -> Text {
  date = date_of(at)
  "{time.month_names[date.month - 1].first_bytes(3)} {date.day}"
}

fn full_date(at: Int) -> Text { "{month_and_day(at)}, {date_of(at).year}" }

pub fn weekday_and_date(at: Int) -> Text {
  "{weekday_names[weekday_of(day_of(at))]} {month_and_day(at)}"
}

pub fn time_of_day(at: Int) -> Text {
  seconds = since_midnight(at)
  "{(seconds / hour).zero_pad(2)}:{(seconds % hour / minute).zero_pad(2)}"
}

pub fn moment(at: Int) -> Text { "{weekday_and_date(at)}, {time_of_day(at)}" }

pub fn period(span: Span) -> Text {
  is_whole_days = since_midnight(span.start) == 0 and since_midnight(span.end) == 0
  last = if is_whole_days { span.end - 1 } else { span.end }
  if date_of(span.start).year != date_of(last).year {
    (from, to) = (full_date(span.start), full_date(last))
    if is_whole_days { return "{from} – {to}" }
    return "{from}, {time_of_day(span.start)} – {to}, {time_of_day(last)}"
  }

  if is_whole_days {
    if span.seconds() == day { return weekday_and_date(span.start) }
    return "{month_and_day(span.start)} – {full_date(last)}"
  }

  is_one_day = day_of(span.start) == day_of(span.end)
  "{moment(span.start)} – {if is_one_day { time_of_day(span.end) } else { moment(span.end) }}"
}

pub fn length(seconds: Int) -> Text {
  if seconds < minute { return seconds.with_noun("second", "seconds") }
  if seconds < 2 * hour {
    return ((seconds + minute / 2) / minute).with_noun("minute", "minutes")
  }

  if seconds < 2 * day {
    "{(seconds + hour / 2) / hour} hours"
  } else {
    "{(seconds + day / 2) / day} days"
  }
}

pub fn schedule(watering: Watering) -> Text {
  var names = List<Text>()
  for i, is_on in watering.weekdays {
    if is_on { names.push(weekday_names[i]) }
  }

  days = if names.size == 7 { "every day" } else { names.join(", ") }
  "{days} at {time_of_day(watering.start * minute)}, for {length(watering.minutes * minute)}"
}
