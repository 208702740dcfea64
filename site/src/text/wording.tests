import ../helpers { at, watering }

fn between(start: Str, end: Str) -> Text { period(Span { start: at(start), end: at(end) }) }

expect Currency.euro.amount(123_405) == "€1,234.05"
expect exact_liters(1_234_050, decimals_for([100, 1_234_050])) == "1,234.05"
expect liters(5950) == "6.0 L" and liters(1_234_500) == "1,235 L"
expect between("06-01 00:00", "08-24 00:00") == "Jun 1 – Aug 23, 2026"
expect between("06-02 00:00", "06-03 00:00") == "Tue Jun 2"
expect between("06-02 07:05", "06-02 19:30") == "Tue Jun 2, 07:05 – 19:30"
expect between("06-06 23:00", "06-07 01:00") == "Sat Jun 6, 23:00 – Sun Jun 7, 01:00"

expect [10, 60, 2520, 9000, 300_000].map(length)
  == ["10 seconds", "1 minute", "42 minutes", "3 hours", "3 days"]

expect schedule(watering("M-W---S", 390, 20)) == "Mon, Wed, Sun at 06:30, for 20 minutes"

test "a year and two days aren't written as two days" {
  expect period(Span { start: at("06-01 00:00") - 365 * day, end: at("06-03 00:00") })
    == "Jun 1, 2025 – Jun 2, 2026"
}

type Days = Int where 1 <= it <= 3 * 366

test "a period that runs into another year names both" (first: Days, days: Days) {
  start = at("01-01 00:00") + first * day + each(0, 7 * hour)
  span = Span { start, end: start + days * day }
  years = [date_of(span.start).year, date_of(span.end - 1).year]
  if years[0] != years[1] { expect years.all(year => period(span).contains("{year}")) }
}

expect period(Span { start: at("12-31 23:00"), end: at("12-31 23:00") + 2 * hour })
  == "Dec 31, 2026, 23:00 – Jan 1, 2027, 01:00"
