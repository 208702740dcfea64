import ../helpers { at, zone_named }

const american = Notation {}
const european = Notation { unit: :cubic_meters, date_order: :day_first, decimal_mark: :comma }

test "a moment may be written in many ways" {
  text = each(
    "2026-06-02 17:30",
    "2026-06-02T17:30:00.000",
    "2026-06-02 17:30:00 PDT",
    "6/2/2026 5:30 PM",
    "6/2/26  5:30:00pm",
  )
  expect american.read_moment(text) == Stamp { at: at("06-02 17:30") }
}

fn in_london(text: Str) -> Int? {
  (try american.read_moment(text)).on_clock_of(zone_named("Europe/London"))
}

test in_london {
  "2026-01-15T12:00:00+02:00"            => at("01-15 10:00")
  "2026-07-15 12:00 UTC"                 => at("07-15 13:00")
  "2026-07-15 12:00"                     => at("07-15 12:00")
  "2026-07-15 12:00 PDT"                 => at("07-15 12:00")
  "2026-07-15T12:00:00.000Z"             => at("07-15 13:00")
  "2026-07-15T12:00Z[UTC]"               => at("07-15 13:00")
  "2026-07-15T17:30:00-07:00"            => at("07-16 01:30")
  "2026-07-15T12:00+02:00[Europe/Paris]" => at("07-15 11:00")
  "2026-07-15T12:00[Europe/Paris]"       => at("07-15 12:00")
  "2026-07-15 12:00:00-03"               => at("07-15 16:00")
  "2026-07-15 12:00 -0330 NST"           => at("07-15 16:30")
  "7/15/2026 1:00 PM GMT+2"              => at("07-15 12:00")
  "2026-03-29 00:59 GMT"                 => at("03-29 00:59")
  "2026-03-29 01:00 GMT"                 => at("03-29 02:00")
  "2026-07-15 24:00"                     => at("07-16 00:00")
  "2026-07-31T24:00:00Z"                 => at("08-01 01:00")
  "2026-07-15 24:01"                     => none
  "2026-07-15 24:00:01"                  => none
  "2026-07-15 24:00 PM"                  => none
  "2026-07-15 12:00+24:00"               => none
  "2026-07-15 12:00+"                    => none
  "2026-07-15 12:00+02:60"               => none
  "2026-07-15 12:00 -48213"              => none
}

expect european.read_moment("2.6.2026 17:30") == Stamp { at: at("06-02 17:30") }
expect american.read_moment("6/2/2026 12:05 AM")?.at == at("06-02 00:05")
expect american.read_moment("6/2/2026 12:05 PM")?.at == at("06-02 12:05")

expect american.read_moment(each("2026-06-31 10:00", "2026-06-02", "2026-06-02 13:00 PM", ""))
  is none

expect american.read_milliliters(" 1,234.5") == 1_234_500
expect american.read_milliliters("0.29999999999999") == 300
expect european.read_milliliters("482,1134") == 482_113_400
expect Notation { unit: :gallons }.read_milliliters("100") == 378_540
expect Notation { unit: :cubic_feet }.read_milliliters("1") == 28_320

expect american.read_milliliters(each("", "-4", "12,5", "1.2.3", "1e9", "999999999999999999"))
  is none

test "no text makes it panic" (text: Text, notation: Notation) {
  _ = notation.read_moment("2026-06-01 {text}")
  _ = notation.read_moment(text)
  _ = notation.read_milliliters(text)
}
