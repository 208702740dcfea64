import ../helpers { at }

const american = Notation {}
const european = Notation { unit: :cubic_meters, date_order: :day_first, decimal_mark: :comma }

test "a moment may be written in many ways" {
  text = each(
    "2026-06-02 17:30",
    "2026-06-02T17:30:00.000Z",
    "2026-06-02T17:30:00-07:00",
    "6/2/2026 5:30 PM",
    "6/2/26  5:30:00pm",
  )
  expect american.read_moment(text) == at("06-02 17:30")
}

expect european.read_moment("2.6.2026 17:30") == at("06-02 17:30")
expect american.read_moment("6/2/2026 12:05 AM") == at("06-02 00:05")
expect american.read_moment("6/2/2026 12:05 PM") == at("06-02 12:05")

expect american.read_moment(each("2026-06-31 10:00", "2026-06-02", "2026-06-02 13:00 PM", ""))
  is none

expect american.read_milliliters(" 1,234.5") == 1_234_500
expect american.read_milliliters("0.29999999999999") == 300
expect european.read_milliliters("482,1134") == 482_113_400
expect Notation { unit: :gallons }.read_milliliters("100") == 378_540
expect Notation { unit: :cubic_feet }.read_milliliters("1") == 28_320

expect american.read_milliliters(each("", "-4", "12,5", "1.2.3", "1e9", "999999999999999999"))
  is none

test "no text makes it panic" (text: Text, notation: Notation) {
  _ = notation.read_moment("2026-06-01 {text}")
  _ = notation.read_moment(text)
  _ = notation.read_milliliters(text)
}
