import ../helpers { at, vacancy, zone_named }
import ../rules/meter { Reading }

fn read_all(text: Str, style: Notation, house: Zone) -> Pasted {
  export = Sheet(text, style)
  read_meter(export, export.first_guess, style, house)
}

fn read(text: Str, style: Notation = Notation {}, house: Str = "UTC") -> List<Reading> {
  read_all(text, style, zone_named(house)).meter.readings
}

test "readings may have a heading, any separator, repeats and any order" {
  text = each(
    "time,total\n2026-06-01 00:00,1000\n\n2026-06-01 00:01,1002.5\n",
    "2026-06-01 00:01  1002.5\r\n2026-06-01 00:00 1000",
    "6/1/2026\t12:00 AM\t1,000\n6/1/2026\t12:01 AM\t1,002.5",
    "\u{feff}2026-06-01T00:00Z;1000;\n2026-06-01T00:00Z;1000;\n2026-06-01T00:01Z;1002.5;",
    "\"2026-06-01 00:00\",\"1,000\"\n\"2026-06-01 00:01\",\"1,002.5\"",
  )
  expect read(text) == [
    Reading { at: at("06-01 00:00"), total: 1_000_000 },
    Reading { at: at("06-01 00:01"), total: 1_002_500 },
  ]
}

test "a total with a decimal comma is read whole, when only a space comes before it" {
  style = Notation { unit: :cubic_meters, date_order: :day_first, decimal_mark: :comma }
  expect read("01.06.2026 07:30:00 48,213\n01.06.2026 07:31:00 48,219", style: style) == [
    Reading { at: at("06-01 07:30"), total: 48_213_000 },
    Reading { at: at("06-01 07:31"), total: 48_219_000 },
  ]
}

test "a spreadsheet's no-break space before PM is a space" {
  space = each("\u{202f}", "\u{a0}")
  expect read("6/1/2026 11:58{space}PM,5\n6/1/2026 11:59{space}PM,11") == [
    Reading { at: at("06-01 23:58"), total: 5000 },
    Reading { at: at("06-01 23:59"), total: 11_000 },
  ]
}

type Wait = Int where 1 <= it <= 200_000

test "readings that are written out are read back to the second and the milliliter" (
  moves: List<(Wait, u32)>,
  style: notation.DecimalMark,
  is_newest_first: Bool,
) {
  var readings: List<Reading> = [Reading { at: at("10-24 23:59"), total: 0 }]
  for (wait, volume) in [(Wait(1), u32(1))] + moves[..min(moves.size, 100)] {
    last = readings[readings.size - 1]
    readings.push(Reading { at: last.at + wait, total: last.total + volume })
  }

  var lines = readings.map(it => {
    whole = (it.total / 1000).with_commas().replace(",", "{Char(style.grouping)}")
    "{Moment.from_ms(it.at * 1000)};{whole}{Char(style.mark)}{(it.total % 1000).zero_pad(3)}"
  })

  if is_newest_first { lines.reverse() }
  expect read(lines.join("\n"), style: Notation { decimal_mark: style }) == readings
}

// Ways to write 17:30 and 17:31 UTC, with a star for the minutes.
const clocks: List<Text> = [
  "17:*", "17:*:00", "17:*:00.000", "17:*:00Z", "19:*:00+02:00", "10:*:00 -0700 PDT", "5:* PM",
  "5:*:00.000pm", "12:*:00.000 PM -05:00",
]

test "every way to write the time goes with every separator and every way to write the total" {
  (clock, separator) = (clocks[each(0..clocks.size)], each(" ", "\t", ";", ",", ", "))
  (style, figure, total) = each(
    (notation.DecimalMark.point, "48.2", 48_200),
    (:point, "48,213.4", 48_213_400),
    (:comma, "48,213", 48_213),
    (:comma, "1.048,2", 1_048_200),
  )
  cell = if separator == "," and figure.has(',') { "\"{figure}\"" } else { Text(figure) }
  text = ["30", "31"].map(it => "2026-06-01 {clock.replace("*", it)}{separator}{cell}").join("\n")
  if separator == ", " and figure.has(',') {
    expect read(text, style: Notation { decimal_mark: style }) fails Problem.extra_column(1)
    return
  }

  expect read(text, style: Notation { decimal_mark: style })
    == [Reading { at: at("06-01 17:30"), total }, Reading { at: at("06-01 17:31"), total }]
}

test "no-break spaces are spaces anywhere in a date and time, but never part of a total" {
  (clock, separator) = (clocks[each(0..clocks.size)], each(" ", "\t", ";", ","))
  space = each("\u{202f}", "\u{a0}")
  times = ["30", "31"].map(it => " 6/1/2026 {clock.replace("*", it)} ".replace(" ", space))
  expect read(times.map(it => "{it}{separator}5").join("\n")) == [
    Reading { at: at("06-01 17:30"), total: 5000 },
    Reading { at: at("06-01 17:31"), total: 5000 },
  ]
  expect read(times.map(it => "{it}{separator}48{space}213").join("\n")) fails _
  expect read_vacancies("6/2/26 - 6/4/26 \n ".replace(" ", space), :month_first)
    == [vacancy("06-02", "06-04")]
}

test "a figure or a word that's left over after the time is never ignored" {
  (clock, extra) = (clocks[each(0..clocks.size)], each("1", "48", "482", "p.m."))
  expect read("2026-06-01 {clock.replace("*", "30")} {extra};113") fails Problem.bad_time(1)
}

test "a mistake is reported with its line" {
  start = "time,total\n2026-06-01 00:00,10\n"
  expect read(start) fails Problem.too_few
  expect read("{start}noon,11") fails Problem.bad_time(3)
  expect read("{start}2026-06-31 00:01,unavailable") fails Problem.bad_time(3)
  expect read("{start}2026-06-01 00:01|11") fails Problem.bad_time(3)
  expect read("{start}2026-06-01 00:01,1o") fails Problem.bad_amount(3)
  expect read("{start}2026-06-01 00:01,-11") fails Problem.bad_amount(3)
  expect read("{start}2026-06-01 00:01,11,5") fails Problem.extra_column(3)
  expect read("{start}2026-06-01 00:00,11") fails Problem.same_time(3)
  expect read("{start}2026-06-01 00:01,9") fails Problem.runs_backward(3)
  expect read("{start}2062-06-01 00:01,11") fails Problem.too_far(3)
}

test "a line whose amount has no digit is skipped, and counted" {
  line = each(
    "2026-06-01 00:01,lots",
    "2026-06-01 00:01,",
    "2026-06-01 00:01",
    "2026-06-01 00:01 unavailable",
    "6/1/2026\t00:01\t--",
    "End of report",
  )
  text = "2026-06-01 00:00,10\n{line}\n\n2026-06-01 00:02,11"
  found = read_all(text, Notation {}, zone_named("UTC"))
  expect found.skipped_count == 1 and found.meter.readings.map(it => it.total) == [10_000, 11_000]
}

test "the hour that repeats when the clocks go back is left out, and its water kept" {
  times = ["00:30", "01:00", "01:30", "01:00", "01:30", "02:00"]
  text = List.filled_by(6, i => "2026-11-01 {times[i]},{i}").join("\n")
  expect read(text)
    == [Reading { at: at("11-01 00:30"), total: 0 }, Reading { at: at("11-01 02:00"), total: 5000 }]
}

test "readings that begin or end in the repeated hour go to its edges" {
  (first, last, start, end) = each(
    ("08:30", "10:30", "01:00", "02:30"),
    ("07:30", "09:00", "00:30", "02:00"),
    ("08:50", "09:10", "01:00", "02:00"),
  )
  expect read("2026-11-01T{first}Z,1\n2026-11-01T{last}Z,5", house: "America/Los_Angeles") == [
    Reading { at: at("11-01 {start}"), total: 1000 },
    Reading { at: at("11-01 {end}"), total: 5000 },
  ]
  expect read("2026-11-01T{first}Z,1", house: "America/Los_Angeles") fails Problem.too_few
}

test "every zone's repeated time is one gap, with all of its water, at any usual spacing" {
  set_time_limit(120s)
  apart = each(1, 15, 45, 60)
  for name in zones.names_like("") {
    house = zone_named(name)
    var now = Moment.from_seconds(at("01-01 00:00"))
    while house.next_change(now) is some(change) and change.seconds() < at("12-31 00:00") {
      back_by = house.offset_at(now).seconds - house.offset_at(change).seconds
      now = change
      if back_by <= 0 { continue }
      lines = List.filled_by(480 / apart + 1, i => "{change + 1m * (i * apart - 240)},{i}")
      meter = read_all(lines.join("\n"), Notation {}, house).meter
      gaps = List.filled_by(meter.step_count(), i => i).filter(step => meter.is_gap(step))
      expect gaps.size == 1 and meter.volume(gaps[0]) * apart * 60 >= 2000 * back_by
      expect meter.readings[meter.step_count()].total - meter.readings[0].total
        == 480 / apart * 1000
    }
  }
}

test "the calendar's first and last days don't make it panic" {
  house = each("Pacific/Kiritimati", "America/Los_Angeles")
  (date, offset) = (each("0000-01-01", "9999-12-31"), each("+23:59", "-23:59"))
  expect read("{date} 00:00{offset},1\n{date} 23:59{offset},0", house: house) fails _
  expect read("{date} 00:00,1\n{date} 24:00,0", house: house) fails _
}

test "vacant dates come one or two to a line" {
  text = "2026-06-08 to 2026-06-12\n\n20/6/2026\n1/7/26 - 3/7/26\n2026-08-01\t2026-08-02"
  vacancies = read_vacancies(text, :day_first)
  expect vacancies == [
    vacancy("06-08", "06-12"), vacancy("06-20", "06-20"), vacancy("07-01", "07-03"),
    vacancy("08-01", "08-02"),
  ]
  expect read_vacancies(write_vacancies(vacancies), :month_first) == vacancies
  expect read_vacancies("2026-06-08\nsoon", :day_first) fails Problem.bad_dates(2)
  expect read_vacancies("2026-06-08 to 2026-06-07", :day_first) fails Problem.dates_reversed(1)
}

table Joiner | text: Str | is_stretch: Bool {
  space      | " "       | false
  comma      | ","       | false
  semicolon  | ";"       | false
  to         | "to"      | true
  hyphen     | " - "     | true
  dash       | "–"       | true
}

type Joiners = List<Joiner> where 1 <= it.size <= 3

test "the days between two dates are vacant only if the line can't be a list of two" (
  joiners: Joiners,
) {
  (first, last) = each(("2026-06-02", "2026-06-04"), ("6/2/26", "6/4/26"))
  line = "{first}{joiners.map(it => Text(it.text)).join("")}{last}{each("", ",", " ;")}"
  if joiners.any(it => it.is_stretch) or joiners.all(it => it == :space) {
    expect read_vacancies(line, :month_first) == [vacancy("06-02", "06-04")]
  } else {
    expect read_vacancies(line, :month_first) fails Problem.dates_listed(1)
  }
}

test "no text makes it panic" (text: Text) {
  _ = read("2026-06-01 00:00,10\n{text}") catch _ { return }
}
