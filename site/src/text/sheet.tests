import ../helpers { at, zone_named }
import ../rules/meter { Reading }
import ./pasted { Pasted, Problem, read_meter }

// A star stands for the first of June, up to the minutes past midnight.
fn sheet(text: Str, style: Notation = Notation {}) -> Sheet {
  Sheet(text.replace("*", "2026-06-01 00:0"), style)
}

// The whole liters at each reading.
fn totals(text: Str, amount: Int? = none, style: Notation = Notation {}) -> List<Int> {
  export = sheet(text, style: style)
  layout = if amount is none { export.first_guess } else { Layout { ..export.first_guess, amount } }
  read_meter(export, layout, style, zone_named("UTC")).meter.readings.map(it => it.total / 1000)
}

fn guess(text: Str) -> (Int, Int?) {
  Layout { time, amount } = sheet(text).first_guess
  (time, amount)
}

test guess {
  "id,state,changed\nwater,5,*0\nwater,unknown,*1"     => (2, some(1))
  "5,*0\n6,*1"                                         => (1, some(0))
  "From,To,Used\n*0,*1,5\n*1,*2,6"                     => (0, some(2))
  "Billed;Day;Time;Total\n1.7.2026;13.6.2026;0:00;5,5" => (1, some(3))
  "Exported,*9\nId,Total,At\na,5,*0\na,6,*1\na,7,*2"   => (2, some(1))
  "At,Total,Signal\n*0,5,-70\n*1,6,-71"                => (0, none)
  "At,Hot,Cold\n*0,9,\n*1,,7"                          => (0, none)
  "At,Total,Unit\n*0,5,m3\n*1,6x,m3"                   => (0, some(1))
}

test "lines of a time and an amount need no columns, wherever their blank cells are" {
  text = each(
    "*0,,5\n*1,6,",
    "At,By hand,By radio\n*0,5,\n*1,,6",
    "Opening,*0,4\n*0 5\n*1 6",
    ",*0,5\n,*1,6",
    "Account,12345\nExported,*9,by me\n*0,5\n*1;6",
    "Date,Time,Total,Note\n2026-06-01,00:00,5,\n2026-06-01,,00:01,6,",
  )
  expect sheet(text).columns == [] and totals(text) == [5, 6]
}

test "amounts that aren't under one another are one total across a repeated hour too" {
  lines = ["00:30\t\t998", "01:00\t\t999", "01:30\t1000", "01:00\t1001", "02:00\t1002"]
  expect totals(lines.map(it => "2026-11-01 {it}").join("\n")) == [998, 1002]
}

test "a column has its heading and its first values, whatever is above and below the heading" {
  export = sheet("Water use\n12 Elm St,,\nAt,Note,Total\n,,L\n*0,,5\n*1,ok,6\n*2,,7")
  expect export.heading_count == 4 and export.rows.size == 3
  expect export.columns[1..].map(it => "{it.heading}: {it.first_values.join(" ")}")
    == ["Note: ok", "Total: 5 6"]
}

test "blank cells keep their places" {
  text = "At,Note,Total,Used\n*0,,5,0\n*1,ok,,1\n*2,\"a; b, c\",7,\n*3,5\" pipe,8,1\n,,,"
  expect totals(text, amount: 2) == [5, 7, 8]
  expect totals("Note,At,Total\nnew,*0,5\n,*1,6\n,*2,7") == [5, 6, 7]
  expect totals("At,Total,Note\n*0,5,\n*1,,2 guests\n*2,7,") == [5, 7]
}

test "a semicolon in the only note doesn't hide that line's amount" {
  (lead, note) = (each("", ","), each("\"at 9:30; dry, I think\"", "dry; checked"))
  expect totals("{lead}*0,5,\n{lead}*1,6,{note}\n{lead}*2,7,") == [5, 6, 7]
}

test "a sensor may be unavailable for any number of lines" {
  text = "Id,Total,At\n{"a,unavailable,*0\n".repeat(300)}a,5,*1\na,6,*2"
  expect totals(text) == [5, 6] and sheet(text).heading_count == 1
}

test "a mistake is refused, even on the first line" {
  (first, last) = ("Id,Total,At\n", "\na,9,*5\na,9,*6")
  expect totals("{first}a,5,yesterday{last}") fails Problem.bad_time(2)
  expect totals("{first}a,5,2026-06-31 00:00{last}") fails Problem.bad_time(2)
  expect totals("{first}a,5,{last}") fails Problem.bad_time(2)
  expect totals("{first}a,5x,*0{last}") fails Problem.bad_amount(2)
  expect totals("At,Total,Used\n1780272000,5,0", amount: 1) fails Problem.bad_time(2)
  expect totals("At,Total,Used\n*0,5,0\n*1,6,1") fails Problem.no_amount_chosen
}

test "an amount that a stray comma has split is refused" {
  (text, amount, line) = each(
    ("*0,999\n*1,1,000\n*2,1,001", 1, 2),
    ("*0,1,000\n*1,1,002.5", 1, 1),
    ("*0,1,000\n*1,1,002.5", 2, 1),
    ("At,Total\n*0,10,5\n*1,11,5", 1, 2),
    ("Id,Total,At\na,999,*0\na,1,000,*1", 1, 3),
    ("At,Total,Note\n*0,999,\n*1,1,000,", 1, 3),
    ("At,Total,Note\n*0,1,000,\n*1,1,002,", 1, 2),
    ("At,Total,Used\n*0,999,0\n*1,1,000,1", 2, 3),
    ("At,Note,Total\n*0,,5\n*1,dry, I think,6", 2, 3),
  )
  expect totals(text, amount: amount) fails Problem.extra_column(line)
}

test "a comma that splits no amount does no harm" {
  text = each(
    "At,Total,Used\n*0,5,100\n*1,6,100",
    "At,Total,Used\n*0,5,0,\n*1,6,1,",
    "At,Total,Note\n*0,5,\n*1,6,dry, I think",
    "*0,5\n*1,6,checked",
    "*0,5,0\n*1,6,1",
  )
  expect totals(text, amount: 1) == [5, 6]
}

table Extra | heading: Str | cells: [Str; 3] {
  sensor    | "Sensor"     | ["kitchen", "kitchen", "kitchen"]
  meter     | "Meter"      | ["77", "77", "77"]
  note      | "Note"       | ["", "\"at 9:30; dry, I think\"", ""]
  blank     | ""           | ["", "", ""]
  battery   | "Battery"    | ["100", "", "99"]
}

type Extras = List<Extra> where it.size <= 3

test "the time and the amount are read from among any other columns" (
  before: Extras,
  between: Extras,
  after: Extras,
  is_time_first: Bool,
  has_heading: Bool,
) {
  (separator, joiner) = (each(",", ";", "\t"), each("T", ""))
  var lines = List<Text>()
  for i in (if has_heading { -1 } else { 0 })..3 {
    when = if i < 0 { "Day{joiner}Time" } else { "6/1/2026{joiner}0:0{i}" }
    when_cells = if joiner == "T" {
      when
    } else {
      when.replace("Day", "Day{separator}").replace("2026", "2026{separator}")
    }

    amount = if i < 0 { "Total" } else { "100{i}.5" }
    (first, second) = if is_time_first { (when_cells, amount) } else { (amount, when_cells) }
    others = [before, between, after].map(
      extras => extras.map(it => Text(if i < 0 { it.heading } else { it.cells[i] }))
    )
    lines.push((others[0] + [first] + others[1] + [second] + others[2]).join(separator))
  }

  export = sheet(lines.join("\n"))
  has_choice = (before + between + after).any(it => it is :meter | :battery)
  expect (export.first_guess.amount is none) == has_choice
  amount = export.columns.find_where(it => it.first_values.has("1000.5")) else 1
  found =
    read_meter(export, Layout { ..export.first_guess, amount }, Notation {}, zone_named("UTC"))
  expect found.meter.readings
    == List.filled_by(3, i => Reading { at: at("06-01 00:0{i}"), total: 1_000_500 + 1000 * i })
  expect export.heading_count == if has_heading { 1 } else { 0 }
}

test "no text makes it panic" (text: Text, more: Text) {
  _ = totals("{text}\na,*0,5,{more}\n{more}", amount: 2) catch _ { return }
}
