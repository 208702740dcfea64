import ../helpers { at, zone_named }
import ../state/saved
import ../text/notation { Notation }
import ../text/pasted { Pasted, Problem, read_meter }
import ../text/sheet { Sheet }
import ./logbook { Amounts }

const los_angeles = "America/Los_Angeles"

fn read(lines: [Text], style: Notation, house: Str, added_to: Logbook? = none) -> Pasted {
  export = Sheet(lines.join("\n"), style)
  read_meter(export, export.first_guess, style, zone_named(house), added_to: added_to)
}

// Pastes the first piece, and adds each of the others to what has come back from storage.
fn in_pieces(pieces: [List<Text>], amounts: Amounts, house: Str) -> Meter {
  style = Notation { amounts }
  var packed = saved.pack(read(pieces[0], style, house).book)
  for piece in pieces[1..] {
    book = packed.unpack() else panic("it was just packed")
    packed = saved.pack(add(book, read(piece, style, house, added_to: book).book).book)
  }

  saved.meter_of(packed.unpack()) else panic("each piece was accepted")
}

// Takes pieces such as "00:00,1 00:01,2 / 00:02,3", and gives the liters in all.
fn total(date: Str, pieces: Str, amounts: Amounts = :totals, house: Str = los_angeles) -> Int {
  lines = pieces.split('/').list().map(piece => piece.words().list().map(it => "2026-{date} {it}"))
  readings = in_pieces(lines, amounts, house).readings
  (readings[readings.size - 1].total - readings[0].total) / 1000
}

test "lines may be added before, among or after the saved ones, one at a time" {
  expect total("06-01", "00:02,3 00:04,5 / 00:03,4 / 00:00,1 / 00:09,8 / 00:04,5") == 7
  expect total("06-01", "00:02,3 00:04,5 / 00:03,4 / 00:00,1 / 00:04,5", amounts: :usage_from) == 13
}

test "the added line that's at odds with the saved ones is named" {
  // On the second date, a piece that was at odds with itself would pass for a repeated hour.
  (date, had) = each(
    ("06-01", "02:00,10 02:02,20 / 02:00,10 02:02,20"),
    ("03-15", "02:00,10 02:02,20 / 00:00,1 05:00,40"),
  )
  expect total(date, "{had} 02:02,{each(19, 21)}") fails Problem.contradicts(3)
  expect total(
    date,
    "{had} {each("01:59,11", "02:01,9", "02:01,21", "02:03,19")}",
  ) fails Problem.runs_backward(3)
  expect total("06-01", "{had} 02:05,30 02:05,31") fails Problem.same_time(4)
  expect total(date, "{had} 02:02,21", amounts: :usage_until) fails Problem.contradicts(3)
}

test "the whole may not last over three years, or be of two kinds" {
  had = read(["2026-06-01 00:00,5", "2028-06-01 00:00,6"], Notation {}, "UTC").book
  far = each("2025-05-01 00:00,1", "2029-07-01 00:00,9")
  expect read(
    ["2026-05-01 00:00,4", far],
    Notation {},
    "UTC",
    added_to: had,
  ) fails Problem.too_long(2)
  expect read(
    ["2025-12-01 00:00,4", "2029-01-01 00:00,9"],
    Notation {},
    "UTC",
    added_to: had,
  ) fails Problem.too_far(2)
  expect read(
    ["2026-06-02 00:00,5"],
    Notation { amounts: :usage_from },
    "UTC",
    added_to: had,
  ) fails Problem.other_kind(:totals)
  expect read(["time,total"], Notation {}, "UTC", added_to: had) fails Problem.nothing_to_add
}

test "usage in another unit adds up with what's saved, before any rounding" {
  lines: List<Text> = ["2026-06-01 00:00,0.001", "2026-06-01 00:01,0.001"]
  had = read(lines, Notation { amounts: :usage_from, unit: :gallons }, "UTC").book
  added = read(["2026-06-01 00:02,0.0009"], Notation { amounts: :usage_from }, "UTC", added_to: had)
  expect added.meter.readings.last()?.total == 8
}

fn used(pieces: Str) -> Int { total("11-01", pieces, amounts: :usage_from) }

test "usage in a repeated hour is refused if it can't be told from what's saved" {
  expect used("00:00,1 01:00,5 / 01:00,{each(5, 6)} 02:00,2") fails Problem.unclear_run(1)
  expect used("00:00,1 01:00,5 / 00:00,1 01:00,5 01:00,5 02:00,2") == 13
  expect used("00:00,1 01:00,5 01:00,5 / 01:00,5 02:00,2") == 13
  expect used("00:00,1 01:00,5 02:00,2 / 00:00,1 01:00,5 02:00,2") == 8
  expect used("00:00,1 01:00,5 02:00,2 / 00:00,1 01:00,6 02:00,2") fails Problem.contradicts(2)
  expect used("00:00,1 01:00,5 01:00,6 / 01:00,7") fails Problem.contradicts(1)
}

test "a repeated hour hides no total that's at odds with the saved ones" {
  expect total("11-01", "00:30,10 01:30,20 / 02:00,15") fails Problem.runs_backward(1)
  expect total("11-01", "00:30,10 02:00,20 / 01:30,{each(9, 21)}") fails Problem.runs_backward(1)
  expect total("11-01", "00:30,10 01:30,12 01:30,14 02:00,20 / 01:30,13") fails Problem.contradicts(
    1
  )
}

type Position = Int where 0 <= it < 40
type Tenths = Int where 0 <= it <= 2
data DrawnLine { tenths: Tenths, is_missing_too: (Bool, Bool) }

// Ten hours from 21:00 in Los Angeles, with a line each quarter of an hour unless it's missing.
fn night(date: Str, uses: [DrawnLine], amounts: Amounts, is_in_utc: Bool) -> List<(Int, Text)> {
  var lines = List<(Int, Text)>(), dial = 0
  for i in 0..40 {
    use = uses.get(i % max(1, uses.size))
      else DrawnLine { tenths: 1, is_missing_too: (false, false) }
    dial += use.tenths
    if i > 1 and use.is_missing_too == (true, true) { continue }
    moment = at("{date} 04:00") + 900 * i
    hours_behind = if is_in_utc { 0 } else if date == "11-01" and i >= 20 { 8 } else { 7 }
    when = "{Moment.from_seconds(moment - 3600 * hours_behind)}"
    tenths = if amounts == :totals { dial } else { use.tenths }
    lines.push(
      (i, "{if is_in_utc { when } else { when.replace("Z", "") }},{tenths / 10}.{tenths % 10}")
    )
  }

  lines
}

test "pieces in any order, with any overlap, make the meter that one paste does" (
  uses: List<DrawnLine>,
  cuts: List<(Position, Position)>,
  amounts: Amounts,
  is_in_utc: Bool,
) {
  date = each("06-01", "11-01")
  lines = night(date, uses, amounts, is_in_utc)
  spans = cuts.first_items(6).map(((a, b)) => Span { start: min(a, b), end: max(a, b) + 1 })
  pieces = spans.map(span => lines.filter(it => span.has(it.0))).filter(it => not it.is_empty())
  if pieces.is_empty() { return }
  _ = read(pieces[0].map(it => it.1), Notation { amounts }, los_angeles) catch :too_few { return }

  all = lines.filter(it => spans.any(span => span.has(it.0))).map(it => it.1)
  meter = in_pieces(
    pieces.map(piece => piece.map(it => it.1)),
    amounts,
    los_angeles,
  ) catch refusal {
    expect refusal is Problem(:unclear_run(_)) and date == "11-01"
    expect pieces.any(piece => [piece[0].0, piece[piece.size - 1].0].any(it => it is 16..=23))
    return
  }

  expect meter == read(all, Notation { amounts }, los_angeles).meter
  if amounts != :totals {
    expect meter.readings.last()?.total == all.sum(
      it => 100 * ((it.cut(',').1 else "").replace(".", "").to_int() else panic("it's a figure"))
    )
  }
}
