// The lines that the host has given. These are what's saved, and the meter is worked out from them
// afresh, because one more line can change what the others mean.
import json { Json }
import ./clock { Span, day }
import ./meter { Meter }
import ./totals
import ./usage

// A mistyped year would squeeze the real readings into a sliver of the chart.
pub const longest_season = 3 * 366 * day

// No meter's dial holds a million cubic meters.
pub const most_milliliters = 1_000_000_000_000

// These are small enough that any unit's first 15 decimals are a whole number of them.
pub const parts_in_a_milliliter: i128 = 1_000_000_000_000_000_000_000

pub table Amounts | label: Str {
  totals          | "Running totals"
  usage_from      | "Usage from each time"
  usage_until     | "Usage up to each time"
}

pub Amounts is Json

// A running total is in milliliters. Usage is in parts of one, so that its sum can be rounded last.
pub data Line { at: Int, amount: i128 }
pub Line is Ordered

// Why some lines make no meter.
pub type Flaw =
  | too_few
  | same_time(Line, Line)
  | runs_backward(earlier: Line, later: Line)
  | too_far(Line)
  | too_much(Line)

pub type Logbook {
  pub readonly amounts: Amounts,
  pub readonly lines: List<Line>,
  // The times near these lines that the house's clocks repeat, by the zone they were pasted with.
  pub readonly repeats: List<Span>,
  // The milliliters that the sum of the usage is rounded to.
  pub readonly rounded_to: Int,
}
  claim @lines.size > 0 and @lines.is_sorted()
  claim every line in @lines { line.amount >= 0 }
  claim @rounded_to > 0
  claim every repeat in @repeats { repeat.start < repeat.end }

pub fn Logbook.of(
  amounts: Amounts,
  take lines: List<Line>,
  take repeats: List<Span>,
  rounded_to: Int = 1,
) -> Logbook? {
  if lines.is_empty() or not lines.is_sorted() or lines.any(it => it.amount < 0) { return none }
  if repeats.any(it => it.start >= it.end) or rounded_to <= 0 { return none }
  Logbook { amounts, lines, repeats, rounded_to }
}

// From the first line's time to the last's.
pub fn Logbook.span(self) -> Span {
  Span { start: @lines[0].at, end: @lines[@lines.size - 1].at }
}

pub fn Logbook.repeats_at(self, at: Int) -> Bool { @repeats.any(it => it.has(at)) }

pub fn Logbook.lines_in(self, span: Span) -> [Line] {
  @lines[@count_before(span.start)..@count_before(span.end)]
}

pub fn Logbook.line_before(self, span: Span) -> Line? { @lines.get(@count_before(span.start) - 1) }

pub fn Logbook.line_after(self, span: Span) -> Line? { @lines.get(@count_before(span.end)) }

fn Logbook.count_before(self, at: Int) -> Int { @lines.partition_point(it => it.at < at) }

pub fn Logbook.has(self, line: Line) -> Bool {
  @lines.get(@lines.partition_point(it => it < line)) == line
}

// A line that's in both counts once. One that a repeated hour has twice is still there twice.
pub fn Logbook.joined(self, other: Logbook) -> Logbook {
  claim is_union(result.lines, @lines, other.lines) and result.amounts == @amounts

  Logbook {
    amounts: @amounts,
    lines: union(@lines, other.lines),
    repeats: (@repeats + other.repeats.filter(it => not @repeats.has(it))).sorted_by(
      it => (it.start, it.end)
    ),
    rounded_to: min(@rounded_to, other.rounded_to),
  }
}

pub spec fn is_union(whole: [Line], left: [Line], right: [Line]) -> Bool {
  every line: Line {
    whole.count_of(line) == max(left.count_of(line), right.count_of(line))
  }
}

fn union(left: [Line], right: [Line]) -> List<Line> {
  proved require left.is_sorted() and right.is_sorted()
  claim result.is_sorted() and is_union(result, left, right)

  var lines = List<Line>(), i = 0, j = 0
  while i < left.size or j < right.size {
    invariant 0 <= i <= left.size and 0 <= j <= right.size and lines.is_sorted()
    invariant if lines.last() is some(last) {
      (i == left.size or last <= left[i]) and (j == right.size or last <= right[j])
    }

    invariant every line: Line {
      lines.count_of(line) + max(left[i..].count_of(line), right[j..].count_of(line))
        == max(left.count_of(line), right.count_of(line))
    }

    next = if j == right.size or (i < left.size and left[i] < right[j]) {
      left[i]
    } else {
      right[j]
    }

    prove left.get(i) == next or left[i..].count_of(next) == 0
    prove right.get(j) == next or right[j..].count_of(next) == 0
    lines.push(next)
    if left.get(i) == next { i += 1 }
    if right.get(j) == next { j += 1 }
  }

  lines
}

// It has each line as often as the piece that has it most often.
spec fn gathers(whole: Logbook, pieces: [Logbook]) -> Bool {
  every line: Line {
    (every piece in pieces { piece.lines.count_of(line) <= whole.lines.count_of(line) })
      and any piece in pieces { piece.lines.count_of(line) == whole.lines.count_of(line) }
  }
}

pub proof fn adding_gathers_the_pieces(
  saved: Logbook,
  pieces: [Logbook],
  piece: Logbook,
  whole: Logbook,
) {
  require gathers(saved, pieces) and is_union(whole.lines, saved.lines, piece.lines)
  claim gathers(piece, [piece]) and gathers(whole, pieces + [piece])
}

// It doesn't matter in which order the pieces were added, or how often.
pub proof fn the_same_pieces_make_the_same_lines(
  one: Logbook,
  pieces: [Logbook],
  other: Logbook,
  shuffled: [Logbook],
) {
  require gathers(one, pieces) and gathers(other, shuffled)
  require (every piece in pieces { shuffled.has(piece) })
    and every piece in shuffled { pieces.has(piece) }
  claim one.lines == other.lines

  sorted_lines_have_one_order(one.lines, other.lines)
}

proof fn sorted_lines_have_one_order(one: [Line], other: [Line]) {
  require one.is_sorted() and other.is_sorted()
  require every line: Line { one.count_of(line) == other.count_of(line) }
  claim one == other

  if one.size > 0 and other.size > 0 {
    prove one.has(other[0]) and other.has(one[0])
    prove one[0] == other[0]
    sorted_lines_have_one_order(one[1..], other[1..])
  }
}

pub fn Logbook.meter(self) -> Meter fails Flaw {
  claim if succeeds and @amounts != :totals { usage.adds_up(result, self) }

  if @lines.first_where(it => it.at - @span().start > longest_season) is some(late) {
    fail Flaw.too_far(late)
  }

  if @amounts == :totals { totals.meter_of(self) } else { usage.meter_of(self) }
}
