// The lines that the host has given. These are what's saved, and the meter is worked out from them
// afresh, because one more line can change what the others mean.
import json { Json }
import ./clock { Span, day }
import ./meter { Meter }
import ./totals
import ./usage

// A mistyped year would squeeze the real readings into a sliver of the chart.
pub const longest_season = 3 * 366 * day

// No meter's dial holds a million cubic meters.
pub const most_milliliters = 1_000_000_000_000

// These are small enough that any unit's first 15 decimals are a whole number of them.
pub const parts_in_a_milliliter: i128 = 1_000_000_000_000_000_000_000

pub table Amounts | label: Str {
  totals | "Running totals"
  usage_from | "Usage from each time"
  usage_until | "Usage up to each time"
}

pub Amounts is Json

// A running total is in milliliters. Usage is in parts of one, so that its sum can be rounded last.
pub data Line { at: Int, amount: i128 }
pub Line is Ordered

// Why some lines make no meter.
pub type Flaw =
  | too_few
  | same_time(Line, Line)
  | runs_backward(earlier: Line, later: Line)
  | too_far(Line)
  | too_much(Line)

pub type Logbook {
  pub readonly amounts: Amounts,
  pub readonly lines: List<Line>,
  // The times near these lines that the house's clocks repeat, by the zone they were pasted with.
  pub readonly repeats: List<Span>,
  // The milliliters that the sum of the usage is rounded to.
  pub readonly rounded_to: Int,
}
  claim @lines.is_sorted()
  claim every line in @lines { line.amount >= 0 }
  claim @rounded_to > 0
  claim every repeat in @repeats { repeat.start < repeat.end }

pub fn Logbook.of(amounts: Amounts, take lines: List<Line>, take repeats: List<Span>, rounded_to: Int = 1) -> Logbook? {
  if not lines.is_sorted() or lines.any(it => it.amount < 0) { return none }
  if repeats.any(it => it.start >= it.end) or rounded_to <= 0 { return none }
  Logbook { amounts, lines, repeats, rounded_to }
}

pub fn Logbook.repeats_at(self, at: Int) -> Bool { @repeats.any(it => it.has(at)) }

pub fn Logbook.meter(self) -> Meter fails Flaw {
  first = @lines.first() else fail Flaw.too_few
  if @lines.first_where(it => it.at - first.at > longest_season) is some(late) {
    fail Flaw.too_far(late)
  }

  if @amounts == :totals { totals.meter_of(self) } else { usage.meter_of(self) }
}
