// The lines that the host has given. These are what's saved, and the meter is worked out from them
// afresh, because one more line can change what the others mean.
import ./clock { Span, day }
import ./meter { Meter }
import ./totals

// A mistyped year would squeeze the real readings into a sliver of the chart.
pub const longest_season = 3 * 366 * day

// The amount is a running total, in milliliters.
pub data Line { at: Int, amount: i128 }
pub Line is Ordered

// Why some lines make no meter.
pub type Flaw =
  | too_few
  | same_time(Line, Line)
  | runs_backward(earlier: Line, later: Line)
  | too_far(Line)
  | too_much(Line)

pub type Logbook {
  pub readonly lines: List<Line>,
  // The times near these lines that the house's clocks repeat, by the zone they were pasted with.
  pub readonly repeats: List<Span>,
}
  claim @lines.is_sorted()
  claim every repeat in @repeats { repeat.start < repeat.end }

pub fn Logbook.of(take lines: List<Line>, take repeats: List<Span>) -> Logbook? {
  if not lines.is_sorted() or repeats.any(it => it.start >= it.end) { return none }
  Logbook { lines, repeats }
}

pub fn Logbook.meter(self) -> Meter fails Flaw {
  first = @lines.first() else fail Flaw.too_few
  if @lines.first_where(it => it.at - first.at > longest_season) is some(late) {
    fail Flaw.too_far(late)
  }

  totals.meter_of(self)
}
