// Adds a piece to the saved lines. Wherever they have an hour that's repeated, the meter asks no
// questions, so what the two make of each other there is checked here.
import ./clock { Span }
import ./logbook { Flaw, Line, Logbook, is_union, longest_season }
import ./meter { Meter }
import ./totals

// Why a piece that may be sound by itself doesn't go with the saved lines.
pub type Clash = other_kind | too_long(Line) | contradicts(Line) | unclear_run(Line)

pub data Whole { book: Logbook, meter: Meter }

pub fn add(saved: Logbook, piece: Logbook) -> Whole fails Clash | Flaw {
  claim if succeeds {
    piece.amounts == saved.amounts and result.book.amounts == saved.amounts
  }

  claim if succeeds { is_union(result.book.lines, saved.lines, piece.lines) }

  if piece.amounts != saved.amounts { fail Clash.other_kind }
  Span { start, end } = saved.span()
  if piece.lines.first_where(it => max(end, it.at) - min(start, it.at) > longest_season)
      is some(far) {
    fail Clash.too_long(far)
  }

  book = saved.joined(piece)
  for hour in book.repeats + doubled_hours(book, saved, piece) {
    check_times(book.lines_in(hour), saved, piece, hour)
    if book.amounts == :totals { check_edges(book, saved, hour) }
  }

  Whole { meter: book.meter(), book }
}

// An hour that's logged twice only once the two are together is no repeated hour. They disagree.
fn doubled_hours(book: Logbook, saved: Logbook, piece: Logbook) -> List<Span> fails Flaw {
  if book.amounts != :totals { return [] }
  doubled = totals.doubled_hours(book)
  if doubled.is_empty() { return [] }
  (in_saved, in_piece) = (totals.doubled_hours(saved), totals.doubled_hours(piece))
  for hour, flaw in doubled {
    if not in_saved.has(hour) and not in_piece.has(hour) { fail flaw }
  }

  doubled.keys()
}

// A clock shows a time no more than twice. If each has one usage line for it, those may be one line
// or one from each run, unless the piece goes right through the hour and so would have had both.
fn check_times(lines: [Line], saved: Logbook, piece: Logbook, hour: Span) fails Clash {
  is_through = piece.line_before(hour) is not none and piece.line_after(hour) is not none
  for together in lines.chunks_by(it => it.at) {
    second = Span { start: together[0].at, end: together[0].at + 1 }
    (had, given) = (saved.lines_in(second), piece.lines_in(second))
    if together.size > max(2, max(had.size, given.size)) {
      fail Clash.contradicts(given.first_where(it => not had.has(it)) else given[0])
    }

    if piece.amounts != :totals and had.size == 1 and given.size == 1 {
      if not is_through { fail Clash.unclear_run(given[0]) }
      if had != given { fail Clash.contradicts(given[0]) }
    }
  }
}

// Where one's lines are in the hour and the other's are beside it, the meter has to go forward.
fn check_edges(book: Logbook, saved: Logbook, hour: Span) fails Flaw {
  (before, after) = (book.line_before(hour), book.line_after(hour))
  for line in book.lines_in(hour) {
    for pair in [(before, some(line)), (some(line), after)] {
      (some(earlier), some(later)) = pair else continue
      if earlier.amount > later.amount and saved.has(earlier) != saved.has(later) {
        fail Flaw.runs_backward(earlier, later)
      }
    }
  }
}
