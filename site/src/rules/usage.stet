// Makes a meter of usage, by adding it up from zero.
import ./clock { Span }
import ./logbook { Flaw, Line, Logbook, most_milliliters, parts_in_a_milliliter }
import ./meter { Meter, Reading, Wait }
import ./waits { even_waits_are_usual, is_among_even_waits, usual_waits }

pub fn meter_of(book: Logbook) -> Meter fails Flaw {
  claim if succeeds { adds_up(result, book) }
  claim if succeeds and has_no_line_missing(book.lines) {
    every reading in result.readings { reading.wait != :unmeasured }
  }

  times = distinct_times(book)
  if times.size < 2 { fail Flaw.too_few }
  waits = List.filled_by(times.size - 1, i => times[i + 1] - times[i])
  usual = usual_waits(waits)

  // With no line missing, each wait is its own usual one, so each line covers all of it.
  spec is_whole = has_no_line_missing(book.lines)
  prove every i in 0..waits.size { not is_whole or usual[i] == waits[i] } by {
    if is_whole { even_waits_are_usual(waits, i, usual[i]) }
  }

  var readings: List<Reading> = [Reading { at: covered(book, times, 0, usual).start, total: 0 }]
  var used = i128(0), i = 0
  for done, line in book.lines {
    invariant used == book.lines[..done].sum(it => it.amount) and used >= 0
    invariant readings.size > 0 and readings[0].total == 0 and readings[0].wait == :measured
    invariant is_nearest(readings[readings.size - 1].total, used, book.rounded_to)
    invariant if is_whole {
      i == max(0, done - 1)
        and (every reading in readings { reading.wait != :unmeasured })
        and readings[readings.size - 1].at
          == if book.amounts == :usage_from {
            times.get(done) else (times[done - 1] + usual[done - 2])
          } else {
            times.get(done - 1) else (times[0] - usual[0])
          }
    }

    if line.amount > most_milliliters * parts_in_a_milliliter - used { fail Flaw.too_much(line) }
    used += line.amount
    if times[i] != line.at { i += 1 }
    span = covered(book, times, i, usual)
    is_repeated = book.repeats_at(line.at) or book.repeats.any(it => it.overlaps(span))
    add(
      edit readings,
      span,
      rounded(used, book.rounded_to),
      if is_repeated { :repeated } else { :covered },
    )
  }

  Meter.of(readings) else panic("the spans follow one another, and no amount is negative")
}

// The meter goes from zero to the exact sum of every line, rounded just once.
pub spec fn adds_up(meter: Meter, book: Logbook) -> Bool {
  last = meter.readings[meter.readings.size - 1]
  meter.readings[0].total == 0
    and is_nearest(last.total, book.lines.sum(it => it.amount), book.rounded_to)
}

// Each wait is among 21 in a row that are equal, however often the pace changes.
spec fn has_no_line_missing(lines: [Line]) -> Bool {
  waits = waits_between(lines)
  (every i in 1..lines.size { lines[i - 1].at < lines[i].at })
    and every i in 0..waits.size { is_among_even_waits(waits, i) }
}

spec fn waits_between(lines: [Line]) -> [Int] {
  range_list(0, lines.size - 1).map(i => lines[i + 1].at - lines[i].at)
}

// A half rounds up.
spec fn is_nearest(milliliters: Int, parts: Int, rounded_to: Int) -> Bool {
  error = 2 * (milliliters * parts_in_a_milliliter - parts)
  -rounded_to * parts_in_a_milliliter < error <= rounded_to * parts_in_a_milliliter
}

// Only a time that the clocks repeat may have two lines.
fn distinct_times(book: Logbook) -> List<Int> fails Flaw {
  claim if succeeds
      and (every i in 1..book.lines.size { book.lines[i - 1].at < book.lines[i].at }) {
    result == book.lines.map(it => it.at)
  }

  var times = List<Int>()
  for i, line in book.lines {
    if times.last() != line.at {
      times.push(line.at)
    } else if not book.repeats_at(line.at) {
      fail Flaw.same_time(book.lines[i - 1], line)
    }
  }

  times
}

// The time that the usage at `times[i]` covers. A line with no wait on its side goes by the usual
// one at that end.
fn covered(book: Logbook, times: [Int], i: Int, usual: [Int]) -> Span {
  at = times[i]
  is_ahead = book.amounts == :usage_from
  other = if is_ahead { i + 1 } else { i - 1 }
  usual_wait = usual[min(i, other).clamp(0, usual.size - 1)]
  wait = times.get(other).map(it => (it - at).abs()) else usual_wait
  length = if 2 * wait > 3 * usual_wait { usual_wait } else { wait }
  if is_ahead { Span { start: at, end: at + length } } else { Span { start: at - length, end: at } }
}

// Adds a step, and any unmeasured time before it. All of a repeated hour is one step.
fn add(edit readings: List<Reading>, span: Span, total: Int, wait: Wait) {
  last = copy readings[readings.size - 1]
  if last.at < span.start {
    readings.push(Reading { at: span.start, total: last.total, wait: :unmeasured })
  } else if wait == :repeated and last.wait == :repeated {
    readings.truncate(readings.size - 1)
  }

  readings.push(Reading { at: span.end, total, wait })
}

fn rounded(parts: i128, to: Int) -> Int {
  proved require parts >= 0 and to > 0
  claim is_nearest(result, parts, to)

  size = parts_in_a_milliliter * to
  Int((parts + size / 2) / size) * to
}
