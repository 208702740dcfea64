// Makes a meter of running totals.
import time
import ./clock { Span, day_of, hour, since_midnight }
import ./house { weekday_of }
import ./logbook { Flaw, Line, Logbook }
import ./meter { Meter, Reading, follows }

// A reading, and the line that it came from, which is the one to name if it has a flaw.
data Logged { line: Line, reading: Reading }

pub fn meter_of(book: Logbook) -> Meter fails Flaw {
  if book.lines.size < 2 { fail Flaw.too_few }
  var logged = logged_in(book)
  doubled = doubled_in(logged)
  if not doubled.is_empty() {
    logged.retain(it => not doubled.has(hour_around(it.reading.at)))
  }

  var readings = List<Reading>()
  for i, it in logged {
    if i > 0 and flaw_in(logged[i - 1], it) is some(flaw) { fail flaw }
    if readings.last() != it.reading { readings.push(it.reading) }
  }

  var meter = Meter.of(readings) else fail Flaw.too_few
  for repeat in book.repeats { widen_to_a_gap(edit meter, repeat) }
  meter
}

fn logged_in(book: Logbook) -> List<Logged> fails Flaw {
  var logged = book.lines.map(line => {
    total = Int.of(line.amount) else fail Flaw.too_much(line)
    Logged { line, reading: Reading { at: line.at, total } }
  })

  for repeat in book.repeats { leave_out(edit logged, repeat) }
  logged
}

fn flaw_in(earlier: Logged, later: Logged) -> Flaw? {
  if earlier.reading == later.reading or follows(earlier.reading, later.reading) { return none }
  if earlier.reading.at == later.reading.at { return Flaw.same_time(earlier.line, later.line) }
  Flaw.runs_backward(earlier.line, later.line)
}

// Drops the readings in a time that the house's clocks repeat. If the first or the last of all is
// among them, it goes to that time's edge, so that no water is lost.
fn leave_out(edit logged: List<Logged>, repeat: Span) {
  from = logged.partition_point(it => it.reading.at < repeat.start)
  to = logged.partition_point(it => it.reading.at < repeat.end)
  first = logged[from..to].min_by(it => it.reading.total) else return
  last = logged[from..to].max_by(it => it.reading.total) else return
  (opening, closing) = (first.placed_at(repeat.start), last.placed_at(repeat.end))
  if to == logged.size { logged.push(closing) }
  logged.remove_range(from, to)
  if from == 0 { logged.insert(0, opening) }
}

fn Logged.placed_at(self, at: Int) -> Logged {
  Logged { ..self, reading: Reading { ..@reading, at } }
}

// On sparse readings, the wait across a repeated time may be too short for a gap. Then it takes in
// the wait beside it.
fn widen_to_a_gap(edit meter: Meter, repeat: Span) {
  while meter.step_count() > 1 {
    steps = meter.steps_in(repeat)
    if steps.count() == 0 or meter.is_gap(steps.from) { return }
    var readings = copy meter.readings
    readings.remove(min(steps.to, meter.step_count() - 1))
    meter = Meter.of(readings) else panic("two or more are left, in order")
  }
}

// A logger may keep another clock than the zone that the host gave. If it logs an hour twice early
// on a Sunday, when most clocks go back, that hour becomes a gap too. Each comes with the flaw that
// gave it away.
pub fn doubled_hours(book: Logbook) -> Map<Span, Flaw> fails Flaw { doubled_in(logged_in(book)) }

fn doubled_in(logged: [Logged]) -> Map<Span, Flaw> {
  var doubled = Map<Span, Flaw>()
  for i in 1..logged.size {
    at = logged[i].reading.at
    if flaw_in(logged[i - 1], logged[i]) is some(flaw) and may_repeat(at) {
      _ = doubled.get_or_insert(hour_around(at), flaw)
    }
  }

  doubled
}

fn hour_around(at: Int) -> Span {
  start = at - at.floor_mod(hour)
  Span { start, end: start + hour }
}

pub fn may_repeat(at: Int) -> Bool {
  month = time.date(Moment.from_seconds(at)).month
  weekday_of(day_of(at)) == 6 and since_midnight(at) < 4 * hour and month is 3 | 4 | 10 | 11
}
