// Reads the readings and the vacant dates that a host pastes.
import time
import zone { Zone }
import ../rules/clock { Span, day, day_of, hour, since_midnight }
import ../rules/house { Vacancy, weekday_of }
import ../rules/meter { Meter, Reading, follows }
import ./cells { begins_with_digit, has_digit }
import ./notation { DateOrder, Notation, read_date, with_plain_spaces }
import ./sheet { Layout, Sheet }
import ./zones

pub type Problem =
  | too_few
  | no_amount_chosen
  | bad_time(line: Int)
  | bad_amount(line: Int)
  | extra_column(line: Int)
  | same_time(line: Int)
  | runs_backward(line: Int)
  | too_far(line: Int)
  | bad_dates(line: Int)
  | dates_listed(line: Int)
  | dates_reversed(line: Int)

pub fn Problem.message(self) -> Text {
  match self {
    :too_few => "It takes at least two lines like this one: 2026-06-01 07:30, 482113.4"
    :no_amount_chosen => "Choose the column that has the amounts."
    :bad_time(line) => "Line {line} should have a date and a time, such as 2026-06-01 07:30."
    :bad_amount(line) => "Line {line} has an amount that can't be read. Is the number style right?"
    :extra_column(line) => "Line {line} has too many columns. Has a comma split its amount? If not, give each column a heading."
    :same_time(line) => "Line {line} gives a second, different total for the same time."
    :runs_backward(line) =>
      "The meter runs backward at line {line}. Each line needs its running total."
    :too_far(line) => "Line {line} is over three years after the earliest. Are the years right?"
    :bad_dates(line) => "Line {line} should be a date or two, such as 2026-06-08 to 2026-06-12."
    :dates_listed(line) => "Line {line} could be two dates or a stretch. Write \"to\" for a stretch, or give each date its own line."
    :dates_reversed(line) => "Line {line} ends before it begins."
  }
}

// A mistyped year would squeeze the real readings into a sliver of the chart.
const longest_season = 3 * 366 * day

data Row { line: Int, reading: Reading, was_moved: Bool }

// A time that gives its zone is moved to the house's clock.
pub data Pasted { meter: Meter, has_moved_times: Bool, skipped_count: Int }

pub fn read_meter(export: Sheet, layout: Layout, notation: Notation, house: Zone) -> Pasted
    fails Problem {
  amount = layout.amount else fail Problem.no_amount_chosen
  var rows = export.rows.filter_map(row => {
    if export.has_split_amount(row, amount) { fail Problem.extra_column(row.line) }
    read_row(row.line, row.time_in(layout.time), row.cell(amount), notation, house)
  })

  skipped_count = export.rows.size - rows.size
  if rows.all(row => row.reading == rows[0].reading) { fail Problem.too_few }
  has_moved_times = rows.any(row => row.was_moved)
  rows.sort_by(row => row.reading.at)
  season = Span { start: rows[0].reading.at, end: rows[rows.size - 1].reading.at }
  repeats = zones.repeats_near(house, season)
  for repeat in repeats { leave_out(edit rows, repeat) }
  drop_repeated_hours(edit rows)

  var readings = List<Reading>()
  for row in rows {
    if readings.last() is some(last) {
      if last == row.reading { continue }
      if last.at == row.reading.at { fail Problem.same_time(row.line) }
      if last.total > row.reading.total { fail Problem.runs_backward(row.line) }
      if row.reading.at - readings[0].at > longest_season { fail Problem.too_far(row.line) }
    }

    readings.push(row.reading)
  }

  var meter = Meter.of(readings) else fail Problem.too_few
  for repeat in repeats { widen_to_a_gap(edit meter, repeat) }
  Pasted { meter, has_moved_times, skipped_count }
}

// This is none for a line that's skipped, because its amount has no digit.
fn read_row(line: Int, when: Str, amount: Str, notation: Notation, house: Zone) -> Row?
    fails Problem {
  stamp = notation.read_moment(when) else {
    // A line of words, such as a footer, makes no attempt at a time.
    if not has_digit(amount) and not begins_with_digit(when) { return none }
    fail Problem.bad_time(line)
  }

  if not has_digit(amount) { return none }
  total = notation.read_milliliters(amount) else fail Problem.bad_amount(line)
  reading = Reading { at: stamp.on_clock_of(house), total }
  Row { line, reading, was_moved: stamp.offset is not none }
}

// Drops the readings in a time that the house's clocks repeat. If the first or the last of all is
// among them, it goes to that time's edge, so that no water is lost.
fn leave_out(edit rows: List<Row>, repeat: Span) {
  from = rows.partition_point(row => row.reading.at < repeat.start)
  to = rows.partition_point(row => row.reading.at < repeat.end)
  first = rows[from..to].min_by(row => row.reading.total) else return
  last = rows[from..to].max_by(row => row.reading.total) else return
  (opening, closing) = (first.placed_at(repeat.start), last.placed_at(repeat.end))
  if to == rows.size { rows.push(closing) }
  rows.remove_range(from, to)
  if from == 0 { rows.insert(0, opening) }
}

fn Row.placed_at(self, at: Int) -> Row { Row { ..self, reading: Reading { ..@reading, at } } }

// On sparse readings, the wait across a repeated time may be too short for a gap. Then it takes in
// the wait beside it.
fn widen_to_a_gap(edit meter: Meter, repeat: Span) {
  while meter.step_count() > 1 {
    steps = meter.steps_in(repeat)
    if steps.count() == 0 or meter.is_gap(steps.from) { return }
    var readings = copy meter.readings
    readings.remove(min(steps.to, meter.step_count() - 1))
    meter = Meter.of(readings) else panic("two or more are left, in order")
  }
}

// A logger may keep another clock than the zone that the host gave. If it logs an hour twice early
// on a Sunday, when most clocks go back, that hour becomes a gap too.
fn drop_repeated_hours(edit rows: List<Row>) {
  var repeated = Set<Int>()
  for i in 1..rows.size {
    at = rows[i].reading.at
    if not follows(rows[i - 1].reading, rows[i].reading)
        and rows[i - 1].reading != rows[i].reading
        and may_repeat(at) {
      repeated.add(at.floor_div(hour))
    }
  }

  rows.retain(row => not repeated.has(row.reading.at.floor_div(hour)))
}

fn may_repeat(at: Int) -> Bool {
  month = time.date(Moment.from_seconds(at)).month
  weekday_of(day_of(at)) == 6 and since_midnight(at) < 4 * hour and month is 3 | 4 | 10 | 11
}

pub fn read_vacancies(text: Str, order: DateOrder?) -> List<Vacancy> fails Problem {
  var vacancies = List<Vacancy>()
  for index, line in with_plain_spaces(text).lines() {
    if line.is_blank() { continue }
    vacancies.push(read_vacancy(line.lower_ascii(), index + 1, order))
  }

  vacancies
}

fn read_vacancy(text: Str, line: Int, order: DateOrder?) -> Vacancy fails Problem {
  var spaced = Text(text)
  for joiner in ["to", " - ", "–", ",", ";"] { spaced = spaced.replace(joiner, " ") }
  words = spaced.words().list()
  if words.size is not 1..=2 { fail Problem.bad_dates(line) }
  first = read_date(words[0], order) else fail Problem.bad_dates(line)
  last = read_date(words[words.size - 1], order) else fail Problem.bad_dates(line)
  if words.size == 2 and is_a_list(text, words[0], words[1]) { fail Problem.dates_listed(line) }
  if last < first { fail Problem.dates_reversed(line) }
  Vacancy { first, last }
}

// Whether only a comma or a semicolon joins two of a line's words.
fn is_a_list(text: Str, first: Str, second: Str) -> Bool {
  rest = text.cut_text(first).1 else panic("the word came from this line")
  joiner = rest.cut_text(second).0.trim()
  not joiner.is_empty() and joiner.bytes.all(it => it is ',' | ';' or it.is_space())
}

pub fn write_vacancies(vacancies: [Vacancy]) -> Text {
  vacancies.map(it => "{it.first} to {it.last}").join("\n")
}
