// Reads the readings and the vacant dates that a host pastes.
import zone { Zone }
import ../rules/adding { Clash, Whole }
import ../rules/clock { Span }
import ../rules/house { Vacancy }
import ../rules/logbook { Amounts, Flaw, Line, Logbook }
import ../rules/meter { Meter }
import ./cells { begins_with_digit, has_digit }
import ./notation { DateOrder, Notation, read_date, with_plain_spaces }
import ./sheet { Layout, Sheet }
import ./zones

pub type Problem =
  | too_few
  | no_amount_chosen
  | bad_time(line: Int)
  | bad_amount(line: Int)
  | extra_column(line: Int)
  | same_time(line: Int)
  | runs_backward(line: Int)
  | too_far(line: Int)
  | too_much(line: Int)
  | nothing_to_add
  | other_kind(saved: Amounts)
  | contradicts(line: Int)
  | too_long(line: Int)
  | unclear_run(line: Int)
  | bad_dates(line: Int)
  | dates_listed(line: Int)
  | dates_reversed(line: Int)

pub fn Problem.message(self) -> Text {
  match self {
    :too_few => "It takes at least two lines like this one: 2026-06-01 07:30, 482113.4"
    :no_amount_chosen => "Choose the column that has the amounts."
    :bad_time(line) => "Line {line} should have a date and a time, such as 2026-06-01 07:30."
    :bad_amount(line) => "Line {line} has an amount that can't be read. Is the number style right?"
    :extra_column(line) => "Line {line} has too many columns. Has a comma split its amount? If not, give each column a heading."
    :same_time(line) => "Line {line} gives a second, different amount for the same time."
    :runs_backward(line) =>
      "The meter runs backward at line {line}. Are the amounts running totals?"
    :too_far(line) => "Line {line} is over three years after the earliest. Are the years right?"
    :too_much(line) =>
      "The usage passes a million cubic meters at line {line}. Are these running totals?"
    :nothing_to_add => "It takes a line like this one: 2026-06-01 07:30, 482113.4"
    :other_kind(saved) =>
      "Your saved readings are {saved.label.lower_ascii()}, so only that kind can be added."
    :contradicts(line) => "Line {line} contradicts the amount that's saved for that time."
    :too_long(line) =>
      "Line {line} would bring your readings to over three years. Are the years right?"
    :unclear_run(line) => "Line {line} is in an hour that the clocks repeat, and may or may not be saved already. Add an export that runs right through that hour."
    :bad_dates(line) => "Line {line} should be a date or two, such as 2026-06-08 to 2026-06-12."
    :dates_listed(line) => "Line {line} could be two dates or a stretch. Write \"to\" for a stretch, or give each date its own line."
    :dates_reversed(line) => "Line {line} ends before it begins."
  }
}

// A line that has been read, and its `number` in the paste. If its time gives a zone, `in_utc` is
// when that was, and `line` has it on the house's clock.
data PastedLine { number: Int, line: Line, in_utc: Int? }

// `book` has just the pasted lines, and `meter` has any saved ones too. `new_count` is how many
// lines it adds to those.
pub data Pasted {
  book: Logbook,
  meter: Meter,
  new_count: Int?,
  has_moved_times: Bool,
  skipped_count: Int,
}

pub fn read_meter(
  export: Sheet,
  layout: Layout,
  notation: Notation,
  house: Zone,
  added_to: Logbook? = none,
) -> Pasted fails Problem {
  amount = layout.amount else fail Problem.no_amount_chosen
  var pasted = export.rows.filter_map(row => {
    if export.has_split_amount(row, amount) { fail Problem.extra_column(row.line) }
    read_row(row.line, row.time_in(layout.time), row.cell(amount), notation, house)
  })

  if pasted.is_empty() {
    fail if added_to is none { Problem.too_few } else { Problem.nothing_to_add }
  }

  pasted.sort_by(it => it.line)
  book = logbook_of(pasted, notation, house)
  (meter, new_count): (Meter, Int?) = if added_to is some(saved) {
    whole = add(saved, book, pasted)
    (whole.meter, some(whole.book.lines.size - saved.lines.size))
  } else {
    (book.meter() catch flaw { fail problem_of(flaw, pasted) }, none)
  }

  has_moved_times = pasted.any(it => it.in_utc is not none)
  Pasted { book, meter, new_count, has_moved_times, skipped_count: export.rows.size - pasted.size }
}

fn add(saved: Logbook, piece: Logbook, pasted: [PastedLine]) -> Whole fails Problem {
  adding.add(saved, piece) catch refusal {
    fail match refusal {
      Clash(:other_kind) => Problem.other_kind(saved.amounts)
      Clash(:too_long(line)) => Problem.too_long(number_of([line], pasted))
      Clash(:contradicts(line)) => Problem.contradicts(number_of([line], pasted))
      Clash(:unclear_run(line)) => Problem.unclear_run(number_of([line], pasted))
      Flaw(flaw) => problem_with_saved(flaw, pasted, saved)
    }
  }
}

// Of two lines at odds, the one to name is the one that isn't saved yet.
fn problem_with_saved(flaw: Flaw, pasted: [PastedLine], saved: Logbook) -> Problem {
  match flaw {
    :same_time(had, given) if saved.has(had) => :contradicts(number_of([given, had], pasted))
    :same_time(given, had) if saved.has(had) => :contradicts(number_of([given, had], pasted))
    :runs_backward(given, had) if saved.has(had) => :runs_backward(number_of([given, had], pasted))
    else => problem_of(flaw, pasted)
  }
}

// A line that's given twice counts once, unless it's the usage in both runs of a repeated hour.
fn logbook_of(pasted: [PastedLine], notation: Notation, house: Zone) -> Logbook {
  season = Span { start: pasted[0].line.at, end: pasted[pasted.size - 1].line.at }
  repeats = zones.repeats_near(house, season)
  var lines = List<Line>()
  for same_time in pasted.chunks_by(it => it.line.at) {
    for given in same_time {
      if lines.last() != given.line { lines.push(given.line) }
    }

    line = same_time[0].line
    if notation.amounts != :totals and repeats.any(it => it.has(line.at)) and are_twins(same_time) {
      lines.push(line)
    }
  }

  rounded_to = if notation.amounts == :totals { 1 } else { notation.unit.rounded_to }
  Logbook.of(notation.amounts, lines, repeats, rounded_to: rounded_to)
    else panic("the lines are sorted")
}

// Whether these give one amount for both runs. A clock shows no time more than twice, and times
// that give their zone say which run they're in.
fn are_twins(pasted: [PastedLine]) -> Bool {
  pasted.all(it => it.line == pasted[0].line)
    and pasted[1..].any(it => it.in_utc is none or it.in_utc != pasted[0].in_utc)
}

fn problem_of(flaw: Flaw, pasted: [PastedLine]) -> Problem {
  match flaw {
    :too_few => :too_few
    :same_time(one, other) => :same_time(max(number_of([one], pasted), number_of([other], pasted)))
    :runs_backward(_, later) => :runs_backward(number_of([later], pasted))
    :too_far(late) => :too_far(number_of([late], pasted))
    :too_much(line) => :too_much(number_of([line], pasted))
  }
}

// The number of a pasted line that's one of these. If they're saved lines, what was added ahead of
// them has brought on their flaw, as when it takes the sum of the usage too high.
fn number_of(suspects: [Line], pasted: [PastedLine]) -> Int {
  for suspect in suspects {
    if pasted.first_where(it => it.line == suspect) is some(found) { return found.number }
  }

  pasted[0].number
}

// This is none for a line that's skipped, because its amount has no digit.
fn read_row(number: Int, when: Str, amount: Str, notation: Notation, house: Zone) -> PastedLine?
    fails Problem {
  stamp = notation.read_moment(when) else {
    // A line of words, such as a footer, makes no attempt at a time.
    if not has_digit(amount) and not begins_with_digit(when) { return none }
    fail Problem.bad_time(number)
  }

  if not has_digit(amount) { return none }
  line = Line {
    at: stamp.on_clock_of(house),
    amount: notation.read_amount(amount) else fail Problem.bad_amount(number),
  }

  PastedLine { number, line, in_utc: stamp.offset.map(it => stamp.at - it) }
}

pub fn read_vacancies(text: Str, order: DateOrder?) -> List<Vacancy> fails Problem {
  var vacancies = List<Vacancy>()
  for index, line in with_plain_spaces(text).lines() {
    if line.is_blank() { continue }
    vacancies.push(read_vacancy(line.lower_ascii(), index + 1, order))
  }

  vacancies
}

fn read_vacancy(text: Str, line: Int, order: DateOrder?) -> Vacancy fails Problem {
  var spaced = Text(text)
  for joiner in ["to", " - ", "–", ",", ";"] { spaced = spaced.replace(joiner, " ") }
  words = spaced.words().list()
  if words.size is not 1..=2 { fail Problem.bad_dates(line) }
  first = read_date(words[0], order) else fail Problem.bad_dates(line)
  last = read_date(words[words.size - 1], order) else fail Problem.bad_dates(line)
  if words.size == 2 and is_a_list(text, words[0], words[1]) { fail Problem.dates_listed(line) }
  if last < first { fail Problem.dates_reversed(line) }
  Vacancy { first, last }
}

// Whether only a comma or a semicolon joins two of a line's words.
fn is_a_list(text: Str, first: Str, second: Str) -> Bool {
  rest = text.cut_text(first).1 else panic("the word came from this line")
  joiner = rest.cut_text(second).0.trim()
  not joiner.is_empty() and joiner.bytes.all(it => it is ',' | ';' or it.is_space())
}

pub fn write_vacancies(vacancies: [Vacancy]) -> Text {
  vacancies.map(it => "{it.first} to {it.last}").join("\n")
}
