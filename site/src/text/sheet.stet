// Splits a meter's export into headings, rows and columns.
import csv
import json { Json }
import ./cells { Row, begins_with_digit, has_digit, is_number }
import ./notation { Notation, with_plain_spaces }
import ./plain_lines

// An export's shape is judged by this many of its lines.
const sample_size = 100
const separators: List<csv.Separator> = ['\t', ';', ',']

// It `is_split` if it and its neighbor are the halves of one number, on every line.
pub data Column { heading: Text, first_values: List<Text>, has_numbers: Bool, is_split: Bool }

// Which column is which, counting from 0.
pub data Layout { time: Int, amount: Int? }

// If its lines hold only a time and an amount, those are each row's cells, and it has no `columns`.
pub type Sheet {
  pub readonly heading_count: Int,
  pub readonly rows: List<Row>,
  pub readonly columns: List<Column> = [],
  pub readonly first_guess: Layout = Layout { time: 0, amount: 1 },
  // How many cells a line should have, and how many of them the heading names, if there is one.
  width: Int = 2,
  named: Int? = none,
}

pub fn Sheet.new(text: Str, notation: Notation) -> Sheet {
  spaced = with_plain_spaces(text)
  lines = spaced.lines()
  shape = Shape(lines)
  if may_be_plain(lines, shape, notation) and plain_lines.read(lines, notation) is some(plain) {
    return Sheet { heading_count: plain.heading_count, rows: plain.rows }
  }

  in_columns(lines, shape, notation)
}

// A choice of columns holds for any export that has the same headings.
pub data Choice { headings: List<Text>, layout: Layout }

pub Layout is Json
pub Choice is Json

pub fn Sheet.choice(self, layout: Layout) -> Choice {
  Choice { headings: @columns.map(it => it.heading), layout }
}

pub fn Sheet.layout_from(self, choice: Choice?) -> Layout? {
  chosen = try choice
  if chosen != @choice(chosen.layout) { none } else { chosen.layout }
}

// Whether a stray comma has split a row's amount, or moved another figure into its place.
pub fn Sheet.has_split_amount(self, row: Row, amount: Int) -> Bool {
  is_overlong = row.cells.size > @width or (@named is some(named) and row.filled_width() > named)
  if is_overlong and amount < row.cells.size and row.cells[amount + 1..].any(may_end_a_number) {
    return true
  }

  @columns.get(amount) is some(column) and column.is_split
}

fn may_end_a_number(cell: Text) -> Bool {
  begins_with_digit(cell) and not cell.bytes.any(it => it is ':' | '/' | '-')
}

// `first_sure` is the first line that has a time, and a number too if any of those has one.
data Shape {
  separator: csv.Separator,
  time: Int,
  sampled_count: Int,
  timed_count: Int,
  first_sure: Row?,
}

fn Shape.new(lines: [Str]) -> Shape {
  var sample = List<Int>()
  for index, line in lines {
    if sample.size == sample_size { break }
    if line.has(':') { sample.push(index) }
  }

  shapes = separators.map(
    separator => shape_of(sample.map(i => Row(i + 1, lines[i], separator)), separator)
  )
  shapes.max_by(
    it => (it.timed_count, lines.first_items(sample_size).count(line => line.has(it.separator)))
  ) else panic("there are separators")
}

// A time or two in the headings, such as when the export was made, doesn't make a column of them.
fn shape_of(sample: [Row], separator: csv.Separator) -> Shape {
  rows = sample.filter(it => it.cells.size > 1)
  width = rows.map(it => it.cells.size).max() else 0
  counts = List.filled_by(width, column => rows.count(it => it.holds_time(column)))
  timed_count = counts.max() else 0
  time = counts.find_where(it => 2 * it >= timed_count) else 0
  timed = rows.filter(it => it.holds_time(time))
  first_sure = copy timed.get(timed.find_where(it => it.has_number()) else 0)
  Shape { separator, time, sampled_count: sample.size, timed_count, first_sure }
}

// Read as plain lines, a reading that doesn't begin with its time would pass for a heading.
fn may_be_plain(lines: [Str], shape: Shape, notation: Notation) -> Bool {
  sure = shape.first_sure else return true
  if 2 * shape.timed_count < shape.sampled_count { return true }
  plain = plain_lines.read(lines[sure.line - 1..sure.line], notation) else return false
  plain.rows.any(it => it.holds_time(0))
}

fn in_columns(lines: [Str], shape: Shape, notation: Notation) -> Sheet {
  var rows = List<Row>()
  for index, line in lines {
    row = Row(index + 1, line, shape.separator)
    if row.filled_count() > 0 { rows.push(row) }
  }

  (line_count, headings) = (rows.size, rows[..count_headings(rows, shape)].list())
  heading_cells = Set.of(headings.map(it => it.cells))
  rows.retain(row => not heading_cells.has(row.cells))
  names = names_in(headings, rows)
  named = names.map(it => it.cells.size)
  narrowest =
    rows.filter_map(row => if row.has_number() { some(row.cells.size) } else { none }).min() else 0

  width = max(narrowest, named else 0)
  widest = rows.first_items(sample_size).map(it => it.cells.size).max() else 0
  var columns = List.filled_by(max(width, widest), i => Column {
    heading: names.map(it => Text(it.cell(i))) else "",
    first_values: first_cells(rows, i, 2, it => not it.is_empty()),
    has_numbers: i < (named else width) and i != shape.time and has_numbers(rows, i),
    is_split: false,
  })

  // A heading for every cell shows that none was split.
  if shape.separator == ',' and narrowest > (named else 0) {
    for i in 1..columns.size {
      if not are_halves(rows, i - 1, notation) { continue }
      (columns[i - 1].is_split, columns[i].is_split, columns[i].has_numbers) = (true, true, false)
    }
  }

  amount = if columns.count(it => it.has_numbers) == 1 {
    columns.find_where(it => it.has_numbers)
  } else {
    none
  }

  first_guess = Layout { time: shape.time, amount }
  Sheet { heading_count: line_count - rows.size, rows, columns, first_guess, width, named }
}

// The lines just above the first sure one may be readings with mistakes in them.
fn count_headings(rows: [Row], shape: Shape) -> Int {
  sure = shape.first_sure else return rows.find_where(row => row.has_number()) else 0

  var count = rows.partition_point(it => it.line < sure.line)
  while count > 0 and may_be_a_reading(rows[count - 1], sure, shape.time) { count -= 1 }
  count
}

// A line that begins with a word where the time belongs is a heading, whatever follows.
fn may_be_a_reading(row: Row, sure: Row, time: Int) -> Bool {
  if begins_with_digit(row.cell(time)) { return true }
  if time == 0 and not row.cell(0).is_empty() { return false }
  for column, cell in sure.cells {
    if is_number(cell) and is_number(row.cell(column)) and row.cells.size == sure.cells.size {
      return true
    }
  }

  false
}

// The heading that names the columns may have a title above it, and units below.
fn names_in(headings: [Row], rows: [Row]) -> Row? {
  filled = (try rows.first()).filled_count()
  headings.last_where(it => it.filled_count() >= filled)
    else try headings.last_where(it => it.filled_count() > 1)
}

fn first_cells(rows: [Row], column: Int, most: Int, passes: fn(Str) -> Bool) -> List<Text> {
  var found = List<Text>()
  for row in rows {
    if found.size == most { break }
    if passes(row.cell(column)) { found.push(row.cell(column)) }
  }

  found
}

// It may have any number of lines that are skipped, and a few bad numbers.
fn has_numbers(rows: [Row], column: Int) -> Bool {
  figures = first_cells(rows, column, sample_size, it => has_digit(it))
  not figures.is_empty() and 2 * figures.count(it => is_number(it)) >= figures.size
}

// Whether this column and the next read as one number, wherever the first has any.
fn are_halves(rows: [Row], column: Int, notation: Notation) -> Bool {
  rows.any(row => has_digit(row.cell(column))) and rows.all(row => {
    (left, right) = (row.cell(column), row.cell(column + 1))
    not has_digit(left)
      or (has_digit(right)
        and (notation.decimal_mark == :comma or left.size <= 3)
        and notation.read_milliliters("{left},{right}") is not none)
  })
}
