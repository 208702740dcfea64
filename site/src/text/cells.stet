// The cells of one line of an export, and what they look like.
import csv
import ./notation { DateOrder, Notation, read_date }

// `line` counts from 1. The cells are trimmed.
pub data Row { line: Int, cells: List<Text> }

pub fn Row.new(line: Int, text: Str, separator: csv.Separator) -> Row {
  if text.has('"') or text.starts_with("\u{feff}") {
    if unquoted(text, separator) is some(cells) { return Row { line, cells } }
  }

  var cells = List<Text>()
  for cell in text.split(separator) { cells.push(cell.trim()) }
  Row { line, cells }
}

// This is none if a quote isn't CSV's, such as an inch mark.
fn unquoted(text: Str, separator: csv.Separator) -> List<Text>? {
  rows = csv.rows(text, separator) catch _ { return none }
  rows.flat_map(cells => cells.map(it => Text(it.trim())))
}

// A cell that a short line leaves out is blank.
pub fn Row.cell(self, column: Int) -> Str { @cells.get(column) else "" }

pub fn Row.filled_count(self) -> Int { @cells.count(it => not it.is_empty()) }

pub fn Row.has_number(self) -> Bool { @cells.any(it => is_number(it)) }

// How many cells there are, up to the last that isn't blank.
pub fn Row.filled_width(self) -> Int {
  @cells.find_last_where(it => not it.is_empty()).map(it => it + 1) else 0
}

// The date and the time may share a cell, or have one each.
pub fn Row.time_in(self, column: Int) -> Text {
  if @has_time_beside(column) { "{@cell(column)} {@cell(column + 1)}" } else { Text(@cell(column)) }
}

pub fn Row.has_time_beside(self, column: Int) -> Bool {
  (hours, rest) = @cell(column + 1).cut(':')
  not @cell(column).has(':') and rest is not none and hours.parse_digits(10) is not none
}

// Either order will do, so that the wrong one is reported as a bad time.
pub fn Row.holds_time(self, column: Int) -> Bool {
  DateOrder.all.any(date_order => Notation { date_order }.read_moment(@time_in(column)) is not none)
}

pub fn begins_with_digit(cell: Str) -> Bool { not cell.is_empty() and cell[0].is_digit() }

pub fn has_digit(cell: Str) -> Bool { cell.bytes.any(it => it.is_digit()) }

// Whether it's a number in any style, though it may not do for an amount.
pub fn is_number(cell: Str) -> Bool {
  figure = cell.strip_prefix("-") else cell
  begins_with_digit(figure)
    and figure.bytes.all(it => it is '0'..='9' | '.' | ',')
    and (figure.bytes.count(it => it == '.') != 2
      or DateOrder.all.all(order => read_date(figure, order) is none))
}
