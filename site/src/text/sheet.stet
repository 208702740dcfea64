// Splits a meter's export into headings, rows and cells.
import csv
import ./notation { with_plain_spaces }

pub data Row { line: Int, cells: List<Text> }

// Each row has its time, then its amount, and then anything that's left over.
pub data Sheet { heading_count: Int, rows: List<Row> }

pub fn Sheet.new(text: Str) -> Sheet {
  var headings = List<List<Text>>(), rows = List<Row>(), heading_count = 0
  for index, line in with_plain_spaces(text).lines() {
    cells = cells_of(line)
    first = cells.first() else continue
    if rows.is_empty() and not begins_with_digit(first) { headings.push(cells) }

    // Exports that are pasted one after another each bring their heading.
    if not begins_with_digit(first) and headings.has(cells) {
      heading_count += 1
    } else {
      rows.push(Row { line: index + 1, cells: with_time_joined(cells) })
    }
  }

  Sheet { heading_count, rows }
}

// A cell that a short line leaves out is blank.
pub fn Row.cell(self, column: Int) -> Str { @cells.get(column) else "" }

pub fn begins_with_digit(cell: Str) -> Bool { not cell.is_empty() and cell[0].is_digit() }

pub fn has_digit(cell: Str) -> Bool { cell.bytes.any(it => it.is_digit()) }

// The date and the time may share a cell, or have one each.
fn with_time_joined(take cells: List<Text>) -> List<Text> {
  if has_time_beside(cells, 0) { [cells[..2].join(" ")] + cells[2..] } else { cells }
}

fn has_time_beside(cells: [Text], column: Int) -> Bool {
  if column + 1 >= cells.size or cells[column].has(':') { return false }
  (hours, rest) = cells[column + 1].cut(':')
  rest is not none and hours.parse_digits(10) is not none
}

// The cells of a line that aren't blank.
fn cells_of(line: Str) -> List<Text> {
  separator: csv.Separator = if line.has('\t') { '\t' } else if line.has(';') { ';' } else { ',' }
  if not line.has(separator) or (separator == ',' and has_time_and_figure(line.cut(',').0)) {
    (moment, total) = line.trim().cut_last(' ')
    return trimmed([moment, total else ""])
  }

  rows = csv.rows(line, separator) catch _ { return trimmed([line]) }
  trimmed(rows.first() else return [])
}

// A comma that comes after this is part of the total.
fn has_time_and_figure(text: Str) -> Bool {
  (moment, some(figure)) = text.trim().cut_last(' ') else return false
  moment.has(':') and figure.bytes.all(it => it.is_digit() or it == '.')
}

fn trimmed(cells: [Text]) -> List<Text> {
  cells.map(cell => Text(cell.trim())).filter(cell => not cell.is_empty())
}
