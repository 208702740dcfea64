// Reads lines that hold only a time and an amount. Each may have a separator of its own, and blank
// cells don't count.
import csv
import ../rules/totals
import ./cells { Row, begins_with_digit, has_digit }
import ./notation { Notation }

// Each row has its time and then its amount.
pub data PlainLines { heading_count: Int, rows: List<Row> }

// This is none if the lines hold more than that.
pub fn read(lines: [Str], notation: Notation) -> PlainLines? {
  var headings = List<List<Text>>(), rows = List<Row>(), heading_count = 0
  var blanks_before_amounts = Set<Int>()
  for index, line in lines {
    var row = row_of(index + 1, line)
    blanks = row.filled_width() - row.filled_count()
    row.cells.retain(it => not it.is_empty())
    if row.cells.is_empty() { continue }

    // Exports that are pasted one after another each bring their heading.
    if not begins_with_digit(row.cell(0)) and (rows.is_empty() or headings.has(row.cells)) {
      if rows.is_empty() { headings.push(row.cells) }
      heading_count += 1
      continue
    }

    if row.has_time_beside(0) { row.cells = [row.time_in(0)] + row.cells[2..] }
    if row.cells.size > 2 { return none }
    if has_digit(row.cell(1)) { blanks_before_amounts.add(blanks) }
    rows.push(row)
  }

  // Amounts that aren't under one another are two columns, unless they make one running total.
  if blanks_before_amounts.size > 1 and not make_one_total(rows, notation) { return none }
  PlainLines { heading_count, rows }
}

// The separator that comes first is the line's own. A later one may be in an amount or a note.
fn row_of(number: Int, line: Str) -> Row {
  separator: csv.Separator = match line.bytes.first_where(it => it is '\t' | ';' | ',') {
    some('\t') => '\t'
    some(';') => ';'
    else => ','
  }

  if not line.has(separator) or (separator == ',' and has_time_and_figure(line.cut(',').0)) {
    (moment, total) = line.trim().cut_last(' ')
    return Row { line: number, cells: [moment.trim(), (total else "").trim()] }
  }

  Row(number, line, separator)
}

// A comma that comes after this is part of the total.
fn has_time_and_figure(text: Str) -> Bool {
  (moment, some(figure)) = text.trim().cut_last(' ') else return false
  moment.has(':') and figure.bytes.all(it => it.is_digit() or it == '.')
}

fn make_one_total(rows: [Row], notation: Notation) -> Bool {
  if notation.amounts != :totals { return false }
  var readings = List<(Int, Int)>()
  for row in rows {
    if not has_digit(row.cell(1)) { continue }
    stamp = notation.read_moment(row.cell(0)) else return false
    total = notation.read_milliliters(row.cell(1)) else return false
    if not totals.may_repeat(stamp.at) { readings.push((stamp.at - (stamp.offset else 0), total)) }
  }

  readings.sorted().is_sorted_by(it => it.1)
}
