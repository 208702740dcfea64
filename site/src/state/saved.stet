// What the page keeps in the browser.
import json { Json }
import ../detect/examples { Example }
import ../rules/bill { Price }
import ../rules/clock { Span }
import ../rules/house { House }
import ../rules/logbook { Amounts, Line, Logbook }
import ../rules/meter { Meter }
import ../text/notation { Notation }
import ../text/sheet { Choice }
import ../text/wording { Currency }

pub type Source = nothing | sample | own
pub Source is Json

pub data Notes {
  house: House = House {},
  labels: List<Example> = [],
  price: Price = 6.50,
  currency: Currency = :dollar,
  zone: Text? = none,  // The name of the zone that readings were last pasted with.
  notation: Notation = Notation {},
  columns: Choice? = none,
  nobody_comes: Bool = false,  // Whether all water in the empty house is a leak.
}

pub Notes is Json

// Another tab may save while a form is open. So only what the host changed in the form, from
// `opened` to `edited`, is applied to the `latest` list.
pub fn merged<T: Equal + Copy>(opened: [T], edited: [T], latest: [T]) -> List<T> {
  claim every item: T {
    result.has(item)
      == if edited.has(item) == opened.has(item) { latest.has(item) } else { edited.has(item) }
  }

  edited.filter(it => latest.has(it) or not opened.has(it))
    + latest.filter(it => not opened.has(it) and not edited.has(it))
}

// A year of minutes has to fit in storage. So times are kept as the differences between them, and
// so are running totals, in `volumes`. Usage has many digits but few different amounts, so each of
// its `uses` is a position in `sizes`.
pub data PackedReadings {
  seconds: List<Int> = [],
  volumes: List<Int> = [],
  amounts: Amounts = :totals,
  uses: List<Int> = [],
  sizes: List<i128> = [],
  repeats: List<Span> = [],
  rounded_to: Int = 1,
}

pub PackedReadings is Json

spec fn PackedReadings.holds(self, book: Logbook) -> Bool {
  (@amounts, @repeats, @rounded_to) == (book.amounts, book.repeats, book.rounded_to)
    and @holds_lines(book.lines)
}

spec fn PackedReadings.holds_lines(self, lines: [Line]) -> Bool {
  @seconds.size == lines.size
    and (if @amounts == :totals { @volumes.size } else { @uses.size }) == lines.size
    and every i, line in lines {
      @seconds[i] == line.at - line_before(lines, i).at
        and if @amounts == :totals {
          @volumes[i] == line.amount - line_before(lines, i).amount
        } else {
          @sizes.get(@uses[i]) == line.amount
        }
    }
}

spec fn line_before(lines: [Line], i: Int) -> Line {
  lines.get(i - 1) else Line { at: 0, amount: 0 }
}

pub fn pack(book: Logbook) -> PackedReadings {
  claim result.holds(book)

  var packed = PackedReadings {
    amounts: book.amounts,
    repeats: book.repeats,
    rounded_to: book.rounded_to,
  }

  var last = Line { at: 0, amount: 0 }, positions = Map<i128, Int>()
  for done, line in book.lines {
    invariant packed.holds_lines(book.lines[..done]) and last == line_before(book.lines, done)
    invariant every size, position in positions { packed.sizes.get(position) == size }

    packed.seconds.push(line.at - last.at)
    if book.amounts == :totals {
      packed.volumes.push(Int(line.amount - last.amount))
    } else if positions.get(line.amount) is some(position) {
      packed.uses.push(position)
    } else {
      positions[line.amount] = packed.sizes.size
      packed.uses.push(packed.sizes.size)
      packed.sizes.push(line.amount)
    }

    last = line
  }

  packed
}

pub fn PackedReadings.unpack(self) -> Logbook? {
  claim every book: Logbook {
    if @holds(book) { result == some(book) }
  }

  var lines = List<Line>(), last = Line { at: 0, amount: 0 }
  for i, seconds in @seconds {
    invariant lines.size == i and last == line_before(lines, i)
    invariant every book: Logbook {
      if @holds(book) { lines == book.lines[..i] }
    }

    amount = if @amounts == :totals {
      last.amount + try @volumes.get(i)
    } else {
      try @sizes.get(try @uses.get(i))
    }

    last = Line { at: try last.at.checked_add(seconds), amount }
    lines.push(last)
  }

  Logbook.of(@amounts, lines, @repeats, rounded_to: @rounded_to)
}

// This is none if nothing is saved, or if it's been damaged.
pub fn meter_of(book: Logbook?) -> Meter? {
  (try book).meter() catch _ { return none }
}

// A storage slot keeps its value as JSON, by these same two calls.
pub proof fn readings_come_back_the_same(book: Logbook) {
  claim json.try_decode<PackedReadings>(json.encode(pack(book))) is some(packed)
    and packed.unpack() == some(book)
}

pub proof fn notes_come_back_the_same(notes: Notes) {
  claim identical(json.try_decode<Notes>(json.encode(notes)), some(notes))
}
