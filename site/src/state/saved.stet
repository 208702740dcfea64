// What the page keeps in the browser.
import json { Json }
import ../detect/examples { Example }
import ../rules/bill { Price }
import ../rules/clock { Span }
import ../rules/house { House }
import ../rules/logbook { Line, Logbook }
import ../rules/meter { Meter }
import ../text/notation { Notation }
import ../text/sheet { Choice }
import ../text/wording { Currency }

pub type Source = nothing | sample | own
pub Source is Json

pub data Notes {
  house: House = House {},
  labels: List<Example> = [],
  price: Price = 6.50,
  currency: Currency = :dollar,
  zone: Text? = none,  // The name of the zone that readings were last pasted with.
  notation: Notation = Notation {},
  columns: Choice? = none,
}

pub Notes is Json

// Another tab may save while a form is open. So only what the host changed in the form, from
// `opened` to `edited`, is applied to the `latest` list.
pub fn merged<T: Equal + Copy>(opened: [T], edited: [T], latest: [T]) -> List<T> {
  claim every item: T {
    result.has(item)
      == if edited.has(item) == opened.has(item) { latest.has(item) } else { edited.has(item) }
  }

  edited.filter(it => latest.has(it) or not opened.has(it))
    + latest.filter(it => not opened.has(it) and not edited.has(it))
}

// Lines are kept as the differences between them, so that a year of minutes fits in storage.
pub data PackedReadings {
  seconds: List<Int> = [],
  volumes: List<Int> = [],
  repeats: List<Span> = [],
}

pub PackedReadings is Json

spec fn PackedReadings.holds(self, book: Logbook) -> Bool {
  @seconds.size == book.lines.size
    and @volumes.size == book.lines.size
    and @repeats == book.repeats
    and every i, line in book.lines {
      @seconds[i] == line.at - line_before(book.lines, i).at
        and @volumes[i] == line.amount - line_before(book.lines, i).amount
    }
}

spec fn line_before(lines: [Line], i: Int) -> Line {
  lines.get(i - 1) else Line { at: 0, amount: 0 }
}

pub fn pack(book: Logbook) -> PackedReadings {
  claim result.holds(book)

  var packed = PackedReadings { repeats: book.repeats }, last = Line { at: 0, amount: 0 }
  for line in book.lines {
    packed.seconds.push(line.at - last.at)
    packed.volumes.push(Int(line.amount) - Int(last.amount))
    last = line
  }

  packed
}

pub fn PackedReadings.unpack(self) -> Logbook? {
  claim every book: Logbook {
    if @holds(book) { result == some(book) }
  }

  var lines = List<Line>(), last = Line { at: 0, amount: 0 }
  for i, seconds in @seconds {
    invariant lines.size == i and last == line_before(lines, i)
    invariant every book: Logbook {
      if @holds(book) { lines == book.lines[..i] }
    }

    last = Line { at: try last.at.checked_add(seconds), amount: last.amount + try @volumes.get(i) }
    lines.push(last)
  }

  Logbook.of(lines, @repeats)
}

// This is none if they've been damaged.
pub fn PackedReadings.meter(self) -> Meter? {
  (try @unpack()).meter() catch _ { return none }
}

// A storage slot keeps its value as JSON, by these same two calls.
pub proof fn readings_come_back_the_same(book: Logbook) {
  claim json.try_decode<PackedReadings>(json.encode(pack(book))) is some(packed)
    and packed.unpack() == some(book)
}

pub proof fn notes_come_back_the_same(notes: Notes) {
  claim identical(json.try_decode<Notes>(json.encode(notes)), some(notes))
}
