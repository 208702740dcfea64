// What the page keeps in the browser.
import json { Json }
import ../detect/examples { Example }
import ../rules/bill { Price }
import ../rules/house { House }
import ../rules/meter { Meter, Reading }
import ../text/notation { Notation }
import ../text/sheet { Choice }
import ../text/wording { Currency }

pub type Source = nothing | sample | own
pub Source is Json

pub data Notes {
  house: House = House {},
  labels: List<Example> = [],
  price: Price = 6.50,
  currency: Currency = :dollar,
  zone: Text? = none,  // The name of the zone that readings were last pasted with.
  notation: Notation = Notation {},
  columns: Choice? = none,
}

pub Notes is Json

// Another tab may save while a form is open. So only what the host changed in the form, from
// `opened` to `edited`, is applied to the `latest` list.
pub fn merged<T: Equal + Copy>(opened: [T], edited: [T], latest: [T]) -> List<T> {
  claim every item: T {
    result.has(item)
      == if edited.has(item) == opened.has(item) { latest.has(item) } else { edited.has(item) }
  }

  edited.filter(it => latest.has(it) or not opened.has(it))
    + latest.filter(it => not opened.has(it) and not edited.has(it))
}

// Readings are kept as the differences between them, so that a year of minutes fits in storage.
pub data PackedReadings { seconds: List<Int> = [], volumes: List<Int> = [] }
pub PackedReadings is Json

spec fn PackedReadings.holds(self, readings: [Reading]) -> Bool {
  @seconds.size == readings.size
    and @volumes.size == readings.size
    and every i, reading in readings {
      @seconds[i] == reading.at - reading_before(readings, i).at
        and @volumes[i] == reading.total - reading_before(readings, i).total
    }
}

spec fn reading_before(readings: [Reading], i: Int) -> Reading {
  readings.get(i - 1) else Reading { at: 0, total: 0 }
}

pub fn pack(meter: Meter) -> PackedReadings {
  claim result.holds(meter.readings)

  var packed = PackedReadings {}, last = Reading { at: 0, total: 0 }
  for reading in meter.readings {
    packed.seconds.push(reading.at - last.at)
    packed.volumes.push(reading.total - last.total)
    last = reading
  }

  packed
}

pub fn PackedReadings.unpack(self) -> Meter? {
  claim every meter: Meter {
    if @holds(meter.readings) {
      result is some(restored) and restored.readings == meter.readings
    }
  }

  var readings = List<Reading>(), last = Reading { at: 0, total: 0 }
  for i, seconds in @seconds {
    invariant readings.size == i and last == reading_before(readings, i)
    invariant every meter: Meter {
      if @holds(meter.readings) { readings == meter.readings[..i] }
    }

    volume = try @volumes.get(i)
    last = Reading {
      at: try last.at.checked_add(seconds),
      total: try last.total.checked_add(volume),
    }

    readings.push(last)
  }

  Meter.of(readings)
}

// A storage slot keeps its value as JSON, by these same two calls.
pub proof fn readings_come_back_the_same(meter: Meter) {
  claim json.try_decode<PackedReadings>(json.encode(pack(meter))) is some(packed)
    and packed.unpack() is some(restored)
    and restored.readings == meter.readings
}

pub proof fn notes_come_back_the_same(notes: Notes) {
  claim identical(json.try_decode<Notes>(json.encode(notes)), some(notes))
}
