// What the page keeps in the browser.
import json { Json }
import ../detect/examples { Example }
import ../rules/bill { Price }
import ../rules/house { House }
import ../rules/meter { Meter, Reading }
import ../text/wording { Currency }

pub type Source = nothing | sample | own
pub Source is Json

pub data Notes {
  house: House = House {},
  labels: List<Example> = [],
  price: Price = 6.50,
  currency: Currency = :dollar,
}

pub Notes is Json

// Readings are kept as the differences between them, so that a year of minutes fits in storage.
pub data PackedReadings { seconds: List<Int> = [], volumes: List<Int> = [] }
pub PackedReadings is Json

pub fn pack(meter: Meter) -> PackedReadings {
  var packed = PackedReadings {}, last = Reading { at: 0, total: 0 }
  for reading in meter.readings {
    packed.seconds.push(reading.at - last.at)
    packed.volumes.push(reading.total - last.total)
    last = reading
  }

  packed
}

pub fn PackedReadings.unpack(self) -> Meter? {
  var readings = List<Reading>(), last = Reading { at: 0, total: 0 }
  for i, seconds in @seconds {
    volume = try @volumes.get(i)
    last = Reading {
      at: try last.at.checked_add(seconds),
      total: try last.total.checked_add(volume),
    }

    readings.push(last)
  }

  Meter.of(readings)
}
