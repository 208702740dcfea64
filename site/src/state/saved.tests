import ../helpers { at, meter_with }

fn restored(text: Str) -> Meter? {
  meter_of((try json.try_decode<PackedReadings>(text)).unpack())
}

// Packing and unpacking could change together and still agree, but hosts have this in storage.
test "readings that are saved already keep their meaning" {
  text = `{"seconds":[1780272000,60,120],"volumes":[482113400,0,6000]}`
  expect restored(text) == meter_with([(0, 482_113_400), (1, 482_113_400), (3, 482_119_400)])
}

test "so does usage" {
  text = `{"seconds":[1780272000,60,60],"amounts":"usage_from","uses":[0,1,0],"sizes":["2500000000000000000000000","0"]}`
  var readings = copy meter_with([(0, 0), (1, 2500), (2, 2500), (3, 5000)]).readings
  for edit reading in readings[1..] { reading.wait = :covered }
  expect restored(text) == Meter.of(readings)
}

test "damaged readings are refused" {
  expect restored(
    each(
      `{"seconds":[0,60,60],"volumes":[0,5]}`,
      `{"seconds":[0,0],"volumes":[0,5]}`,
      `{"seconds":[0,60],"volumes":[9,-5]}`,
      `{"seconds":[0,60],"volumes":[9223372036854775807,5]}`,
      `{"seconds":[0,60],"amounts":"usage_from","uses":[0,1],"sizes":["5"]}`,
      `{"seconds":[0,60],"amounts":"usage_from","uses":[0,0],"sizes":["-5"]}`,
    )
  ) is none
}

test "the lines in a repeated hour are saved, though the meter leaves them out" {
  times = ["00:59", "01:00", "01:00", "01:30", "02:00"]
  lines = List.filled_by(5, i => Line { at: at("11-01 {times[i]}"), amount: [0, 1, 3, 2, 4][i] })
  book = Logbook.of(:totals, lines, [Span { start: at("11-01 01:00"), end: at("11-01 02:00") }])
    else panic("they're in order")
  expect pack(book).unpack() == book
  expect restored(json.encode(pack(book)))?.readings.size == 2
}
