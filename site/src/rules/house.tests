import ../helpers { at, vacancy, watering }

fn minute_from(text: Str) -> Span { Span { start: at(text), end: at(text) + minute } }

test "watering has ten minutes of grace at each end, on its own days" {
  house = House { waterings: [watering("M-W----", 330, 20)] }
  expect not house.is_watering(minute_from("06-01 05:19"))
  expect house.is_watering(minute_from("06-01 05:20"))
  expect house.is_watering(minute_from("06-03 05:59"))
  expect not house.is_watering(minute_from("06-03 06:00"))
  expect not house.is_watering(minute_from("06-02 05:35"))
}

test "watering that starts late on Sunday runs into Monday" {
  house = House { waterings: [watering("------S", 23 * 60 + 30, 90)] }
  expect house.is_watering(minute_from("06-08 00:45"))
  expect not house.is_watering(minute_from("06-07 00:45"))
}

test "vacancies are sorted, and joined where they touch" {
  house = House {
    vacancies: [
      vacancy("06-20", "06-20"), vacancy("06-06", "06-07"), vacancy("06-01", "06-05"),
      vacancy("06-02", "06-03"),
    ],
  }

  expect house.vacant_spans() == [
    Span { start: at("06-01 00:00"), end: at("06-08 00:00") },
    Span { start: at("06-20 00:00"), end: at("06-21 00:00") },
  ]
}
