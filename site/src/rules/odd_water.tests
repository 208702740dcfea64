import ../helpers { at, leaking, meter_with, one_day, vacancy }
import ./house { House }

test "other water is stray only while the house is empty" {
  stray = find_stray(leaking(:shower, [30, 60, 200])) else panic("there should be some")
  expect (stray.volume, stray.first.start) == (12_000, at("06-02 06:00"))
  expect find_stray(leaking(:trickle, [30, 60])) is none
}

test "the gap most worth a look is the wettest in the empty house, or else the wettest of all" {
  logged =
    meter_with([(0, 0), (600, 9000), (one_day, 10_000), (2000, 12_000), (2 * one_day, 15_000)])
  (date, start, volume) = each(("06-02", "06-02 09:20", 3000), ("06-09", "06-01 00:00", 9000))
  unread = find_unread(Ledger(logged, House { vacancies: [vacancy(date, date)] }))
    else panic("there should be some")
  expect (unread.volume, unread.worst.span.start, unread.worst.volume)
    == (15_000, at(start), volume)
}
