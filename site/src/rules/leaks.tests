import ../helpers { at, leaking }
import ./clock { hour }
import ./odd_water { find_stray }

test "refills on both sides of a stay are one leak" {
  [leak] = find_leaks(leaking(:refill, [24, 36, 144, 155])) else panic("there should be one")
  expect leak.span == Span { start: at("06-02 00:00"), end: at("06-07 12:00") }
  expect (leak.volume, leak.refill_count, leak.watched) == (24_000, 4, 36 * hour)
  expect leak.daily_volume == 12_000 and leak.is_start_known and leak.has_stopped
}

test "a leak that's there as the guests leave may have begun earlier" {
  expect find_leaks(leaking(:refill, [146, 190, 230]))
      .map(it => (it.is_start_known, it.has_stopped))
    == [(false, false)]
}

test "a trickle that stops for six hours is two leaks" {
  expect find_leaks(leaking(:trickle, [1, 2, 8, 9])).size == 1
  expect find_leaks(leaking(:trickle, [1, 2, 9, 10])).map(it => it.parts[0].from) == [1, 9]
}

fn with_nobody(take ledger: Ledger) -> Ledger {
  ledger.assume_nobody_comes()
  ledger
}

test "if nobody comes, the water in all the vacancies is one leak, and none is stray" {
  ledger = with_nobody(leaking(:shower, [0, 60, 239]))
  [leak] = find_leaks(ledger) else panic("there should be one")
  expect (leak.kind, leak.volume, leak.span.start) == (:empty_house, 12_000, at("06-01 00:00"))
  expect find_stray(ledger) is none
  expect seen_in([leak], ledger, Steps { from: 1, to: 239 }) == []
  expect seen_in([leak], ledger, Steps.one(239)) == [leak]
}

test "the empty house's leak may have begun earlier just if no vacant wait comes before it" {
  (step, is_known) = each((0, false), (1, true), (144, false), (145, true))
  expect find_leaks(with_nobody(leaking(:tap, [step]))).map(it => it.is_start_known) == [is_known]
}

test "the empty house has no leak of its own if guests or other leaks have all the water" {
  ledger = each(leaking(:shower, [48, 143]), leaking(:trickle, [30]), leaking(:refill, [30]))
  expect find_leaks(with_nobody(ledger)) == find_leaks(ledger)
}
