import ../helpers { at, meter_moving }
import ../rules/house { House }

test "a trickle across midnight is drawn in both days, and a shower covers it" {
  var ledger =
    Ledger(meter_moving(List.filled(18, 0) + List.filled(12, 90_000), minutes_apart: 60), House {})
  for step in 18..21 { ledger.assign(step, :shower, 100) }
  for step in 18..30 { ledger.assign(step, :trickle, 90_000) }
  days = whole_days(ledger.meter.span_of(ledger.meter.all_steps()))
  expect patches(ledger, days) == [
    Patch { account: :trickle, path: "M0.0 875H500.0V1000H0.0ZM500.0 0H1000.0V250H500.0Z" },
    Patch { account: :shower, path: "M0.0 750H500.0V875H0.0Z" },
  ]
  expect time_at(days, 0.6, 0.26) == at("06-02 06:30")
    and time_at(days, 1.0, 1.0) == at("06-02 23:30")
}
