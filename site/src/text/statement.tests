import ../helpers { meter_with }
import ../rules/house { House }

// The rows, the total and the two readings, when the shower has this much of one step's water.
fn figures(opening: Int, closing: Int, shower: Int) -> List<Text> {
  var ledger = Ledger(meter_with([(0, opening), (1, closing)]), House {})
  ledger.assign(0, :shower, shower)
  written = Statement(ledger, Steps.one(0), 6.50)
  written.rows.map(it => it.liters) + [written.total, written.opening, written.closing]
}

test "every figure has the decimals that any of them needs" {
  expect figures(0, 2_000_000, 500) == ["0.5", "1,999.5", "2,000.0", "0.0", "2,000.0"]
  expect figures(0, 2000, 5) == ["0.005", "1.995", "2.000", "0.000", "2.000"]
  expect figures(10, 2010, 2000) == ["2.00", "0.00", "2.00", "0.01", "2.01"]
}
