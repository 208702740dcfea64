import ../helpers { meter_moving }
import ./house { House }

test "three thirds of a cent come to one cent" {
  var ledger = Ledger(meter_moving([1000, 1000, 1000, 77]), House {})
  ledger.assign(0, :shower, 1000)
  ledger.assign(1, :toilet, 1000)
  bill = Bill(ledger, Steps { from: 0, to: 3 }, 3.33)
  expect (bill.opening, bill.closing, bill.cents) == (500_000, 503_000, 1)
  expect bill.lines.filter(it => it.volume > 0) == [
    Line { account: :shower, volume: 1000, cents: 0 },
    Line { account: :toilet, volume: 1000, cents: 1 },
    Line { account: :unexplained, volume: 1000, cents: 0 },
  ]
}

expect cost(2_500_000, 4.20) == 1050
expect cost(1_000_000_000_000_000, 100_000) == 10_000_000_000_000_000
