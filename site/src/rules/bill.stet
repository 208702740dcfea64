// What a stretch of water cost, account by account.
import ./accounts { Account, account_count }
import ./ledger { Ledger }
import ./meter { Steps }

// The price of 1,000 liters, which is a million milliliters.
pub type Price = Decimal(2) where 0 <= it <= 100_000, "Give a price from 0 to 100,000."

const priced_volume = 1_000_000

pub data Line { key account: Account, volume: Int, cents: Int }

// `opening` and `closing` are the meter's own totals. There's a line for every account.
pub data Bill { opening: Int, closing: Int, cents: Int, lines: List<Line> }

pub fn Bill.volume(self) -> Int { @closing - @opening }

// The cost to the nearest cent.
pub fn cost(volume: Int, price: Price) -> Int {
  require volume >= 0
  claim result == exact_cost(volume, price)

  Int((i128(volume) * i128(price.units) + priced_volume / 2) / priced_volume)
}

spec fn exact_cost(volume: Int, price: Price) -> Int {
  (volume * price.units + 500_000) / 1_000_000
}

// Each line is charged what it adds to the rounded cost so far, so that the cents add up too.
pub fn Bill.new(ledger: Ledger, steps: Steps, price: Price) -> Bill {
  require ledger.meter.has(steps)
  spec entries = ledger.entries[steps.from..steps.to]
  claim result.opening == ledger.meter.readings[steps.from].total
  claim result.closing == ledger.meter.readings[steps.to].total
  claim result.lines.sum(it => it.volume) == result.closing - result.opening
  claim result.lines.sum(it => it.cents) == result.cents
  claim result.cents == exact_cost(result.closing - result.opening, price)
  claim result.lines.size == account_count
  claim every i, line in result.lines {
    Int(line.account) == i and line.volume == entries.sum(it => it.shares[i])
  }

  // No line is negative, or off by as much as a cent.
  claim every line in result.lines {
    line.volume >= 0 and -1_000_000 < line.cents * 1_000_000 - line.volume * price.units < 1_000_000
  }

  totals = ledger.totals(steps)
  var lines = List<Line>(), so_far = 0
  for i, volume in totals {
    cents = cost(so_far + volume, price) - cost(so_far, price)
    lines.push(Line { account: Account.all[i], volume, cents })
    so_far += volume
  }

  readings = ledger.meter.readings
  (opening, closing) = (readings[steps.from].total, readings[steps.to].total)
  Bill { opening, closing, cents: cost(so_far, price), lines }
}
