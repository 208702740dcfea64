// A bill as the page writes it. The claims are about the written figures, which a host may add up.
import fields
import ../rules/accounts { Account }
import ../rules/bill { Bill, Line, Price }
import ../rules/ledger { Ledger }
import ../rules/meter { Steps }
import ./wording { decimals_for, exact_liters, thousandths_in }

// One account's water and its cost. The table shows `liters`, and sorts by `volume`.
pub data Charge { account: Account, volume: Int, liters: Text, cents: Int }
pub Charge is fields.Fields

// `total`, `opening` and `closing` are in liters.
pub data Statement { rows: List<Charge>, total: Text, opening: Text, closing: Text, cents: Int }

pub fn Statement.new(ledger: Ledger, steps: Steps, price: Price) -> Statement {
  require ledger.meter.has(steps)
  spec first = ledger.meter.readings[steps.from].total
  spec last = ledger.meter.readings[steps.to].total
  spec entries = ledger.entries[steps.from..steps.to]
  claim result.rows.sum(it => thousandths_in(it.liters)) == thousandths_in(result.total)
  claim thousandths_in(result.total) == last - first
  claim if first >= 0 {
    thousandths_in(result.opening) == first and thousandths_in(result.closing) == last
  }

  claim every row in result.rows {
    thousandths_in(row.liters) == row.volume
      and row.volume == entries.sum(it => it.shares[Int(row.account)])
  }

  claim result.rows.sum(it => it.cents) == result.cents
  claim every row in result.rows { row.cents >= 0 }

  charged = Bill(ledger, steps, price)
  lines = worth_showing(charged.lines)
  decimals =
    decimals_for(lines.map(it => it.volume) + [charged.volume(), charged.opening, charged.closing])
  Statement {
    rows: lines.map(it => Charge {
      account: it.account,
      volume: it.volume,
      liters: exact_liters(it.volume, decimals),
      cents: it.cents,
    }),
    total: exact_liters(charged.volume(), decimals),
    opening: exact_liters(charged.opening, decimals),
    closing: exact_liters(charged.closing, decimals),
    cents: charged.cents,
  }
}

fn worth_showing(lines: [Line]) -> List<Line> {
  proved require every line in lines { line.volume > 0 or (line.volume == 0 and line.cents == 0) }
  claim every line in result { lines.has(line) }
  claim result.sum(it => it.volume) == lines.sum(it => it.volume)
  claim result.sum(it => it.cents) == lines.sum(it => it.cents)

  lines.filter(it => it.volume > 0 or it.account == :unexplained)
}
