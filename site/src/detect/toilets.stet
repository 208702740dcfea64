// Finds a toilet's fills. With nobody there to flush it, a fill is a refill: a suspected leak.
import ../rules/accounts { Account }
import ../rules/clock { day }
import ../rules/ledger { Ledger }
import ./fills { Fill }
import ./flow { Burst }

// Anything less might be an ice maker.
const least_refill = 500

fn account_for(ledger: Ledger, fill: Burst) -> Account {
  if fill.volume >= least_refill and ledger.entries[fill.steps.from].permits(:refill) {
    :refill
  } else {
    :toilet
  }
}

pub fn assign_flushes(edit ledger: Ledger, tank: Fill) {
  for burst in flow.all_bursts(ledger) {
    if tank.is_like(burst, ledger.meter) {
      flow.assign_all(edit ledger, burst.steps, account_for(ledger, burst))
    }
  }
}

// Finds the flushes that run into a hand wash or another flush, or sit on top of a long use.
pub fn assign_hidden_flushes(edit ledger: Ledger, tank: Fill) {
  for burst in flow.all_bursts(ledger) {
    if burst.volume <= tank.volume { continue }
    longest = 2 * (tank.seconds + burst.spacing)
    base = if burst.seconds > longest {
      flow.median(flow.rates_left(ledger, burst.steps))
    } else {
      0.0
    }

    for steps in flow.runs_where(burst.steps, step => flow.rate_left(ledger, step) > 1.05 * base) {
      bump = Burst(ledger, steps)
      extra = bump.volume - flow.volume_at(base, bump.seconds)
      slack = tank.slack(ledger.meter)
      if bump.seconds <= longest and tank.volume - slack <= extra <= 2 * tank.volume + slack {
        is_two_flushes = extra >= 2 * tank.volume - slack
        volume = if is_two_flushes { extra } else { tank.volume }
        flow.peel_top(edit ledger, steps, account_for(ledger, bump), volume)
      }
    }
  }
}

// A leaking tank is topped up long before it's empty, and by the same amount each time. That goes
// on when guests come back, but then it's counted as the toilet's, since it could be a short flush.
pub fn assign_top_ups(edit ledger: Ledger, tank: Fill) {
  small = flow.all_bursts(ledger).filter(
    it => least_refill <= it.volume < tank.volume and it.seconds <= tank.seconds + it.spacing
  )
  unattended = small.filter(it => account_for(ledger, it) == :refill)

  var latest: Fill? = none
  for burst in small {
    account = account_for(ledger, burst)
    if account == :refill and recurs(burst, unattended, ledger) {
      latest = Fill(burst, burst.start)
    }

    if latest is some(top_up) and top_up.is_like(burst, ledger.meter) {
      flow.assign_all(edit ledger, burst.steps, account)
    }
  }
}

// Whether there are two more like it within a day.
fn recurs(burst: Burst, others: [Burst], ledger: Ledger) -> Bool {
  from = others.partition_point(it => it.start < burst.start - day)
  to = others.partition_point(it => it.start <= burst.start + day)
  fill = Fill(burst, burst.start)
  others[from..to].count(it => fill.is_like(it, ledger.meter)) >= 3
}
