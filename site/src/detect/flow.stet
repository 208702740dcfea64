// Ways to look at the water that the ledger has yet to explain. A rate is in liters a minute.
import ../rules/ledger { Ledger }

pub fn rate_of(volume: Int, seconds: Int) -> F64 { F64(volume) * 0.06 / F64(seconds) }

// The milliliters that pass at this rate.
pub fn volume_at(rate: F64, seconds: Int) -> Int {
  (rate * F64(seconds) / 0.06).round().to_int_clamped(0, 1 << 50)
}

pub fn rate_left(ledger: Ledger, step: Int) -> F64 {
  rate_of(ledger.unexplained(step), ledger.meter.seconds(step))
}
