// Finds showers. They differ in length, so they're known by their rate.
import ../rules/clock { minute }
import ../rules/ledger { Ledger }
import ./examples { Example }
import ./flow { rate_left, runs_where }

pub fn assign_showers(edit ledger: Ledger, example: Example) {
  shortest = min(3 * minute, example.span.seconds() / 2)
  for stretch in copy ledger.meter.stretches {
    for run in runs_where(stretch.steps, step => rate_left(ledger, step) >= 0.8 * example.rate) {
      level = flow.rates_left(ledger, run).filter(rate => rate <= 1.15 * example.rate)
      if not level.is_empty() and level.size * stretch.spacing >= shortest {
        flow.peel_bottom(edit ledger, run, :shower, flow.median(level))
      }
    }
  }
}
