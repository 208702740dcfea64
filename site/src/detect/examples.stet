// What the page learns from the one use of each fixture that the host labels.
import json { Json }
import ../rules/accounts { Account }
import ../rules/clock { Span, hour }
import ../rules/ledger { Ledger }
import ../rules/meter { Steps }
import ./fills { Fill, rhythm_from, strongest }
import ./flow { Spike }

pub table Fixture | account: Account | has_cycle: Bool {
  toilet          | :toilet          | false
  shower          | :shower          | false
  washer          | :washer          | true
  dishwasher      | :dishwasher      | true
  tap             | :tap             | false
}

pub Fixture is Json

// An example holds all that was learned from it, so it still works when new readings are pasted.
pub data Example { fixture: Fixture, span: Span, rate: F64, fills: List<Fill> } where fills.size > 0
pub Example is Json

pub table Refusal | message: Str {
  too_long        | "An example should be one use. Select less than four hours."
  in_gap          | "There are no readings there, so that water can't be put down to a fixture."
  no_water        | "There's no separate use in that selection. Try one of the spikes."
}

// No appliance fills more often than this in a cycle, and the search for its rhythm grows quickly.
const most_fills = 24

pub const longest_use = 4 * hour

// `baseline` has only the trickles and the sprinklers taken out.
pub fn learn(baseline: Ledger, fixture: Fixture, steps: Steps) -> Example fails Refusal {
  var selected = flow.spikes_in(baseline, steps)
  if selected.is_empty() {
    fail if baseline.totals(steps)[Int(Account.gap)] > 0 {
      Refusal.in_gap
    } else {
      Refusal.no_water
    }
  }

  if baseline.meter.span_of(steps).seconds() > longest_use { fail Refusal.too_long }
  selected.sort_by(it => -it.volume)
  selected.truncate(if fixture.has_cycle { most_fills } else { 1 })
  selected.sort_by(it => it.start)

  spikes = without_strays(selected, baseline)
  (first, last) = (spikes[0], spikes[spikes.size - 1])
  Example {
    fixture,
    span: Span { start: first.start, end: last.start + last.seconds },
    rate: flow.median(flow.rates_left(baseline, first.steps)),
    fills: spikes.map(spike => Fill(spike, first.start)),
  }
}

// People flush and wash while a machine runs, so this keeps just the spikes that recur together.
fn without_strays(selected: [Spike], baseline: Ledger) -> List<Spike> {
  if selected.size == 1 { return selected }
  spacing = selected[0].spacing
  season = flow.spikes_read_at(baseline, spacing)
  likely = fills.without_likely_refills(selected, baseline, spacing)
  rhythms = List.filled_by(likely.size, i => rhythm_from(likely[i..], season, baseline.meter))
  rhythm = strongest(rhythms.filter_map(it => it)) else return selected
  rhythm.spikes
}
