// Water that's in no leak, but that the host is told of beside the headline.
import ./clock { Span }
import ./ledger { Ledger }

// The water in an empty house that's neither the garden's, nor a leak's, nor in a gap.
pub data Stray { volume: Int, first: Span }

pub fn find_stray(ledger: Ledger) -> Stray? {
  var volume = 0, first: Span? = none
  for step, entry in ledger.entries {
    if not entry.is_vacant or entry.is_gap { continue }
    leaked = entry.share(:trickle) + entry.share(:refill) + entry.share(:empty_house)
    stray = entry.volume - entry.share(:garden) - leaked
    if stray > 0 and first is none { first = ledger.meter.span(step) }
    volume += stray
  }

  Stray { volume, first: try first }
}

// The water in gaps, where no leak can be seen. `worst` is the gap that's most worth a look.
pub data Unread { volume: Int, worst: Gap }

pub data Gap { span: Span, volume: Int, is_vacant: Bool }

pub fn find_unread(ledger: Ledger) -> Unread? {
  spec in_gaps = ledger.entries.sum(it => it.share(:gap))
  claim if result is some(unread) { unread.volume == in_gaps } else { in_gaps == 0 }

  var volume = 0, worst: Gap? = none
  for step, entry in ledger.entries {
    invariant volume == ledger.entries[..step].sum(it => it.share(:gap))
    invariant worst is not none or volume == 0

    if entry.share(:gap) == 0 { continue }
    volume += entry.share(:gap)
    if worst is some(it) and (entry.is_vacant, entry.volume) <= (it.is_vacant, it.volume) {
      continue
    }

    worst = Gap { span: ledger.meter.span(step), volume: entry.volume, is_vacant: entry.is_vacant }
  }

  Unread { volume, worst: try worst }
}
