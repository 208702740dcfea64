// A runaway is water that runs in the empty house without a pause, at a liter a minute or more, for
// two hours or more. It's a leak whatever it looks like.
import ./clock { hour, minute }
import ./ledger { Entry }
import ./meter { Meter, Pace, Steps }

const slowest = Pace { volume: 1000, seconds: minute }
const shortest = 2 * hour

pub fn is_fast_enough(volume: Int, seconds: Int) -> Bool { volume >= due_in(seconds) }

fn due_in(seconds: Int) -> Int { slowest.volume * seconds / slowest.seconds }

// A runaway may reach across gaps and watering, but their steps are no part of it.
pub fn runaway_steps(meter: Meter, entries: [Entry]) -> List<Int> {
  claim every step in result { 0 <= step < entries.size and may_count(entries[step]) }

  var steps = List<Int>(), from = 0
  while from < entries.size {
    if not may_count(entries[from]) or not is_fast_enough(meter.volume(from), meter.seconds(from)) {
      from += 1
      continue
    }

    to = end_of_flow(meter, entries, from)
    counted = List.filled_by(to - from, i => from + i).filter(step => may_count(entries[step]))
    if counted.sum(step => meter.seconds(step)) >= shortest { steps.append(counted) }
    from = to
  }

  steps
}

fn may_count(entry: Entry) -> Bool { entry.is_vacant and entry.permits(:trickle) }

// Follows a flow until it pauses or guests come. It ends with the last fast step that counts.
//
// A coarse dial stands still between its ticks. So slow steps are a pause only once they leave it a
// whole tick behind the slowest runaway, or fail to keep up with the least that this one can be.
fn end_of_flow(meter: Meter, entries: [Entry], from: Int) -> Int {
  var to = from, slow_from = from, behind = 0, pace = Pace { volume: 0, seconds: 0 }
  for step in from..entries.size {
    (entry, seconds) = (entries[step], meter.seconds(step))
    if not entry.is_vacant { break }
    if entry.is_gap {
      if not meter.keeps_up(Steps.one(step), pace) { break }
      (slow_from, behind) = (step + 1, 0)
      continue
    }

    if not entry.is_watering {
      pace = Pace { volume: pace.volume + entry.volume, seconds: pace.seconds + seconds }
    }

    behind = max(0, behind + due_in(seconds) - entry.volume)
    if is_fast_enough(entry.volume, seconds) {
      slow_from = step + 1
      if not entry.is_watering { to = step + 1 }
    } else {
      slow_steps = Steps { from: slow_from, to: step + 1 }
      least = Pace { ..pace, volume: pace.volume - meter.tick }
      if behind >= meter.tick or not meter.keeps_up(slow_steps, least) { break }
    }
  }

  to
}
