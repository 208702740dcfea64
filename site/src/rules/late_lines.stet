// A late line repeats the last total, and the next line catches up. Telling that from a pause is a
// guess, so it's used only to judge a flow, and never for totals or gaps.
import ./meter { Reading, Steps, Stretch, longest_fine_wait }
import ./waits { median }

// A dry step is judged along with this many steps before it, or this many after.
const neighbors = 20

// Each step's water, with any that a late line held back shared between its step and the next. On
// slower readings that's too much like two uses, so they're left as they are.
pub fn without_late_lines(readings: [Reading], stretches: [Stretch], tick: Int) -> List<Int> {
  var volumes =
    List.filled_by(readings.size - 1, step => readings[step + 1].total - readings[step].total)
  for stretch in stretches.filter(it => it.spacing <= longest_fine_wait) {
    for step in stretch.steps.from..min(stretch.steps.to, volumes.size - 1) {
      if volumes[step] > 0 or volumes[step + 1] <= tick { continue }
      (start, late) = (readings[step].at, readings[step + 1])
      if late.wait == :unmeasured or 2 * (late.at - start) > 3 * stretch.spacing { continue }

      // One side will do, since the flow may begin or end on the other, or be under a long use.
      sides = [
        Steps { from: max(0, step - neighbors), to: step + 1 },
        Steps { from: step, to: min(volumes.size - 1, step + 1 + neighbors) },
      ]
      if sides.any(side => is_only_late(readings, volumes, side, tick)) {
        volumes[step] = volumes[step + 1] * (late.at - start) / (readings[step + 2].at - start)
        volumes[step + 1] -= volumes[step]
      }
    }
  }

  volumes
}

// Whether most of these steps are wet, and each dry one is made up by the next. That takes one and
// a half times the usual step's water, so a row of equal fills doesn't pass, and nor does a coarse
// dial.
fn is_only_late(readings: [Reading], volumes: [Int], steps: Steps, tick: Int) -> Bool {
  if 2 * volumes[steps.from..steps.to].count(it => it > 0) <= steps.count() { return false }
  usual = median(volumes[steps.from..steps.to])
  for step in steps.from..steps.to {
    if volumes[step] > 0 or readings[step + 1].wait == :unmeasured { continue }
    next = volumes[step + 1]
    if next <= usual or 2 * (next + tick) < 3 * usual { return false }
  }

  true
}
