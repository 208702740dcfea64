// The usual wait between two readings, which goes by those nearby, since a logger may change its
// pace.

// The usual wait for each of these.
pub fn usual_waits(waits: [Int]) -> List<Int> {
  require waits.size > 0
  claim result.size == waits.size
  claim every i, usual in result { is_usual(usual, nearby(waits, i), waits) }

  overall = median(waits)
  var found = List<Int>(), middle = overall
  for i in 0..waits.size {
    from = max(0, min(i - 20, waits.size - 41))
    near = waits[from..min(from + 41, waits.size)]

    // The median seldom changes from one wait to the next, and counting is quicker than sorting.
    if not (2 * near.count(it => it < middle) < near.size <= 2 * near.count(it => it <= middle)) {
      middle = median(near)
    }

    is_steady = 3 * near.count(it => 10 * (it - middle).abs() <= middle) >= near.size
    found.push(if is_steady { middle } else { overall })
  }

  found
}

// A wait and the 20 on each side, or else the first or last 41, or all if there are fewer.
pub spec fn nearby(waits: [Int], i: Int) -> [Int] {
  if waits.size <= 41 { return waits }
  if i < 20 { return waits[..41] }
  if i + 20 >= waits.size { waits[waits.size - 41..] } else { waits[i - 20..i + 21] }
}

// It's the median of the nearby waits if a third of them are within a tenth of that, and otherwise
// the median of all.
pub spec fn is_usual(usual: Int, near: [Int], all: [Int]) -> Bool {
  any middle: Int {
    is_median(middle, near)
      and if 3 * near.count(it => 9 * middle <= 10 * it <= 11 * middle) >= near.size {
        usual == middle
      } else {
        is_median(usual, all)
      }
  }
}

// Under half of the waits are shorter, and at least half are no longer. Only one number fits that.
pub spec fn is_median(usual: Int, waits: [Int]) -> Bool {
  2 * waits.count(it => it < usual) < waits.size <= 2 * waits.count(it => it <= usual)
}

pub fn median(waits: [Int]) -> Int {
  require waits.size > 0
  claim is_median(result, waits)

  sorted = waits.sorted()
  proof the_middle_is_the_median(sorted)
  sorted[(sorted.size - 1) / 2]
}

// The prover can do without this, but it's the reason why sorting finds the median.
proof fn the_middle_is_the_median(sorted: [Int]) {
  require sorted.size > 0
  require every j in 0..sorted.size {
    every i in 0..j { sorted[i] <= sorted[j] }
  }

  spec middle = (sorted.size - 1) / 2
  claim is_median(sorted[middle], sorted)
}

pub proof fn a_majority_is_usual(near: [Int], all: [Int], beat: Int, usual: Int) {
  require beat >= 0 and 2 * near.count(it => it == beat) > near.size and is_usual(usual, near, all)
  claim usual == beat
}

// Over 20 even waits are a majority of those near any one of them.
pub proof fn even_waits_are_usual(waits: [Int], from: Int, to: Int, i: Int, usual: Int) {
  require 0 <= from <= i < to <= waits.size and to - from > 20 and waits[i] >= 0
  require every other in from..to { waits[other] == waits[i] }
  require is_usual(usual, nearby(waits, i), waits)
  claim usual == waits[i]

  a_majority_is_usual(nearby(waits, i), waits, waits[i], usual)
}
