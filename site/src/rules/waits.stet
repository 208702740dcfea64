// The usual wait between two readings, which goes by those nearby, since a logger may change its
// pace.

// The usual wait for each of these.
pub fn usual_waits(waits: [Int]) -> List<Int> {
  require waits.size > 0
  claim result.size == waits.size
  claim every i, usual in result { is_usual(usual, nearby(waits, i), waits) }

  (overall, size) = (median(waits), min(41, waits.size))
  var found = List<Int>(), tally = Tally(waits[..size])
  for i in 0..waits.size {
    invariant tally.is_of(nearby(waits, i - 1)) and is_median(tally.middle, nearby(waits, i - 1))

    // The median seldom changes from one wait to the next, so there's seldom a need to sort.
    if 20 < i < waits.size - 20 {
      tally.count(waits[i - 21], -1)
      tally.count(waits[i + 20], 1)
      if not (2 * tally.shorter < size <= 2 * tally.no_longer) {
        tally = Tally(waits[i - 20..i + 21])
      }
    }

    found.push(if 3 * tally.close >= size { tally.middle } else { overall })
  }

  found
}

// How many of some waits are shorter than `middle`, no longer than it, and within a tenth of it.
data Tally { middle: Int, shorter: Int = 0, no_longer: Int = 0, close: Int = 0 }

fn Tally.new(waits: [Int]) -> Tally {
  require waits.size > 0
  claim result.is_of(waits) and is_median(result.middle, waits)

  var tally = Tally { middle: median(waits) }
  for wait in waits { tally.count(wait, 1) }
  tally
}

fn Tally.count(edit self, wait: Int, times: Int) {
  if wait < @middle { @shorter += times }
  if wait <= @middle { @no_longer += times }
  if 10 * (wait - @middle).abs() <= @middle { @close += times }
}

spec fn Tally.is_of(self, waits: [Int]) -> Bool {
  @shorter == waits.count(it => it < @middle)
    and @no_longer == waits.count(it => it <= @middle)
    and @close == waits.count(it => 9 * @middle <= 10 * it <= 11 * @middle)
}

// Where one pace gives way to another, with both ends. It takes over 20 waits to set a pace, so a
// logger that's only uneven has just the one.
pub fn edges_of_paces(waits: [Int], usual: [Int]) -> List<Int> {
  var edges: List<Int> = [0], from = 0, last_beat: Beat? = none
  for to in 1..=waits.size {
    if to < waits.size and are_alike(usual[to - 1], usual[to]) { continue }
    if to - from > 20 {
      beat = Beat(waits[from..to], usual[from..to])
      is_change = last_beat is some(last) and beat.differs_from(last)
      if is_change { edges.push(from) }
      if is_change or beat.is_regular or last_beat is none { last_beat = beat }
    }

    from = to
  }

  edges + [waits.size]
}

// The pace of some waits. It `is_regular` if most of them are on time.
data Beat { seconds: Int, is_regular: Bool }

// If a logger wavers between two waits then so does their median, but their average holds.
fn Beat.new(waits: [Int], usual: [Int]) -> Beat {
  var seconds = 0, count = 0
  for i, wait in waits {
    if 2 * max(wait, usual[i]) > 3 * min(wait, usual[i]) { continue }
    seconds += wait
    count += 1
  }

  is_regular = 2 * count > waits.size
  Beat { seconds: if is_regular { seconds / count } else { usual[0] }, is_regular }
}

// A logger that writes only on change is quicker at busy times, and that's no change of pace.
fn Beat.differs_from(self, other: Beat) -> Bool {
  if @is_regular and other.is_regular { return not are_alike(@seconds, other.seconds) }
  max(@seconds, other.seconds) > 4 * min(@seconds, other.seconds)
}

// Whether two waits are near enough to be one pace. Times are only known to the second.
pub fn are_alike(one: Int, other: Int) -> Bool {
  (one - other).abs() <= max(1, min(one, other) / 4)
}

// A wait and the 20 on each side, or else the first or last 41, or all if there are fewer.
pub spec fn nearby(waits: [Int], i: Int) -> [Int] {
  if waits.size <= 41 { return waits }
  if i < 20 { return waits[..41] }
  if i + 20 >= waits.size { waits[waits.size - 41..] } else { waits[i - 20..i + 21] }
}

// It's the median of the nearby waits if a third of them are within a tenth of that, and otherwise
// the median of all.
pub spec fn is_usual(usual: Int, near: [Int], all: [Int]) -> Bool {
  any middle: Int {
    is_median(middle, near)
      and if 3 * near.count(it => 9 * middle <= 10 * it <= 11 * middle) >= near.size {
        usual == middle
      } else {
        is_median(usual, all)
      }
  }
}

// Under half of the waits are shorter, and at least half are no longer. Only one number fits that.
pub spec fn is_median(usual: Int, waits: [Int]) -> Bool {
  2 * waits.count(it => it < usual) < waits.size <= 2 * waits.count(it => it <= usual)
}

pub fn median(waits: [Int]) -> Int {
  require waits.size > 0
  claim is_median(result, waits)

  // Most loggers keep time, so a guess usually saves sorting a whole season.
  guess = waits[waits.size / 2]
  if 2 * waits.count(it => it == guess) > waits.size { return guess }
  sorted = waits.sorted()
  proof the_middle_is_the_median(sorted)
  sorted[(sorted.size - 1) / 2]
}

// The prover can do without this, but it's the reason why sorting finds the median.
proof fn the_middle_is_the_median(sorted: [Int]) {
  require sorted.size > 0
  require every j in 0..sorted.size {
    every i in 0..j { sorted[i] <= sorted[j] }
  }

  spec middle = (sorted.size - 1) / 2
  claim is_median(sorted[middle], sorted)
}

pub proof fn a_majority_is_usual(near: [Int], all: [Int], beat: Int, usual: Int) {
  require beat >= 0 and 2 * near.count(it => it == beat) > near.size and is_usual(usual, near, all)
  claim usual == beat
}

// Whether this wait is one of 21 in a row that are equal.
pub spec fn is_among_even_waits(waits: [Int], i: Int) -> Bool {
  any from in 0..waits.size - 20 { are_even_around(waits, from, i) }
}

pub spec fn are_even_around(waits: [Int], from: Int, i: Int) -> Bool {
  0 <= from <= i < from + 21 <= waits.size
    and every other in from..from + 21 { waits[other] == waits[i] }
}

// Those 21 are a majority of the waits near any one of them.
pub proof fn even_waits_are_usual(waits: [Int], i: Int, usual: Int) {
  require is_among_even_waits(waits, i) and waits[i] >= 0
  require is_usual(usual, nearby(waits, i), waits)
  claim usual == waits[i]

  spec near = nearby(waits, i)
  prove every from in 0..waits.size - 20 {
    not are_even_around(waits, from, i) or near.count(it => it == waits[i]) > 20
  } by {
    if are_even_around(waits, from, i) { even_waits_are_nearby(waits, from, i) }
  }

  // That's over half of 41, so it's their median.
  a_majority_is_usual(near, waits, waits[i], usual)
}

proof fn even_waits_are_nearby(waits: [Int], from: Int, i: Int) {
  require are_even_around(waits, from, i)
  claim nearby(waits, i).count(it => it == waits[i]) > 20

  spec near = nearby(waits, i)
  spec offset = from - max(0, min(i - 20, waits.size - 41))
  prove near[offset..offset + 21].count(it => it == waits[i]) == 21
}
