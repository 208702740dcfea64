// Compares bursts with one another, to find the fills that make up an appliance's cycle.
import json { Json }
import ../rules/clock { day }
import ../rules/ledger { Ledger }
import ../rules/meter { Meter }
import ./flow { Burst }

// One opening of a valve, `offset` seconds after its use began.
pub data Fill { offset: Int, seconds: Int, volume: Int }
pub Fill is Json

pub fn Fill.new(burst: Burst, use_start: Int) -> Fill {
  Fill { offset: burst.start - use_start, seconds: burst.seconds, volume: burst.volume }
}

// How far a burst's volume may be from this fill's. A coarse meter's tick widens that, up to a
// point.
pub fn Fill.slack(self, meter: Meter) -> Int { max(@volume / 10, min(meter.tick, @volume / 2)) }

pub fn Fill.is_like(self, burst: Burst, meter: Meter) -> Bool {
  (burst.volume - @volume).abs() <= @slack(meter)
    and (burst.seconds - @seconds).abs() <= @seconds / 4 + burst.spacing
}

// How early or late a fill may come. A cycle drifts as it heats its water.
pub fn Fill.leeway(self, spacing: Int) -> Int { 150 + spacing + @offset / 30 }

// The position of the burst that is this fill, for a use that began at `use_start` and is read at
// this spacing.
pub fn Fill.find_in(self, bursts: [Burst], use_start: Int, spacing: Int, meter: Meter) -> Int? {
  due = use_start + @offset
  leeway = @leeway(spacing)
  for i in bursts.partition_point(it => it.start < due - leeway)..bursts.size {
    if bursts[i].start > due + leeway { break }
    if @is_like(bursts[i], meter) { return i }
  }

  none
}

// Bursts that come together again and again. The more there are, and the more reliably the rest
// follow the first, the higher the score.
pub data Rhythm { bursts: List<Burst>, score: F64 }

// How often each group of candidates, by their positions, was seen with none of the others.
type Sightings = Map<List<Int>, Int>

// Finds which of the `candidates` keep the first one company elsewhere in the season.
pub fn rhythm_from(candidates: [Burst], season: [Burst], meter: Meter) -> Rhythm? {
  first = try candidates.first()
  fills = candidates.map(burst => Fill(burst, first.start))
  openings = season.filter(burst => burst != first and fills[0].is_like(burst, meter))

  var sightings: Sightings = Map()
  for opening in openings {
    var present: List<Int> = [0]
    for i in 1..fills.size {
      if fills[i].find_in(season, opening.start, opening.spacing, meter) is some(at)
          and season[at] != opening {
        present.push(i)
      }
    }

    if present.size > 1 { sightings.get_or_insert(present, 0) += 1 }
  }

  strongest(sightings.keys().filter(group => holds_together(group, sightings)).map(group => Rhythm {
    bursts: group.map(i => candidates[i]),
    score: F64(times_seen(group, sightings) - 1) * weight(group) / F64(openings.size),
  }))
}

// Two bursts often come together by chance, so a pair weighs little.
fn weight(group: [Int]) -> F64 { F64(group.size) - 1.8 }

fn times_seen(group: [Int], sightings: Sightings) -> Int {
  var times = 0
  for present, count in sightings {
    if group.all(i => present.has(i)) { times += count }
  }

  times
}

// A burst that only joins the others now and then is there by chance.
fn holds_together(group: [Int], sightings: Sightings) -> Bool {
  times = times_seen(group, sightings)
  if times < 2 { return false }
  group.size == 2
    or group[1..].all(i => 3 * times >= 2 * times_seen(group.filter(it => it != i), sightings))
}

pub fn strongest(rhythms: [Rhythm]) -> Rhythm? { rhythms.max_by(it => it.score) }

// Leaves out the bursts of a size that keeps coming while the house is empty. A leaking toilet has
// a rhythm too, and learning that as a machine's would hide the leak.
pub fn without_unattended(bursts: [Burst], ledger: Ledger, spacing: Int) -> List<Burst> {
  vacant_seconds = ledger.meter.stretches_like(spacing).sum(
    stretch => ledger.entries[stretch.steps.from..stretch.steps.to].count(it => it.is_vacant)
      * stretch.spacing
  )
  vacant_days = vacant_seconds / day
  unattended =
    flow.bursts_read_at(ledger, spacing).filter(it => ledger.entries[it.steps.from].is_vacant)
  volumes = unattended.map(it => it.volume).sorted()
  bursts.filter(burst => {
    from = volumes.partition_point(it => it < burst.volume - burst.volume / 10)
    to = volumes.partition_point(it => it <= burst.volume + burst.volume / 10)
    to - from <= 4 * (vacant_days + 1)
  })
}
