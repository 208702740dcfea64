// Compares spikes with one another, to find the fills that make up an appliance's cycle.
import json { Json }
import ../rules/clock { day }
import ../rules/ledger { Ledger }
import ../rules/meter { Meter }
import ./flow { Spike }

// One opening of a valve, `offset` seconds after its use began.
pub data Fill { offset: Int, seconds: Int, volume: Int }
pub Fill is Json

pub fn Fill.new(spike: Spike, use_start: Int) -> Fill {
  Fill { offset: spike.start - use_start, seconds: spike.seconds, volume: spike.volume }
}

// How far a spike's volume may be from this fill's. A coarse meter's tick widens that, up to a
// point.
pub fn Fill.slack(self, meter: Meter) -> Int { max(@volume / 10, min(meter.tick, @volume / 2)) }

pub fn Fill.is_like(self, spike: Spike, meter: Meter) -> Bool {
  (spike.volume - @volume).abs() <= @slack(meter)
    and (spike.seconds - @seconds).abs() <= @seconds / 4 + spike.spacing
}

// How early or late a fill may come. A cycle drifts as it heats its water.
pub fn Fill.leeway(self, spacing: Int) -> Int { 150 + spacing + @offset / 30 }

// The position of the spike that is this fill, for a use that began at `use_start` and is read at
// this spacing.
pub fn Fill.find_in(self, spikes: [Spike], use_start: Int, spacing: Int, meter: Meter) -> Int? {
  due = use_start + @offset
  leeway = @leeway(spacing)
  for i in spikes.partition_point(it => it.start < due - leeway)..spikes.size {
    if spikes[i].start > due + leeway { break }
    if @is_like(spikes[i], meter) { return i }
  }

  none
}

// Spikes that come together again and again. The more there are, and the more reliably the rest
// follow the first, the higher the score.
pub data Rhythm { spikes: List<Spike>, score: F64 }

// How often each group of candidates, by their positions, was seen with none of the others.
type Sightings = Map<List<Int>, Int>

// Finds which of the `candidates` keep the first one company elsewhere in the season.
pub fn rhythm_from(candidates: [Spike], season: [Spike], meter: Meter) -> Rhythm? {
  first = try candidates.first()
  fills = candidates.map(spike => Fill(spike, first.start))
  openings = season.filter(spike => spike != first and fills[0].is_like(spike, meter))

  var sightings: Sightings = Map()
  for opening in openings {
    var present: List<Int> = [0]
    for i in 1..fills.size {
      if fills[i].find_in(season, opening.start, opening.spacing, meter) is some(at)
          and season[at] != opening {
        present.push(i)
      }
    }

    if present.size > 1 { sightings.get_or_insert(present, 0) += 1 }
  }

  strongest(sightings.keys().filter(group => holds_together(group, sightings)).map(group => Rhythm {
    spikes: group.map(i => candidates[i]),
    score: F64(times_seen(group, sightings) - 1) * weight(group) / F64(openings.size),
  }))
}

// Two spikes often come together by chance, so a pair weighs little.
fn weight(group: [Int]) -> F64 { F64(group.size) - 1.8 }

fn times_seen(group: [Int], sightings: Sightings) -> Int {
  var times = 0
  for present, count in sightings {
    if group.all(i => present.has(i)) { times += count }
  }

  times
}

// A spike that only joins the others now and then is there by chance.
fn holds_together(group: [Int], sightings: Sightings) -> Bool {
  times = times_seen(group, sightings)
  if times < 2 { return false }
  group.size == 2
    or group[1..].all(i => 3 * times >= 2 * times_seen(group.filter(it => it != i), sightings))
}

pub fn strongest(rhythms: [Rhythm]) -> Rhythm? { rhythms.max_by(it => it.score) }

// Leaves out the spikes of a size that keeps coming while the house is empty. A leaking toilet has
// a rhythm too, and learning that as a machine's would hide the leak.
pub fn without_likely_refills(spikes: [Spike], ledger: Ledger, spacing: Int) -> List<Spike> {
  vacant_seconds = ledger.meter.stretches_like(spacing).sum(
    stretch => ledger.entries[stretch.steps.from..stretch.steps.to].count(it => it.is_vacant)
      * stretch.spacing
  )
  vacant_days = vacant_seconds / day
  while_vacant =
    flow.spikes_read_at(ledger, spacing).filter(it => ledger.entries[it.steps.from].is_vacant)
  volumes = while_vacant.map(it => it.volume).sorted()
  spikes.filter(spike => {
    from = volumes.partition_point(it => it < spike.volume - spike.volume / 10)
    to = volumes.partition_point(it => it <= spike.volume + spike.volume / 10)
    to - from <= 4 * (vacant_days + 1)
  })
}
