// Points out uses that look like a typical fixture. Nothing is labeled until the host agrees.
import ../rules/clock { hour, minute }
import ../rules/ledger { Ledger }
import ../rules/meter { Meter, Steps }
import ../rules/waits { are_alike }
import ./examples { Fixture }
import ./fills { Rhythm, rhythm_from, without_likely_refills }
import ./flow { Spike }

const most_offered = 8
const most_cycles_tried = 150

// For a machine, this describes its first fill.
table is_typical(fixture: Fixture, liters: Int, minutes: Int) -> Bool {
  :toilet     | 5..=13   | 0..=4  => true
  :shower     | 30..=130 | 5..=20 => true
  :washer     | 10..=45  | 0..=5  => true
  :dishwasher | 3..=4    | 0..=4  => true
  :tap        | 1        | 0..=2  => true
  _           | _        | _      => false
}

// The best come first, and the quickest readings show a use best.
pub fn suggest(baseline: Ledger, fixture: Fixture) -> List<Steps> {
  var found = List<Steps>(), spacings = baseline.meter.stretches.map(it => it.spacing)
  while found.size < most_offered and spacings.min() is some(spacing) {
    found.append(suggest_at(baseline, fixture, spacing).filter(it => not found.has(it)))
    spacings.retain(it => not are_alike(it, spacing))
  }

  found.truncate(most_offered)
  found
}

fn suggest_at(baseline: Ledger, fixture: Fixture, spacing: Int) -> List<Steps> {
  season = flow.spikes_read_at(baseline, spacing)
  typical =
    season.filter(it => is_typical(fixture, it.volume / 1000, (it.seconds - it.spacing) / minute))
  if not fixture.has_cycle { return most_ordinary(typical) }
  cycles_from(
    without_likely_refills(typical, baseline, spacing),
    without_likely_refills(season, baseline, spacing),
    baseline.meter,
  )
}

fn most_ordinary(spikes: [Spike]) -> List<Steps> {
  if spikes.is_empty() { return [] }
  volume = flow.median(spikes.map(it => F64(it.volume)))
  rate = flow.median(spikes.map(it => flow.rate_of(it.volume, it.seconds)))
  ranked = spikes.sorted_by(
    it => (F64(it.volume) / volume - 1.0).abs()
      + (flow.rate_of(it.volume, it.seconds) / rate - 1.0).abs()
  )
  ranked.map(it => it.steps)
}

fn cycles_from(openings: [Spike], season: [Spike], meter: Meter) -> List<Steps> {
  var rhythms = List<Rhythm>()
  for opening in openings[..min(openings.size, most_cycles_tried)] {
    from = season.partition_point(it => it.start < opening.start)
    to = season.partition_point(it => it.start < opening.start + 2 * hour)
    sizable = season[from..to].filter(it => 4 * it.volume >= opening.volume)
    if rhythm_from(sizable, season, meter) is some(rhythm) { rhythms.push(rhythm) }
  }

  rhythms.sort_by(it => -it.score)
  rhythms.map(it => Steps {
    from: it.spikes[0].steps.from,
    to: it.spikes[it.spikes.size - 1].steps.to,
  })
}
