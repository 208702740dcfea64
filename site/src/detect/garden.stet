// Finds the garden's water, and works out its timer's schedule from one run.
import ../rules/clock { Span, day, day_of, minute, since_midnight }
import ../rules/house { MinuteOfDay, RunMinutes, Watering, watering_grace, weekday_of }
import ../rules/ledger { Ledger }
import ../rules/meter { Steps }
import ./flow { runs_where }

pub fn watering_times(ledger: Ledger) -> List<Steps> {
  runs_where(
    ledger.meter.all_steps(),
    step => ledger.entries[step].is_watering and not ledger.entries[step].is_gap,
  )
}

// Takes the sprinklers' level flow. If anyone is home, what's on top is left for the fixtures.
pub fn assign_sprinklers(edit ledger: Ledger) {
  for steps in watering_times(ledger) {
    if ledger.entries[steps.from].is_vacant {
      flow.assign_all(edit ledger, steps, :garden)
      continue
    }

    Span { start, end } = ledger.meter.span_of(steps)
    inner = ledger.meter.steps_in(Span { start: start + watering_grace, end: end - watering_grace })
    if inner.count() == 0 { continue }
    rate = flow.median(flow.rates_left(ledger, inner))
    for run in runs_where(steps, step => flow.rate_left(ledger, step) >= 0.85 * rate) {
      flow.peel_bottom(edit ledger, run, :garden, rate)
    }
  }
}

// Zones differ in their flow, so whatever no fixture has taken at these times is the garden's too.
pub fn assign_rest(edit ledger: Ledger) {
  claim if old ledger.has_settled_runaways() { ledger.has_settled_runaways() }

  for steps in watering_times(ledger) { flow.assign_all(edit ledger, steps, :garden) }
}

// A program that covers these steps, and the same time on each weekday when as much often flows.
// It's none if they last for more than a day.
pub fn schedule_like(ledger: Ledger, steps: Steps) -> Watering? {
  span = ledger.meter.span_of(steps)
  start = try MinuteOfDay.of(since_midnight(span.start) / minute)
  minutes = try RunMinutes.of(span.seconds().ceil_div(minute))
  volume = ledger.totals(steps).sum()

  season = ledger.meter.span_of(ledger.meter.all_steps())
  var seen = [0; 7], wet = [0; 7]
  for day_number in day_of(season.start)..=day_of(season.end) {
    shift = (day_number - day_of(span.start)) * day
    same_time = ledger.meter.steps_in(Span { start: span.start + shift, end: span.end + shift })
    totals = ledger.totals(same_time)
    if same_time.count() == 0 or ledger.entries[same_time.from].is_gap { continue }
    seen[weekday_of(day_number)] += 1
    if totals.sum() * 10 > volume * 7 { wet[weekday_of(day_number)] += 1 }
  }

  // A quarter is enough, so that a timer which runs every second or third day is covered.
  var weekdays = [false; 7]
  for i in 0..7 {
    weekdays[i] = wet[i] * 4 > seen[i] or i == weekday_of(day_of(span.start))
  }

  Watering { weekdays, start, minutes }
}
