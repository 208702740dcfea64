// What the host knows about the house: when it's empty, and when the garden's timer runs.
import json { Json }
import time { Date }
import ./clock { Span, day, minute }

// A garden timer's clock drifts, so watering may begin this early and end this late.
pub const watering_grace = 10 * minute

// The house is empty for the whole of the first day, the last, and those between.
pub data Vacancy { first: Date, last: Date }
pub Vacancy is Json

pub type MinuteOfDay = Int where 0 <= it < 1440
pub type RunMinutes = Int where 1 <= it <= 1440, "Give from 1 to 1,440 minutes."

// One program of the garden's timer. `weekdays` begins with Monday.
pub data Watering { weekdays: [Bool; 7], start: MinuteOfDay, minutes: RunMinutes }
pub Watering is Json

pub data House { vacancies: List<Vacancy> = [], waterings: List<Watering> = [] }
pub House is Json

pub fn Vacancy.span(self) -> Span {
  Span { start: Int(@first.day_number()) * day, end: (Int(@last.day_number()) + 1) * day }
}

// Whether a second falls on one of the host's vacant dates.
pub spec fn House.is_empty_at(self, at: Int) -> Bool {
  any vacancy in @vacancies {
    vacancy.first.day_number() <= at.floor_div(86_400) <= vacancy.last.day_number()
  }
}

pub spec fn House.is_empty_throughout(self, span: Span) -> Bool {
  every at in span.start..span.end { @is_empty_at(at) }
}

spec fn covers(spans: [Span], at: Int) -> Bool {
  any span in spans { span.has(at) }
}

spec fn are_apart(spans: [Span]) -> Bool {
  every j in 0..spans.size {
    every i in 0..j { spans[i].end < spans[j].start }
  }
}

// The vacancies in order, with any that touch or overlap joined into one.
pub fn House.vacant_spans(self) -> List<Span> {
  claim every at: Int { covers(result, at) == @is_empty_at(at) }
  claim are_apart(result)

  join(@vacancies.map(it => it.span()).sorted_by(it => it.start))
}

fn join(spans: [Span]) -> List<Span> {
  proved require every j in 0..spans.size {
    every i in 0..j { spans[i].start <= spans[j].start }
  }

  claim every at: Int { covers(result, at) == covers(spans, at) }
  claim are_apart(result)

  var joined = List<Span>()
  for i, span in spans {
    invariant every earlier in joined {
      every later in spans[i..] { earlier.start <= later.start }
    }

    if joined.last() is some(last) and span.start <= last.end {
      joined[joined.size - 1].end = max(last.end, span.end)
    } else {
      joined.push(span)
    }
  }

  joined
}

// The spans don't touch, so whatever they cover between them lies in just one.
pub fn is_covered(span: Span, spans: [Span]) -> Bool {
  proved require are_apart(spans) and span.start < span.end
  claim result == every at in span.start..span.end { covers(spans, at) }

  prove every it in spans {
    if it.has(span.start) { not covers(spans, it.end) }
  }

  spans.any(it => it.start <= span.start and span.end <= it.end)
}

// Counts from 0 for Monday. Day 0 was a Thursday.
pub fn weekday_of(day_number: Int) -> Int {
  claim every date: Date {
    if date.day_number() == day_number { result == date.weekday() - 1 }
  }

  (day_number.floor_mod(7) + 3) % 7
}

pub fn Watering.runs_on(self, day_number: Int) -> Bool {
  claim every date: Date {
    if date.day_number() == day_number { result == @weekdays[date.weekday() - 1] }
  }

  @weekdays[weekday_of(day_number)]
}

// Whether the program runs on this day, at a time that's within ten minutes of the span.
spec fn Watering.is_due_on(self, day_number: Int, span: Span) -> Bool {
  @runs_on(day_number)
    and day_number * day + (@start - 10) * minute < span.end
    and span.start < day_number * day + (@start + @minutes + 10) * minute
}

pub spec fn Watering.is_due(self, span: Span) -> Bool {
  any day_number: Int { @is_due_on(day_number, span) }
}

pub fn Watering.runs_during(self, span: Span) -> Bool {
  claim result == @is_due(span)

  opens = @start * minute - watering_grace
  closes = (@start + @minutes) * minute + watering_grace
  for n in clock.day_of(span.start - closes) + 1..=clock.day_of(span.end - opens - 1) {
    if @runs_on(n) { return true }
  }

  false
}

pub fn House.is_watering(self, span: Span) -> Bool {
  claim result == any watering in @waterings { watering.is_due(span) }

  @waterings.any(watering => watering.runs_during(span))
}
