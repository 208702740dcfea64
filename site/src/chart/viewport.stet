// Which part of the season the chart shows.
import ../rules/clock { Span, day, hour }

// The window nearest to the wanted one that lies in the season, and isn't too short.
pub fn fit(wanted: Span, season: Span, shortest: Int) -> Span {
  require season.start < season.end and shortest > 0
  claim season.start <= result.start < result.end <= season.end
  claim if season.start <= wanted.start and wanted.start + shortest <= wanted.end <= season.end {
    result == wanted
  }

  seconds = min(max(wanted.seconds(), shortest), season.seconds())
  start = around(wanted.middle(), seconds).start.clamp(season.start, season.end - seconds)
  Span { start, end: start + seconds }
}

pub fn around(at: Int, seconds: Int) -> Span {
  start = at - seconds / 2
  Span { start, end: start + seconds }
}

// A fraction of the window's length.
fn part(window: Span, fraction: F64) -> Int {
  (F64(window.seconds()) * fraction).round().to_int_clamped(-(1 << 40), 1 << 40)
}

pub fn time_at(window: Span, fraction: F64) -> Int {
  window.start + part(window, fraction.clamp(0.0, 1.0))
}

pub fn panned(window: Span, fraction: F64) -> Span {
  shift = part(window, fraction)
  Span { start: window.start + shift, end: window.end + shift }
}

// Magnifies about a point that's `fraction` of the way across.
pub fn zoomed(window: Span, scale: F64, fraction: F64, shortest: Int) -> Span {
  seconds = max(shortest, part(window, 1.0 / max(scale, 1e-6)))
  anchor = time_at(window, fraction)
  panned(Span { start: anchor, end: anchor + seconds }, -fraction)
}

// What a drag between two times selects. From far out, that's whole hours or whole days.
pub fn dragged(window: Span, from: Int, to: Int) -> Span {
  unit = if window.seconds() > 16 * day {
    day
  } else if window.seconds() > 3 * day {
    hour
  } else {
    1
  }

  Span { start: min(from, to).floor_div(unit) * unit, end: max(from, to).ceil_div(unit) * unit }
}
