// What the host is looking at, and what she has selected.
import ../chart/viewport
import ../detect/flow
import ../rules/clock { Span, day, day_of, hour }
import ./project

var wanted: Span? = none
pub var chosen: Span? = none

// The keys select all that's in view, so that has to get short enough to be one example.
live quickest =
  project.readings.stretches.map(it => it.spacing).min() else panic("every step is in a stretch")

live shortest = min(15 * @quickest, 3 * hour)
pub live window = viewport.fit(@wanted else project.season, project.season, @shortest)
pub live can_zoom_in = @window.seconds() > @shortest
pub live can_zoom_out = @window != project.season

// A selection always runs from one reading to another, so that its total is the meter's own.
pub live selection = @chosen.map(span => project.readings.steps_in(span))
pub live steps = @selection else project.readings.steps_in(@window)

task start_afresh {
  restart on project.season, project.source

  @wanted = none
  @chosen = none
}

pub fn show(span: Span) { @wanted = span }

pub fn select(span: Span?) {
  is_empty = span is some(it) and project.readings.steps_in(it).count() == 0
  @chosen = if is_empty { none } else { span }
}

pub fn zoom(scale: F64, fraction: F64) {
  show(viewport.zoomed(@window, scale, fraction, @shortest))
}

pub fn pan(fraction: F64) { show(viewport.panned(@window, fraction)) }

// Selects a span, and shows it with some room on each side.
pub fn inspect(span: Span) {
  select(span)
  show(viewport.around(span.middle(), max(hour, span.seconds() * 3 / 2)))
  Window.scroll_into_view("flow")
}

// Shows the hours around a moment.
pub fn visit(at: Int) {
  select(none)
  show(viewport.around(at, 6 * hour))
  Window.scroll_into_view("flow")
}

// From far out, a click moves closer. Close up, it selects the nearest use.
pub fn click(at: Int) {
  if @window.seconds() > 2 * day and @can_zoom_in {
    select(none)
    show(Span { start: day_of(at) * day, end: (day_of(at) + 1) * day })
    return
  }

  select(use_near(at))
  if @window.seconds() > 6 * hour { show(viewport.around(at, 3 * hour)) }
}

fn use_near(at: Int) -> Span? {
  reach = viewport.around(at, @window.seconds() / 30)
  spikes = flow.spikes_in(project.baseline, project.readings.steps_in(viewport.around(at, day)))
  spans = spikes.map(it => project.readings.span_of(it.steps)).filter(it => it.overlaps(reach))
  spans.min_by(it => max(it.start - at, at - it.end))
}
