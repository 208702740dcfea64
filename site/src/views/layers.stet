// The layers that the charts are made of. Each fills the box that it's drawn in.
import ../chart/plot { Plot, Shape, x_of }
import ../detect/flow
import ../detect/garden
import ../rules/clock { Span }
import ../state/project
import ../text/report

live gaps = flow.runs_where(project.readings.all_steps(), step => project.readings.is_gap(step))

live waterings =
  garden.watering_times(project.baseline).map(steps => project.readings.span_of(steps))

fn percent(at: Int, window: Span) -> F64 { x_of(at, window) * 100.0 / plot.side }

// Marks a span, if any of it is in the window.
pub view Band(span: Span, window: Span, children: view(), ...div) {
  if span.overlaps(window) {
    left = percent(span.start, window)
    <div style.left="{left}%" style.width="{percent(span.end, window) - left}%" ...>children()</div>
  }
}

pub view Bands(window: Span) {
  for span in project.home.vacant_spans() key span.start {
    <Band class="vacant" span={span} window={window}><span>"Empty"</span></Band>
  }
}

view Shapes(shapes: [Shape]) {
  <svg viewBox="0 0 1000 1000" preserveAspectRatio="none" aria-hidden="true">
    for shape in shapes { <path class="water {shape.account.name}" d={shape.path}/> }
  </svg>
}

fn flow_label(rate: F64) -> Text {
  if rate == rate.round() {
    rate.to_int_clamped(0, 1 << 50).with_commas()
  } else {
    rate.to_fixed(1)
  }
}

pub view Stack(drawn: Plot) {
  <div class="stack-of-uses">
    <div class="level" style.top="0"><span>{flow_label(drawn.top())}</span></div>
    <div class="level" style.top="50%"><span>{flow_label(drawn.top() / 2.0)}</span></div>
    <Shapes shapes={drawn.stacked()}/>
  </div>
}

pub view Lanes(drawn: Plot) {
  <div class="lanes">
    for shape in drawn.lanes() {
      <div class="lane">
        <div class="level"><span>{flow_label(shape.top)}</span></div>
        <Shapes shapes={[shape]}/>
        <span class="name">{shape.account.label}</span>
      </div>
    }
  </div>
}

pub view TimeAxis(window: Span) {
  <div class="axis" aria-hidden="true">
    for tick in plot.ticks(window) {
      <span style.left="{percent(tick.at, window)}%">{tick.label}</span>
    }
  </div>
}

// Shows when no leak is looked for, which explains the notch in a trickle.
pub view WateringBands(window: Span) {
  for span in @waterings.filter(it => it.seconds() * 60 >= window.seconds()) key span.start {
    <Band class="watering garden" span={span} window={window}><span>"Timer"</span></Band>
  }
}

// Hatches the gaps, so that their average flow isn't taken for something that was measured.
pub view Gaps(window: Span) {
  for span in plot.gaps(project.readings, @gaps, window) key span.start {
    <Band class="unread" span={span} window={window}/>
  }
}

// Flags the start of each suspected leak.
pub view Onsets(window: Span) {
  starting = project.suspects.filter(it => window.start <= it.span.start < window.end)

  for i, leak in starting key i {
    left = percent(leak.span.start, window)
    <div
      class="flag {leak.kind.name}"
      class.nonstop={leak.nonstop is not none}
      class.flipped={left > 70.0}
      style.left="{left}%"
    >
      if starting.size <= 4 { <span>{report.label(leak)}</span> }
    </div>
  }
}
