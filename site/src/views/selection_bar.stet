// Under the chart: what's selected, and what can be done with it.
import ../rules/clock { day }
import ../rules/meter { Steps }
import ../state/focus
import ../state/project
import ../text/wording

pub view SelectionBar() {
  <div class="bar" class.active={focus.selection is not none} tabindex="-1">
    if focus.selection is some(steps) {
      <Selected steps={steps}/>
    } else if focus.window.seconds() > 2 * day {
      <p class="muted">"Click a day to zoom in, or drag across the chart to select a stretch."</p>
    } else {
      <p class="muted">
        "Click a spike to label it, or drag across a machine's whole cycle. Pinch, or scroll with Ctrl, to zoom."
      </p>
    }
  </div>
}

view Selected(steps: Steps) {
  live span = project.readings.span_of(steps)

  <div class="row">
    <strong class="selected">
      "{wording.liters(project.ledger.totals(steps).sum())} in {wording.length(@span.seconds())}"
    </strong>
    <button class="small ghost end" on.click={focus.inspect(@span)}>"Zoom to selection"</button>
    <button class="small ghost" on.click={focus.select(none)}>"Deselect"</button>
  </div>
}
