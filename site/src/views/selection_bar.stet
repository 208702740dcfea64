// Under the chart: what's selected, and what can be done with it.
import icons { Icon }
import ../detect/examples { Fixture }
import ../rules/clock { day }
import ../rules/meter { Steps }
import ../state/focus
import ../state/labeling { Offer }
import ../state/project
import ../text/wording

pub view SelectionBar() {
  <div class="bar" class.active={focus.selection is not none} tabindex="-1">
    if focus.selection is some(steps) {
      <Selected steps={steps}/>
      if labeling.offer is some(offer) { <Question offer={offer}/> } else { <LabelButtons/> }
    } else if focus.window.seconds() > 2 * day {
      <p class="muted">"Click a day to zoom in, or drag across the chart to select a stretch."</p>
    } else {
      <p class="muted">
        "Click a spike to label it, or drag across a machine's whole cycle. Pinch, or scroll with Ctrl, to zoom."
      </p>
    }
  </div>
}

view Selected(steps: Steps) {
  live span = project.readings.span_of(steps)

  <div class="row">
    <strong class="selected">
      "{wording.liters(project.ledger.totals(steps).sum())} in {wording.length(@span.seconds())}"
    </strong>
    <button class="small ghost end" on.click={focus.inspect(@span)}>"Zoom to selection"</button>
    <button
      class="small ghost icon"
      aria-label="Deselect"
      data-tip="Deselect"
      on.click={focus.select(none)}
    >
      <Icon name={icons.x}/>
    </button>
  </div>
}

view LabelButtons() {
  <div class="row" role="group" aria-label="Label it">
    <span>"Label it:"</span>
    for fixture in Fixture.all {
      <button class="small" on.click={labeling.label(fixture)}>
        <span class="legend {fixture.name}">{fixture.account.label}</span>
      </button>
    }
    <button class="small" on.click={labeling.label_watering()}>
      <span class="legend garden">"Garden timer"</span>
    </button>
  </div>
}

table reason(fixture: Fixture) -> Str {
  :toilet     => "One quick tankful. Is it a flush?"
  :shower     => "A level flow for some minutes. Is it a shower?"
  :washer     => "Large fills that keep coming together. Is it the washing machine?"
  :dishwasher => "Small fills that keep coming together. Is it the dishwasher?"
  :tap        => "A brief, small draw. Is it a tap?"
}

view Question(offer: Offer) {
  <div class="row">
    <span>{reason(offer.fixture)}</span>
    <button class="small primary end" autofocus on.click={labeling.label(offer.fixture)}>
      "Yes, label it"
    </button>
    <button class="small" disabled={offer.candidates.size == 1} on.click={labeling.offer_another()}>
      "Show another"
    </button>
  </div>
}
