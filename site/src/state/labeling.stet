// Labeling an example, whether the host found it or the page offered it.
import widgets/dialog
import widgets/toasts
import ../detect/examples { Example, Fixture, learn }
import ../detect/garden
import ../detect/suggestions { suggest }
import ../rules/meter { Steps }
import ../text/wording
import ./focus
import ./project

// The first of the `candidates` is the one on offer.
pub data Offer { fixture: Fixture, candidates: List<Steps> }

var latest_offer: Offer? = none

// An offer stands only while its candidate is what's selected.
pub live offer = if @latest_offer is some(it) and it.candidates.first() == focus.selection {
  some(it)
} else {
  none
}

// The candidates are step numbers, which mean nothing in other readings.
task withdraw_offer {
  restart on project.readings

  @latest_offer = none
}

pub fn find(fixture: Fixture) {
  candidates = suggest(project.baseline, fixture)
  if candidates.is_empty() {
    toasts.show("Nothing here looks typical of that. If you know when it ran, select it yourself.")
    return
  }

  make(Offer { fixture, candidates })
}

pub fn offer_another() {
  Offer { fixture, candidates } = @offer else return
  make(Offer { fixture, candidates: candidates[1..] + candidates[..1] })
}

fn make(next: Offer) {
  @latest_offer = next
  focus.inspect(project.readings.span_of(next.candidates[0]))
}

pub fn label(fixture: Fixture) {
  steps = focus.selection else return
  example = learn(project.baseline, fixture, steps) catch refusal {
    toasts.show(refusal.message, kind: :warning)
    return
  }

  // Labeling a use again corrects its label.
  project.change_notes(notes => {
    notes.labels.retain(it => it.span.start != example.span.start)
    notes.labels.push(example)
  })

  focus.select(none)
  @latest_offer = none
  found = project.ledger.totals(project.readings.all_steps())[Int(fixture.account)]
  toasts.show("{fixture.account.label}: {wording.liters(found)} found in all.", kind: :success)
}

pub fn forget(example: Example) {
  project.change_notes(notes => notes.labels.retain(it => it != example))
}

// Watering times are never searched for leaks, so the host gets to check the schedule first.
pub action label_watering() {
  skip if running

  steps = focus.selection else return
  watering = garden.schedule_like(project.baseline, steps) else {
    toasts.show("Select just one run of the garden's timer.", kind: :warning)
    return
  }

  // Another tab may switch between the sample and her own readings while she's asked.
  source = project.source
  question = "Is the garden watered {wording.schedule(watering)}?"
  detail = "Water at those times will never be called a leak."
  if not await dialog.confirm(question, detail: detail, accept: "Add to schedule") { return }
  project.change_notes_of(source, notes => if not notes.house.waterings.has(watering) {
    notes.house.waterings.push(watering)
  })

  focus.select(none)
}
