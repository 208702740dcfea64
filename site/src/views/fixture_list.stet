// The fixtures, and what has been learned about each.
import icons { Icon }
import ../detect/examples { Example, Fixture }
import ../state/labeling
import ../state/project
import ../text/wording { liters }

fn summary(example: Example) -> Text {
  volume = liters(example.fills.sum(it => it.volume))
  match example.fixture {
    :toilet => "{volume} a flush"
    :shower => "{example.rate.to_fixed(1)} L a minute"
    :tap => "{volume} or so"
    :washer | :dishwasher => "{volume} in {example.fills.size.with_noun("fill", "fills")}"
  }
}

pub view FixtureList(on.schedule) {
  live done = Fixture.all.count(fixture => project.labels.any(it => it.fixture == fixture))

  <section class="card fixtures" aria-label="Fixtures">
    <header class="row">
      <h2>"Label one of each"</h2>
      <span class="badge" class.success={@done == Fixture.all.size}>
        "{@done} of {Fixture.all.size}"
      </span>
    </header>
    <ul tabindex="-1">
      for fixture in Fixture.all { <FixtureRow fixture={fixture}/> }
      <li>
        <span class="legend garden">"Garden timer"</span>
        <button class="small" on.click={on.schedule()}>"Set times"</button>
      </li>
    </ul>
    for i, watering in project.home.waterings key i {
      <small class="muted program">{wording.schedule(watering)}</small>
    }
  </section>
}

view FixtureRow(fixture: Fixture) {
  live labeled = project.labels.filter(it => it.fixture == fixture)
  live name = fixture.account.label.lower_ascii()

  <li>
    <span class="legend {fixture.name}">{fixture.account.label}</span>
    <div>
      for example in @labeled key example.span.start {
        <div class="learned">
          <small class="muted">{summary(example)}</small>
          <button
            class="ghost icon small"
            aria-label="Forget this {@name}"
            data-tip="Forget this label"
            on.click={labeling.forget(example)}
          >
            <Icon name={icons.x}/>
          </button>
        </div>
      }
      if @labeled.is_empty() {
        <button class="small" aria-label="Find one {@name}" on.click={labeling.find(fixture)}>
          <Icon name={icons.search}/>"Find one"
        </button>
      }
    </div>
  </li>
}
