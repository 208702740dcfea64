// The whole season at a glance. Habits show as rows, and a trickle as a wash from top to bottom.
import ../chart/calendar
import ../state/focus
import ../state/project
import ./layers { Bands, TimeAxis }

live days = calendar.whole_days(project.season)
live patches = calendar.patches(project.ledger, @days)

fn visit(event: PointerEvent) {
  focus.visit(
    calendar.time_at(@days, event.x / max(event.width, 1.0), event.y / max(event.height, 1.0))
  )
}

pub view SeasonMap() {
  <section class="card season" aria-label="Season map">
    <hgroup>
      <h2>"Every day, from midnight to midnight"</h2>
      <p>"With no leak, the nights are blank. Click anywhere to look closer."</p>
    </hgroup>
    <div class="map" role="img" aria-label="The main use at each time of each day">
      <Bands window={@days}/>
      <div class="hours" aria-hidden="true">
        <span>"06:00"</span><span>"12:00"</span><span>"18:00"</span>
      </div>
      <svg
        viewBox="0 0 1000 1000"
        preserveAspectRatio="none"
        role="presentation"
        on.click={visit(event)}
      >
        for patch in @patches { <path class="water {patch.account.name}" d={patch.path}/> }
        if focus.can_zoom_out {
          <path class="in-view" d={calendar.outline(focus.window, @days)}/>
        }
      </svg>
    </div>
    <TimeAxis window={@days}/>
  </section>
}
