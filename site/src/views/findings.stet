// The suspected leaks, at the top of the page.
import icons { Icon }
import widgets/toasts
import ../rules/clock { day }
import ../rules/leaks { Leak }
import ../rules/odd_water { find_stray, find_unread }
import ../state/focus
import ../state/labeling
import ../state/project
import ../text/report { Finding }
import ../text/wording

// A trickle has to move the dial about every two hours to be found. On a dial that's no coarser
// than this, the slowest trickle of all does.
const fewest_daily_ticks = 12
const coarsest_fine_tick = 2000

action copy_note() {
  skip if running

  note = report.note(project.suspects.map(leak => Finding(leak, project.price, project.currency)))
  if await Clipboard.write(note) {
    toasts.show("Copied. Paste it into a message.", kind: :success)
  } else {
    toasts.show("This browser wouldn't copy the note.", kind: :error)
  }
}

pub view Findings() {
  <section class="findings" aria-label="Suspected leaks">
    <header class="row">
      if project.suspects.is_empty() {
        <h1>"No leak found so far"</h1>
      } else {
        <h1>{project.suspects.size.with_noun("suspected leak", "suspected leaks")}</h1>
        <button class="small ghost" on.click={copy_note()}>
          <Icon name={icons.message_square}/>"Copy a note for the plumber"
        </button>
      }
    </header>
    <div class="cards">
      for leak in project.suspects key "{leak.kind.name} {leak.span.start}" {
        <LeakCard leak={leak}/>
      }
      <Caveats/>
    </div>
  </section>
}

view LeakCard(leak: Leak) {
  live finding = Finding(leak, project.price, project.currency)

  <article class="card suspect {leak.kind.name}">
    <div class="line"><h2>{@finding.title}</h2><strong>{@finding.loss}</strong></div>
    <p>
      <button
        class="link"
        data-tip="Show this on the chart"
        on.click={focus.visit(leak.span.start)}
      >
        {@finding.began}
      </button>
      ". {@finding.pattern}"
    </p>
    <small class="muted">{@finding.advice}</small>
  </article>
}

// What the search can't see yet, so that finding nothing isn't taken for an all-clear.
view Caveats() {
  live stray = find_stray(project.ledger)
  live unread = find_unread(project.ledger)
  live unmeasured = project.readings.unmeasured()
  live has_odd_water = @stray is not none or @unread is not none or @unmeasured is not none
  live far_apart = report.far_apart(project.readings)
  live tick = project.readings.tick
  live has_coarse_dial = @tick > coarsest_fine_tick
  live is_brief = project.season.seconds() - (@unmeasured?.seconds else 0) < day
  live has_rough_readings = @far_apart is not none or @has_coarse_dial or @is_brief
  live is_never_vacant = not project.ledger.entries.any(it => it.is_vacant)
  live lacks_toilet = not project.labels.any(it => it.fixture == :toilet)

  if not (@has_rough_readings or @is_never_vacant or @lacks_toilet or @has_odd_water) { return }
  <aside class="card caveats">
    if @stray is some(stray) {
      <p>
        "{wording.liters(stray.volume)} flowed in the empty house for no known reason, starting "
        <button class="link" on.click={focus.visit(stray.first.start)}>
          {wording.moment(stray.first.start)}
        </button>
        "."
        if project.home.waterings.is_empty() { " If the garden has a timer, set its times." }
      </p>
    }
    if @unread is some(unread) {
      <p>
        "{wording.liters(unread.volume)} flowed during gaps in the readings, where no leak can be seen. "
        "That includes {wording.liters(unread.worst.volume)}"
        if unread.worst.is_vacant { " in the empty house, after " } else { " after " }
        <button class="link" on.click={focus.inspect(unread.worst.span)}>
          {wording.moment(unread.worst.span.start)}
        </button>
        "."
      </p>
    }
    if @unmeasured is some(unmeasured) {
      <p class="unmeasured">
        "{wording.length(unmeasured.seconds)} in all went unmeasured, and that time's water is missing from the totals. "
        "The longest stretch is {wording.length(unmeasured.longest.seconds())}, from "
        <button class="link" on.click={focus.inspect(unmeasured.longest)}>
          {wording.moment(unmeasured.longest.start)}
        </button>
        "."
      </p>
    }
    if project.ledger.entries.all(it => it.is_gap) {
      <p>"These readings are too far apart to search. It takes at least one an hour."</p>
    } else if @far_apart is some(far_apart) {
      <p class="far-apart">"{far_apart}, so one fixture may be taken for another."</p>
    }
    if @has_coarse_dial {
      <p class="coarse-dial">
        "The dial moves in steps of {wording.liters(@tick)}, "
        "so a trickle of under {wording.liters(fewest_daily_ticks * @tick)} a day may not be listed."
      </p>
    }
    if @is_brief {
      <p>"A trickle may not show in less than a day of readings."</p>
    }
    if @is_never_vacant {
      <p>
        "No vacant date falls in these readings, so a toilet that refills by itself can't be told from a flush."
      </p>
    } else if @lacks_toilet {
      <div class="line">
        <p>"Label one flush, to check for a toilet that refills by itself."</p>
        <button class="small primary" on.click={labeling.find(:toilet)}>"Find a flush"</button>
      </div>
    }
  </aside>
}
