// Liters and cost by fixture.
import extra/data_table
import ../rules/leaks
import ../state/focus
import ../state/project
import ../text/report
import ../text/statement { Statement }
import ../text/wording

const columns = [
  data_table.column("account", "Use"),
  data_table.column("volume", "Liters"),
  data_table.column("cents", "Cost"),
]

live title = if focus.selection is not none {
  "Your selection"
} else if focus.can_zoom_out {
  "What's in view"
} else {
  "The whole season"
}

pub view Breakdown() {
  live figures = Statement(project.ledger, focus.steps, project.price)
  live table = data_table.table(@figures.rows, row => row.account.name, columns)

  <section class="card breakdown" aria-label="Liters and cost">
    <hgroup>
      <h2>{@title}</h2>
      <p>{wording.period(project.readings.span_of(focus.steps))}</p>
    </hgroup>
    <data_table.Table table={@table} label="Liters and cost by use" cards={false}>
      view cell(row, field) {
        match field {
          "account" => <span
            class="legend {row.account.name}"
            class.leak={row.account.group == :leak}
          >
            {row.account.label}
          </span>
          "volume" => "{row.liters}"
          else => "{project.currency.amount(row.cents)}"
        }
      }
    </data_table.Table>
    <p class="total">
      <span>"Total"</span>
      <span>"{@figures.total} L"</span>
      <span>{project.currency.amount(@figures.cents)}</span>
    </p>
    <small class="dial muted">
      if project.is_usage { "The usage so far" } else { "The meter" }
      " went from {@figures.opening} to {@figures.closing} L."
    </small>
    <small class="muted">
      "Costs are at {project.currency.amount(project.price.units)} for 1,000 L."
    </small>
    for i, leak in leaks.seen_in(project.suspects, project.ledger, focus.steps) key i {
      <small class="onset legend {leak.kind.name}">
        "{report.label(leak)} began {report.onset(leak)}"
      </small>
    }
  </section>
}
