// The form for the host's own readings.
import locale
import tzdata
import uploads
import widgets/combobox
import widgets/dialog
import ../rules/logbook { Amounts, Logbook }
import ../state/project
import ../text/notation { DateOrder, DecimalMark, Notation, Unit }
import ../text/pasted { Pasted }
import ../text/sheet { Choice, Layout, Sheet }
import ../text/wording
import ../text/zones
import ./column_fields { ColumnFields }
import ./vacant_dates { VacantDates, VacantDatesField }

// A browser takes many seconds to lay out a whole season in a text field.
const most_bytes_shown = 200_000

table Mode | label: Str {
  add      | "Add to my readings"
  replace  | "Replace them"
}

type Preview = blank | read(Pasted) | refused(Text)

fn Preview.new(
  export: Sheet,
  layout: Layout,
  style: Notation,
  zone_name: Str,
  added_to: Logbook?,
) -> Preview {
  house = tzdata.load(zone_name)
    else return :refused("Choose the house's time zone from the list. Try the nearest large city.")

  if export.heading_count == 0 and export.rows.is_empty() { return :blank }
  :read(pasted.read_meter(export, layout, style, house, added_to: added_to) catch problem {
    return :refused(problem.message())
  })
}

fn summary(export: Sheet, readings: Pasted, zone_name: Str) -> Text {
  (book, meter) = (readings.book, readings.meter)
  used = meter.readings[meter.step_count()].total - meter.readings[0].total
  whole = "{wording.liters(used)} in all, over {wording.period(meter.span_of(meter.all_steps()))}"
  opening = if readings.new_count is some(new) {
    "{new.with_noun("new line", "new lines")}, and {(book.lines.size - new).with_commas()} that you already have. "
      + "That makes {whole}, with {wording.liters(meter.volume_in_gaps())} in gaps."
  } else {
    count = if book.amounts == :totals { meter.readings.size } else { book.lines.size }
    "{count.with_commas()} readings, {wording.length(meter.spacing)} apart. {whole}."
  }

  opening
    + left_out(export.heading_count, readings.skipped_count)
    + if readings.has_moved_times { " Times were moved to the clock in {zone_name}." } else { "" }
}

fn left_out(headings: Int, skipped: Int) -> Text {
  var counts = List<Text>()
  if headings > 0 { counts.push(headings.with_noun("heading", "headings")) }
  if skipped > 0 {
    counts.push(skipped.with_noun("skipped line", "skipped lines"))
  }

  if counts.is_empty() { "" } else { " That leaves out {counts.join(" and ")}." }
}

pub view ReadingsDialog(on.close) {
  var text = ""
  var style = project.own_notation
  var opened_columns = project.own_columns
  var chosen_columns: Choice? = none
  var opened_vacancies = project.own_vacancies
  var vacant_text = pasted.write_vacancies(@opened_vacancies)
  var opened_zone = project.own_zone else locale.zone_name() else ""
  var zone_name = @opened_zone
  var mode = Mode.add
  live added_to = if @mode == :add { project.own_logbook } else { none }
  live export = Sheet(@text, @style)
  live layout = @export.layout_from(@chosen_columns)
    else @export.layout_from(@opened_columns)
    else @export.first_guess
  live preview = Preview(@export, @layout, @style, @zone_name, @added_to)
  live dates = VacantDates(@vacant_text, @style.date_order)

  fn submit() {
    :read(readings) = @preview else return
    :read(vacancies) = @dates else return
    if @mode == :replace {
      project.replace_readings(readings.book)
    } else if not project.add_readings(readings.book) {
      return
    }

    project.remember_zone(@opened_zone, @zone_name)
    project.remember_style(@style, @export.choice(@layout))
    project.open_readings(@opened_vacancies, vacancies)
    on.close()
  }

  <dialog.AlertDialog aria-label="Your readings" on.close={on.close()}>
    <form on.submit={submit()}>
      <h2>"Your readings"</h2>
      if project.own_logbook is not none { <ModeField mode={edit @mode}/> }
      <ReadingsField text={edit @text}/>
      if not @export.columns.is_empty() {
        <ColumnFields
          columns={@export.columns}
          layout={@layout}
          on.choose={@chosen_columns = @export.choice(value)}
        />
      }
      <NotationFields style={edit @style}/>
      <ZoneField name={edit @zone_name}/>
      match @preview {
        :blank => <p class="alert">
          "Give a time and an amount on each line, with any other columns. A reading a minute works best."
        </p>
        :read(readings) => <p class="alert success" role="status">
          {summary(@export, readings, @zone_name)}
        </p>
        :refused(why) => <p class="alert danger" role="alert">{why}</p>
      }
      <VacantDatesField text={edit @vacant_text} dates={@dates}/>
      <footer>
        <button type="button" on.click={on.close()}>"Cancel"</button>
        <button class="primary" disabled={@preview is not :read(_) or @dates is not :read(_)}>
          "Look for leaks"
        </button>
      </footer>
    </form>
  </dialog.AlertDialog>
}

view ModeField(edit mode: Mode) {
  <div class="row modes" role="radiogroup" aria-label="You have readings saved">
    for choice in Mode.all {
      <label>
        <input type="radio" name="mode" checked={@mode == choice} on.change={@mode = choice}/>
        {choice.label}
      </label>
    }
    <small class="muted">"Your labels are kept either way."</small>
  </div>
}

view ReadingsField(edit text: Text) {
  var is_unreadable = false

  action open_file(file: File) {
    restart if running

    contents = await Files.read_text(file)
    @is_unreadable = contents is none
    @text = contents else return
  }

  fn paste(event: TextEvent) {
    if event.text.size <= most_bytes_shown { return }
    event.prevent_default()
    @text = event.text
  }

  <uploads.DropZone class="readings" on.files={for file in value { open_file(file) }}>
    if @text.size > most_bytes_shown {
      <pre>"{@text.first_bytes(120).cut_last('\n').0}\n…"</pre>
    } else {
      <label>
        "Meter readings"
        <textarea
          class="lines"
          rows="5"
          spellcheck="false"
          placeholder="2026-06-01 07:30, 482113.4\n2026-06-01 07:31, 482119.2"
          value={edit @text}
          on.paste={paste(event)}
        ></textarea>
      </label>
    }
    <div class="row">
      <uploads.FileButton
        class="small"
        accept=".csv,.tsv,.txt"
        multiple={false}
        on.files={for file in value { open_file(file) }}
      >
        "Open a CSV file"
      </uploads.FileButton>
      if not @text.is_empty() {
        <button type="button" class="small ghost" on.click={@text = ""}>"Clear"</button>
      }
      if @is_unreadable {
        <small class="danger" role="alert">"That file isn't plain text. Save it as CSV."</small>
      }
    </div>
  </uploads.DropZone>
}

view NotationFields(edit style: Notation) {
  <div class="fields pairs">
    <label>
      "The amounts are"
      <select value={edit @style.amounts}>
        for amounts in Amounts.all { <option value={amounts.name}>{amounts.label}</option> }
      </select>
    </label>
    <label>
      "The meter counts"
      <select value={edit @style.unit}>
        for unit in Unit.all { <option value={unit.name}>{unit.label}</option> }
      </select>
    </label>
    <label>
      "3/4 means"
      <select value={edit @style.date_order}>
        for order in DateOrder.all { <option value={order.name}>{order.label}</option> }
      </select>
    </label>
    <label>
      "Number style"
      <select value={edit @style.decimal_mark}>
        for mark in DecimalMark.all { <option value={mark.name}>{mark.label}</option> }
      </select>
    </label>
  </div>
}

view ZoneField(edit name: Text) {
  <label>
    "The house's time zone"
    <combobox.Combobox
      text={@name}
      options={zones.names_like(@name)}
      mode={:auto_highlight}
      no_options="No zone has that name."
      spellcheck="false"
      on.input={@name = value}
      on.pick={@name = value}
    >
      view row(option) { {option} }
    </combobox.Combobox>
  </label>
}
