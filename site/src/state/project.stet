// What the host has given the page, and what follows from it. The sample has notes of its own, so
// trying it never disturbs hers.
import storage
import ../detect/analysis
import ../rules/adding
import ../rules/house { Vacancy }
import ../rules/leaks { find_leaks }
import ../rules/logbook { Logbook }
import ../rules/meter { Meter, Reading }
import ../sample
import ../text/notation { Notation }
import ../text/sheet { Choice }
import ./saved { Notes, PackedReadings, Source }

// This stands in while nothing is open, and is never shown.
const idle_meter = Meter.of([Reading { at: 0, total: 0 }, Reading { at: 60, total: 0 }])
  else panic("those readings are in order")

live saved_source = storage.slot("source", Source.nothing)
live own_readings = storage.slot("readings", PackedReadings {})
live own_notes = storage.slot("notes", Notes {})
live sample_notes = storage.slot("sample-notes", Notes { house: sample.cottage })

pub live source = @saved_source.value
pub live has_own_readings = not @own_readings.value.seconds.is_empty()
pub live own_logbook = @own_readings.value.unpack()
pub live own_vacancies = @own_notes.value.house.vacancies
pub live own_zone = @own_notes.value.zone
pub live own_notation = @own_notes.value.notation
pub live own_columns = @own_notes.value.columns

pub live readings = match @source {
  :nothing => idle_meter
  :sample => sample.simulate_season().meter
  :own => saved.meter_of(@own_logbook) else idle_meter
}

pub live is_usage = @source == :own and @own_readings.value.amounts != :totals
pub live is_open = @readings != idle_meter
pub live season = @readings.span_of(@readings.all_steps())

pub live notes = if @source == :sample { @sample_notes.value } else { @own_notes.value }
pub live home = @notes.house
pub live labels = @notes.labels
pub live price = @notes.price
pub live currency = @notes.currency
pub live nobody_comes = @notes.nobody_comes

pub live baseline = analysis.baseline(@readings, @home)

pub live ledger = {
  var explained = analysis.explain(@baseline, @labels)
  if @nobody_comes { explained.assume_nobody_comes() }
  explained
}

pub live suspects = find_leaks(@ledger)

pub fn open(chosen: Source) { @saved_source.set(chosen) }

pub fn replace_readings(book: Logbook) { @own_readings.set(saved.pack(book)) }

// The piece joins the newest saved lines. This returns false, and changes nothing, if another tab
// has just saved some that it doesn't go with.
pub fn add_readings(piece: Logbook) -> Bool {
  @own_readings.change(packed => {
    packed =
      saved.pack(if packed.unpack() is some(had) { adding.add(had, piece).book } else { piece })
  }) catch _ {
    @own_readings.read_again()
    return false
  }

  true
}

// The labels, the watering and the price carry over to the new readings.
pub fn open_readings(opened: [Vacancy], edited: [Vacancy]) {
  @own_notes.change(it => it.house.vacancies = saved.merged(opened, edited, it.house.vacancies))
  open(:own)
}

// A form that left the zone as it was doesn't undo another tab's choice.
pub fn remember_zone(opened: Str, edited: Str) {
  @own_notes.change(it => if edited != opened or it.zone is none { it.zone = Text(edited) })
}

// Columns with no headings aren't remembered, since nothing would show that an export is like it.
pub fn remember_style(notation: Notation, columns: Choice) {
  @own_notes.change(it => {
    it.notation = notation
    if columns.headings.any(heading => not heading.is_empty()) { it.columns = columns }
  })
}

pub fn change_notes(make_change: pure fn(edit Notes)) { change_notes_of(@source, make_change) }

pub fn change_notes_of(owner: Source, make_change: pure fn(edit Notes)) {
  if owner == :sample { @sample_notes.change(make_change) } else { @own_notes.change(make_change) }
}
