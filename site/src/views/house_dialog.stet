// The form for the vacant dates, whether anyone comes on them, the garden's timer and the price.
import icons { Icon }
import time { TimeOfDay }
import widgets/dialog
import ../rules/bill { Price }
import ../rules/house { MinuteOfDay, RunMinutes, Watering }
import ../state/project
import ../state/saved { merged }
import ../text/pasted
import ../text/wording { Currency, weekday_names }
import ./vacant_dates { VacantDates, VacantDatesField }

// A watering program that may be half filled in.
data Draft {
  key id: Int,
  weekdays: [Bool; 7] = [true; 7],
  start: TimeOfDay? = none,
  minutes: RunMinutes? = none,
}

fn Draft.new(id: Int, watering: Watering) -> Draft {
  start = TimeOfDay.of(watering.start / 60, watering.start % 60, 0)
  Draft { id, weekdays: watering.weekdays, start, minutes: watering.minutes }
}

fn Draft.finished(self) -> Watering? {
  time_of_day = try @start
  if not @weekdays.has(true) { return none }
  Watering {
    weekdays: @weekdays,
    start: time_of_day.hour * 60 + time_of_day.minute,
    minutes: try @minutes,
  }
}

pub view HouseDialog(on.close) {
  var opened = project.notes
  var vacant_text = pasted.write_vacancies(project.home.vacancies)
  var nobody_comes = project.nobody_comes
  var drafts = List.filled_by(project.home.waterings.size, i => Draft(i, project.home.waterings[i]))
  var price: Price? = project.price
  var currency = project.currency
  live dates = VacantDates(@vacant_text, none)
  live waterings = @drafts.filter_map(it => it.finished())
  live is_complete = @waterings.size == @drafts.size

  fn save() {
    :read(vacancies) = @dates else return
    (before, timers, new_price, new_currency) = (@opened, @waterings, @price else return, @currency)
    is_ticked = @nobody_comes
    project.change_notes(notes => {
      notes.house.vacancies = merged(before.house.vacancies, vacancies, notes.house.vacancies)
      notes.house.waterings = merged(before.house.waterings, timers, notes.house.waterings)
      if is_ticked != before.nobody_comes { notes.nobody_comes = is_ticked }
      if new_price != before.price { notes.price = new_price }
      if new_currency != before.currency { notes.currency = new_currency }
    })

    on.close()
  }

  <dialog.AlertDialog aria-label="About the house" on.close={on.close()}>
    <form on.submit={save()}>
      <h2>"About the house"</h2>
      <VacantDatesField text={edit @vacant_text} dates={@dates}/>
      <div>
        <label>
          <input type="checkbox" aria-describedby="nobody-comes-hint" checked={edit @nobody_comes}/>
          "Nobody comes while it's empty"
        </label>
        <small id="nobody-comes-hint" class="muted">
          "Any water on vacant dates then counts as a leak, however little."
        </small>
      </div>
      <fieldset class="stack">
        <legend>"The garden's timer, whose water is never called a leak"</legend>
        for i, draft in @drafts {
          <WateringFields
            draft={edit @drafts[i]}
            on.remove={@drafts.retain(it => it.id != draft.id)}
          />
        }
        <div class="row">
          <button
            type="button"
            class="small"
            on.click={@drafts.push(Draft { id: (@drafts.last()?.id else 0) + 1 })}
          >
            <Icon name={icons.plus}/>"Add a watering time"
          </button>
          if not @is_complete {
            <small class="danger">"Each needs a start, a length and a day."</small>
          }
        </div>
      </fieldset>
      <div class="fields">
        <label>
          "Price of 1,000 liters" <input inputmode="decimal" required value={edit @price}/>
        </label>
        <label>
          "Currency"
          <select value={edit @currency}>
            for it in Currency.all { <option value={it.name}>{it.symbol}</option> }
          </select>
        </label>
      </div>
      <footer>
        <button type="button" on.click={on.close()}>"Cancel"</button>
        <button class="primary" disabled={@dates is not :read(_) or not @is_complete}>
          "Save"
        </button>
      </footer>
    </form>
  </dialog.AlertDialog>
}

view WateringFields(edit draft: Draft, on.remove) {
  <div class="program">
    <label>"Starts at" <input type="time" value={edit @draft.start}/></label>
    <label>"Minutes" <input inputmode="numeric" value={edit @draft.minutes}/></label>
    <button
      type="button"
      class="ghost icon"
      aria-label="Remove this watering time"
      on.click={on.remove()}
    >
      <Icon name={icons.x}/>
    </button>
    <div class="row">
      for i, name in weekday_names key i {
        <label><input type="checkbox" checked={edit @draft.weekdays[i]}/>{name}</label>
      }
    </div>
  </div>
}
