import ../rules/house { Vacancy }
import ../text/notation { DateOrder }
import ../text/pasted

pub type VacantDates = read(List<Vacancy>) | refused(Text)

pub fn VacantDates.new(text: Str, order: DateOrder?) -> VacantDates {
  :read(pasted.read_vacancies(text, order) catch problem { return :refused(problem.message()) })
}

pub view VacantDatesField(edit text: Text, dates: VacantDates) {
  <div>
    <label>
      "Vacant dates"
      <textarea
        class="lines"
        rows="3"
        spellcheck="false"
        placeholder="2026-06-08 to 2026-06-12\n2026-06-20"
        value={edit @text}
      ></textarea>
    </label>
    if dates is :refused(why) {
      <small class="danger" role="alert">{why}</small>
    } else {
      <small class="muted">
        "One stretch to a line. Leave out changeover days, when a cleaner may flush."
      </small>
    }
  </div>
}
