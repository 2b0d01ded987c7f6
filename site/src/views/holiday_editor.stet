// The dialog in which a holiday is entered. Nothing on the pole changes until it's saved.
import widgets/dialog
import ../calendar { Ordinal, Weekday }
import ../holiday { Holiday }
import ../holiday_draft { HolidayDraft, HolidayKind }
import ./editing { Conflict, Editing }
import ./month_menus { MonthDayMenus, MonthOptions }

pub view HolidayEditor(editing: Editing<Holiday>, on.close) {
  var typed = editing.original.map(holiday_draft.of_holiday) else HolidayDraft {}
  live title = if editing.original is none { "New holiday" } else { "Edit the holiday" }

  fn save() {
    holiday = @typed.finished() else return
    editing.save(:put_holiday(editing.original, holiday))
    on.close()
  }

  <dialog.AlertDialog class="holiday-editor" aria-label={@title} on.close={on.close()}>
    <h2>{@title}</h2>
    <form on.submit={save()}>
      <label>"Name" <input autofocus placeholder="Labor Day" value={edit @typed.name}/></label>
      <DateFields typed={edit @typed}/>
      if @typed.problem() is some(problem) {
        <p class="alert" class.danger={@typed != HolidayDraft {}} role="alert">{problem.message}</p>
      }
      <Conflict
        editing={editing}
        is_changed_on={(pole, original) => not pole.holidays.has(original)}
      >
        "This holiday has been changed or removed in another tab. Saving here will add it as a new one."
      </Conflict>
      <footer>
        <button type="button" on.click={on.close()}>"Cancel"</button>
        <button class="primary" disabled={@typed.finished() is none}>"Save the holiday"</button>
      </footer>
    </form>
  </dialog.AlertDialog>
}

view DateFields(edit typed: HolidayDraft) {
  <label>
    "Falls on"
    <select value={edit @typed.kind}>
      for kind in HolidayKind.all { <option value={kind.name}>{kind.label}</option> }
    </select>
  </label>
  match @typed.kind {
    :once => <label>"Date" <input type="date" max="9999-12-31" value={edit @typed.date}/></label>
    :yearly => <MonthDayMenus label="Each year on" chosen={edit @typed.month_day}/>
    :floating => <fieldset class="floating">
      <legend>"Each year on the"</legend>
      <select aria-label="Which one" value={edit @typed.ordinal}>
        for ordinal in Ordinal.all { <option value={ordinal.name}>{ordinal.label}</option> }
      </select>
      <select aria-label="Weekday" value={edit @typed.weekday}>
        for day in Weekday.all { <option value={day.name}>{day.long}</option> }
      </select>
      <select aria-label="Month" value={edit @typed.month}><MonthOptions/></select>
    </fieldset>
  }
}
