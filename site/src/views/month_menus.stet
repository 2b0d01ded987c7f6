// The menus for a month and a day, which a season and a holiday both use.
import time
import ../date_draft { MonthDayDraft }

pub view MonthDayMenus(label: Str, edit chosen: MonthDayDraft, ...fieldset) {
  <fieldset class="month-day" ...>
    <legend>{label}</legend>
    <select aria-label="{label}, month" value={edit @chosen.month}><MonthOptions/></select>
    <select aria-label="{label}, day" value={edit @chosen.day}>
      for day in 1..=31 { <option value="{day}">"{day}"</option> }
    </select>
  </fieldset>
}

pub view MonthOptions() {
  for i, name in time.month_names key i { <option value="{i + 1}">{name}</option> }
}
