// Switches between poles, and adds, renames and deletes them.
import icons { Icon }
import widgets/dialog
import widgets/menus
import widgets/toasts
import ../pole { Pole }
import ../state/poles

type Naming = new_pole | open_pole

pub view PoleMenu() {
  var naming: Naming? = none

  fn delete() {
    toasts.show("Deleted {poles.pole.name}. Undo brings it back.")
    poles.delete()
  }

  <menus.Menu>
    view label() {
      <Icon name={icons.signpost}/>"Poles"<Icon name={icons.chevron_down}/>
    }
    for id in poles.all.keys().sorted() {
      <menus.RadioItem checked={id == poles.open_id} on.click={poles.open(id)}>
        {poles.all[id].name}
      </menus.RadioItem>
    }
    <hr/>
    <menus.MenuItem on.click={@naming = :new_pole}>"New pole…"</menus.MenuItem>
    <menus.MenuItem on.click={@naming = :open_pole}>"Rename this pole…"</menus.MenuItem>
    <menus.MenuItem disabled={poles.all.size == 1} on.click={delete()}>
      "Delete this pole"
    </menus.MenuItem>
  </menus.Menu>
  if @naming is some(naming) {
    <NameDialog key={(naming, poles.open_id)} naming={naming} on.close={@naming = none}/>
  }
}

view NameDialog(naming: Naming, on.close) {
  var name: Text = if naming == :new_pole { "" } else { poles.pole.name }

  fn save() {
    on.close()
    match naming {
      :new_pole =>
        poles.add(Pole(@name.trim(), holidays: poles.pole.holidays, grace: poles.pole.grace))
      :open_pole => poles.apply(:rename(@name.trim()))
    }
  }

  <dialog.Dialog aria-label="Name the pole" on.close={on.close()}>
    <h2>"Name the pole"</h2>
    <form on.submit={save()}>
      <label>
        "Where it stands" <input autofocus placeholder="Elm St & 2nd" value={edit @name}/>
      </label>
      <footer>
        <button type="button" on.click={on.close()}>"Cancel"</button>
        <button class="primary" disabled={@name.is_blank()}>"Save"</button>
      </footer>
    </form>
  </dialog.Dialog>
}
