import icons { Icon }
import ../state/poles
import ./pole_menu { PoleMenu }
import ./sharing { ShareButton }

pub view TopBar() {
  <header class="top-bar">
    <h1><Icon name={icons.square_parking}/>"Curb Sign Rule Reader"</h1>
    <PoleMenu/>
    <ShareButton/>
    <button
      class="icon ghost"
      aria-label="Undo"
      data-tip="Undo"
      disabled={not poles.can_undo}
      on.click={poles.step_back()}
    >
      <Icon name={icons.undo_2}/>
    </button>
    <button
      class="icon ghost"
      aria-label="Redo"
      data-tip="Redo"
      disabled={not poles.can_redo}
      on.click={poles.step_forward()}
    >
      <Icon name={icons.redo_2}/>
    </button>
    if poles.is_unreadable {
      <p class="alert danger" role="alert">
        "The saved signs couldn’t be read, so these are samples."
      </p>
    }
  </header>
}
