import widgets/dialog
import widgets/shortcuts
import widgets/toasts
import widgets/tooltips
import ./state/poles
import ./views/top_bar { TopBar }
import ./views/double_press { DoublePressGuard }
import ./views/grace_menu { GraceMenu }
import ./views/holiday_list { HolidayList }
import ./views/pole_view { PoleView }
import ./views/trial_form { TrialForm }
import ./views/verdict { Verdict }
import ./views/warnings { Warnings }
import ./views/steady { Steady }
import ./views/story_view { Story }
import ./state/trial
import ./views/week { Week }

type Shortcut = undo | redo

const commands = [
  shortcuts.Command { id: Shortcut.undo, label: "Undo", keys: "mod+z" },
  shortcuts.Command { id: Shortcut.redo, label: "Redo", keys: "mod+shift+z" },
]

view Page() {
  var listener = shortcuts.Listener()

  fn press(key: KeyEvent) {
    match @listener.press(key, commands) {
      some(:undo) => poles.step_back()
      some(:redo) => poles.step_forward()
      none => {}
    }
  }

  <div class="page" on.keydown={press(event)}>
    <Steady>
      <TopBar/>
      <main>
        <div class="desk">
          <TrialForm/>
          <Verdict/>
          <Warnings/>
          <Week/>
          if trial.answer is some(answer) and answer.violation() is some(violation) {
            <Story curb={poles.curb} vehicle={trial.vehicle} answer={answer} violation={violation}/>
          }
        </div>
        <div class="post"><PoleView/><GraceMenu/><HolidayList/></div>
      </main>
    </Steady>
    <DoublePressGuard/>
    <tooltips.Tooltips/>
    <toasts.ToastList/>
    <dialog.ConfirmDialog/>
  </div>
}
