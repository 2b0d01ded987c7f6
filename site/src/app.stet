import icons { Icon }
import widgets/dialog
import widgets/tooltips
import ./views/pole_view { PoleView }
import ./views/trial_form { TrialForm }
import ./views/verdict { Verdict }
import ./views/warnings { Warnings }
import ./views/story_view { Story }
import ./state/trial
import ./views/week { Week }

view Page() {
  <div class="page">
    <header class="top-bar">
      <h1><Icon name={icons.square_parking}/>"Curb Sign Rule Reader"</h1>
    </header>
    <main>
      <div class="desk">
        <TrialForm/>
        <Verdict/>
        <Warnings/>
        <Week/>
        if trial.arrival is some(arrival) and trial.violation is some(violation) {
          <Story arrival={arrival} violation={violation}/>
        }
      </div>
      <PoleView/>
    </main>
    <tooltips.Tooltips/>
    <dialog.ConfirmDialog/>
  </div>
}
