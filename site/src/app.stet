import icons { Icon }
import ./views/pole_view { PoleView }
import ./views/trial_form { TrialForm }
import ./views/verdict { Verdict }

view Page() {
  <div class="page">
    <header class="top-bar">
      <h1><Icon name={icons.square_parking}/>"Curb Sign Rule Reader"</h1>
    </header>
    <main>
      <div class="desk">
        <TrialForm/>
        <Verdict/>
      </div>
      <PoleView/>
    </main>
  </div>
}
