import icons { Icon }
import ./views/pole_view { PoleView }

view Page() {
  <div class="page">
    <header class="top-bar">
      <h1><Icon name={icons.square_parking}/>"Curb Sign Rule Reader"</h1>
    </header>
    <main>
      <PoleView/>
    </main>
  </div>
}
