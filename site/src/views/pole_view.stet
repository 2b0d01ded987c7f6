// The pole and its signs.
import ../state/poles
import ./sign_face { SignFace }

pub view PoleView() {
  <section class="street" aria-label="The pole">
    <h2 class="blade">{poles.pole.name}</h2>
    <ul class="signs">
      for sign in poles.pole.signs {
        <li><SignFace clauses={sign.clauses}/></li>
      }
    </ul>
    <p class="sidewalk">"Where signs overlap, the higher one takes precedence."</p>
  </section>
}
