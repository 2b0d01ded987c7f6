// The open pole's grace, which a supervisor sets.
import ../state/poles
import ../stay { Grace }

const choices: List<Grace> = [0, 5, 10, 15]

pub view GraceMenu() {
  <div class="card grace">
    <label>
      "Grace"
      <select value={poles.pole.grace} on.change={poles.apply(:set_grace(value))}>
        for minutes in choices {
          <option value="{minutes}">
            if minutes == 0 { "none" } else { "{minutes} minutes" }
          </option>
        }
      </select>
    </label>
    <p class="muted">"It’s given after a time limit runs out, and stops where a ban begins."</p>
  </div>
}
