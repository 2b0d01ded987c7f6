// The dialog in which a sign is built. Nothing on the pole changes until it's saved.
import icons { Icon }
import router
import widgets/dialog
import ../clause_draft { ClauseDraft }
import ../pole { Pole }
import ../precedence { Sign }
import ../state/poles
import ./clause_form { ClauseForm }
import ./sign_face { SignFace }

// The editor keeps the pole and the sign as it found them, since another tab may change or delete
// either, and a link may open another pole. With no `sign`, it builds a new one.
pub data Editing { pole_id: Int, pole: Pole, sign: Sign? }

data Part { key id: Int, draft: ClauseDraft = ClauseDraft {} }

fn parts_of(sign: Sign?) -> List<Part> {
  clauses = sign?.clauses else return [Part { id: 0 }]
  List.filled_by(clauses.size, i => Part { id: i, draft: clause_draft.of_clause(clauses[i]) })
}

pub view SignEditor(editing: Editing, on.close) {
  var parts = parts_of(editing.sign)
  live is_changed = @parts != parts_of(editing.sign)
  live clauses = @parts.filter_map(part => part.draft.finished())
  live is_complete = @clauses.size == @parts.size
  live title = if editing.sign is none { "Build a sign" } else { "Edit the sign" }

  task guard_changes {
    run while @is_changed

    await router.ask_before_leaving("Discard your changes?")
  }

  fn add_part() { @parts.push(Part { id: @parts[@parts.size - 1].id + 1 }) }

  fn save() {
    if not @is_complete { return }
    poles.apply_at(editing.pole_id, editing.pole, :put_sign(editing.sign?.id, @clauses))
    on.close()
  }

  action escape() {
    skip if running

    if not @is_changed
        or await dialog.confirm(
          "Discard your changes?",
          accept: "Discard",
          decline: "Keep editing",
        ) {
      await on.close()
    }
  }

  <dialog.AlertDialog class="editor" aria-label={@title} on.close={escape()}>
    <h2>{@title}</h2>
    <form on.submit={save()}>
      <div class="parts">
        for i, part in @parts {
          <section class="part" aria-label="Clause {i + 1}">
            if @parts.size > 1 {
              <header>
                <h3>"Clause {i + 1}"</h3>
                <button
                  type="button"
                  class="ghost small"
                  aria-label="Remove clause {i + 1}"
                  on.click={@parts.retain(other => other.id != part.id)}
                >
                  "Remove"
                </button>
              </header>
            }
            <ClauseForm part={edit @parts[i].draft}/>
            if part.draft.problem() is some(problem) {
              <p class="alert danger" role="alert">{problem.message}</p>
            }
          </section>
        }
        <button type="button" on.click={add_part()}><Icon name={icons.plus}/>"Add a clause"</button>
      </div>
      <aside class="preview" aria-label="Preview">
        if not @clauses.is_empty() { <SignFace clauses={@clauses}/> }
        if not @is_complete { <p>"A clause isn’t finished yet."</p> }
        if @parts.size > 1 {
          <p>"Where clauses on one sign overlap, the strictest rules."</p>
        }
      </aside>
      <Conflict editing={editing}/>
      <footer>
        <button type="button" on.click={on.close()}>"Cancel"</button>
        <button class="primary" disabled={not @is_complete}>"Save the sign"</button>
      </footer>
    </form>
  </dialog.AlertDialog>
}

// Says what saving would do to another tab's work.
view Conflict(editing: Editing) {
  if poles.all.get(editing.pole_id) is some(pole) {
    if pole.signs.any(sign => sign.id == editing.sign?.id and sign != editing.sign) {
      <p class="alert warning" role="alert">
        "This sign has been changed in another tab. Saving here will replace that change."
      </p>
    }
  } else {
    <DeletedPole name={editing.pole.name}/>
  }
}

pub view DeletedPole(name: Str) {
  <p class="alert warning" role="alert">
    "{name} has been deleted in another tab. Saving here will put it back."
  </p>
}
