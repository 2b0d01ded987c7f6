// The dialog in which a sign is built. Nothing on the pole changes until it's saved.
import icons { Icon }
import router
import widgets/dialog
import ../clause_draft { ClauseDraft }
import ../pole { Pole }
import ../precedence { Sign }
import ./clause_form { ClauseForm }
import ./editing { Conflict, Editing }
import ./sign_face { SignFace }

data Part { key id: Int, draft: ClauseDraft = ClauseDraft {} }

fn parts_of(sign: Sign?) -> List<Part> {
  clauses = sign?.clauses else return [Part { id: 0 }]
  List.filled_by(clauses.size, i => Part { id: i, draft: clause_draft.of_clause(clauses[i]) })
}

pub view SignEditor(editing: Editing<Sign>, on.close) {
  var parts = parts_of(editing.original)
  live is_changed = @parts != parts_of(editing.original)
  live clauses = @parts.filter_map(part => part.draft.finished())
  live is_complete = @clauses.size == @parts.size
  live title = if editing.original is none { "Build a sign" } else { "Edit the sign" }

  task guard_changes {
    run while @is_changed

    await router.ask_before_leaving("Discard your changes?")
  }

  fn add_part() { @parts.push(Part { id: @parts[@parts.size - 1].id + 1 }) }

  fn save() {
    if not @is_complete { return }
    editing.save(:put_sign(editing.original?.id, @clauses))
    on.close()
  }

  action escape() {
    skip if running

    if not @is_changed
        or await dialog.confirm(
          "Discard your changes?",
          accept: "Discard",
          decline: "Keep editing",
        ) {
      await on.close()
    }
  }

  <dialog.AlertDialog class="editor" aria-label={@title} on.close={escape()}>
    <h2>{@title}</h2>
    <form on.submit={save()}>
      <div class="parts">
        for i, part in @parts {
          <section class="part" aria-label="Clause {i + 1}">
            if @parts.size > 1 {
              <header>
                <h3>"Clause {i + 1}"</h3>
                <button
                  type="button"
                  class="ghost small"
                  aria-label="Remove clause {i + 1}"
                  on.click={@parts.retain(other => other.id != part.id)}
                >
                  "Remove"
                </button>
              </header>
            }
            <ClauseForm part={edit @parts[i].draft}/>
            if part.draft.problem() is some(problem) {
              <p class="alert danger" role="alert">{problem.message}</p>
            }
          </section>
        }
        <button type="button" on.click={add_part()}><Icon name={icons.plus}/>"Add a clause"</button>
      </div>
      <aside class="preview" aria-label="Preview">
        if not @clauses.is_empty() { <SignFace clauses={@clauses}/> }
        if not @is_complete { <p>"A clause isn’t finished yet."</p> }
        if @parts.size > 1 {
          <p>"Where clauses on one sign overlap, the strictest rules."</p>
        }
      </aside>
      <Conflict editing={editing} is_changed_on={is_rewritten}>
        "This sign has been changed in another tab. Saving here will replace that change."
      </Conflict>
      <footer>
        <button type="button" on.click={on.close()}>"Cancel"</button>
        <button class="primary" disabled={not @is_complete}>"Save the sign"</button>
      </footer>
    </form>
  </dialog.AlertDialog>
}

fn is_rewritten(pole: Pole, original: Sign) -> Bool {
  pole.signs.any(sign => sign.id == original.id and sign != original)
}
