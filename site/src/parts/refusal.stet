// Says why an edit or a file is refused. A contradiction also gets a dialog, with both chains.
import widgets/dialog
import ../rules/catalog { Contradiction, Refusal }
import ../rules/notebook { Notebook }
import ../rules/wording { both_text, problem_text }
import ../store
import ./proofs { ClashLines }

data Shown { found: Contradiction, is_edit: Bool }

var shown: Shown? = none

pub live is_shown = @shown is not none

// Each of these opens the dialog if there's a contradiction, and returns the reason in brief.
pub fn refuse_edit(refusal: Refusal) -> Text { refuse(refusal, store.notebook, true) }

pub fn refuse_file(refusal: Refusal, file: Notebook) -> Text {
  "That catalog can't be opened. {refuse(refusal, file, false)}"
}

fn refuse(refusal: Refusal, notebook: Notebook, is_edit: Bool) -> Text {
  match refusal {
    :problem(problem) => problem_text(problem, notebook)
    :contradiction(found) => {
      @shown = Shown { found, is_edit }
      "It leads to a contradiction about {found.notebook.objects[found.object].name}."
    }
  }
}

pub view RefusalDialog() {
  Shown { found, is_edit } = @shown else return
  object = found.notebook.objects[found.object]

  <dialog.Dialog aria-label="Refused" class="refusal" on.close={@shown = none}>
    <h2>"That would be a contradiction"</h2>
    <p class="both">
      "{object.name} would be {both_text(found.notebook, found.clash)}, so nothing was changed."
    </p>
    <ClashLines
      notebook={found.notebook}
      entries={object.entries}
      clash={found.clash}
      marked={if is_edit { found.new_steps(store.notebook) } else { [] }}
    />
    <p class="muted">
      "If you're right, then one of the other lines is wrong. Correct that first."
    </p>
    <footer><button class="primary" on.click={@shown = none}>"Close"</button></footer>
  </dialog.Dialog>
}
