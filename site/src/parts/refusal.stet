import widgets/dialog
import ../rules/catalog { Contradiction }
import ../rules/wording { both_text }
import ../store
import ./proofs { ClashLines }

// Shows both chains of the contradiction that an edit or a file would have led to.
pub view RefusalDialog(found: Contradiction, is_edit: Bool) {
  object = found.notebook.objects[found.object]

  <dialog.Dialog aria-label="Refused" class="refusal" on.close={store.dismiss_refusal()}>
    <h2>"That would be a contradiction"</h2>
    <p class="both">
      "{object.name} would be {both_text(found.notebook, found.clash)}, so nothing was changed."
    </p>
    <ClashLines
      notebook={found.notebook}
      entries={object.entries}
      clash={found.clash}
      marked={if is_edit { found.new_steps(store.notebook) } else { [] }}
    />
    <p class="muted">
      "If you're right, then one of the other lines is wrong. Correct that first."
    </p>
    <footer><button class="primary" on.click={store.dismiss_refusal()}>"Close"</button></footer>
  </dialog.Dialog>
}
