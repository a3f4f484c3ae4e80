import widgets/dialog
import ../rules/catalog { Contradiction }
import ../rules/wording { fact_text }
import ../store
import ./proofs { ClashLines }

// Shows both chains of the contradiction that an edit would have led to.
pub view RefusalDialog(found: Contradiction) {
  object = found.notebook.objects[found.object]
  fact = (found.clash.has.last() else return).fact

  <dialog.Dialog aria-label="Refused" class="refusal" on.close={store.dismiss_refusal()}>
    <h2>"That would be a contradiction"</h2>
    <p class="both">
      "{object.name} would be both “{fact_text(found.notebook, fact)}” and “{fact_text(found.notebook, fact.opposite())}”, so nothing was changed."
    </p>
    <ClashLines
      notebook={found.notebook}
      entries={object.entries}
      clash={found.clash}
      marked={found.new_steps(store.notebook)}
    />
    <p class="muted">
      "If you're right, then one of the other lines is wrong. Correct that first."
    </p>
    <footer><button class="primary" on.click={store.dismiss_refusal()}>"Close"</button></footer>
  </dialog.Dialog>
}
