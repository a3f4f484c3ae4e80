import ../rules/combining { Item }
import ../rules/merge { Conflict }
import ../rules/notebook { Notebook }
import ../rules/preview { Line }
import ../rules/wording { both_text, with_and }
import ./proofs { ClashLines }

// Why what's ticked can't be merged. `causes` are the additions that the marked lines rest on,
// which may be far down a long list.
pub view ConflictPanel(conflict: Conflict, ours: Notebook, causes: [Line], on.untick: Item) {
  found = conflict.first
  object = found.notebook.objects[found.object]
  names = conflict.objects.map(id => copy found.notebook.objects[id].name)

  <section class="conflict stack" id="conflict" tabindex="-1" aria-label="Contradiction">
    <p class="affected">
      <strong>"What's ticked leads to a contradiction"</strong> " about {with_and(names)}."
    </p>
    <p class="both">"{object.name} would be {both_text(found.notebook, found.clash)}."</p>
    <ClashLines
      notebook={found.notebook}
      entries={object.entries}
      clash={found.clash}
      marked={found.new_steps(ours)}
      badge="from the file"
    />
    <div class="row">
      for line in causes {
        <button class="small" on.click={on.untick(line.item)}>"Untick “{line.text}”"</button>
      }
    </div>
  </section>
}
