// Lists the entries that follow anyway, and asks before it deletes them.
import widgets/dialog
import ../rules/logic { Fact }
import ../rules/notebook { Notebook }
import ../rules/redundancy { Redundancies }
import ../rules/wording { property_name, visible_name }
import ../store
import ./previewing { previewed_catalog }
import ./reports { report }

pub view RedundancyDialog(on.close) {
  live ours = previewed_catalog(:outdated_deletion, on.news: keep_the_focus())
  live found = Redundancies(@ours.seen)
  live has_none = @found.listed.is_empty()
  live heading = if @has_none { "No redundant entries" } else { "Delete {@found.count_text()}?" }

  // The button that deletes may go, and the focus mustn't go with it.
  fn keep_the_focus() {
    if @has_none { Window.focus("redundant") }
  }

  fn delete() {
    report("Deleted {@found.count_text()}.", store.delete_redundant(copy @found))
    on.close()
  }

  <dialog.AlertDialog aria-label={@heading} on.close={on.close()}>
    <h2>{@heading}</h2>
    <div class="redundant" id="redundant" tabindex="0" autofocus>
      if @has_none {
        <p>
          "There's nothing to delete. Each entry has a note, or doesn't follow from the others."
        </p>
      } else {
        <p>
          "What's listed follows from the theorems and the entries that stay, so it will read as deduced. No answer changes, and every entry with a note stays."
        </p>
        <ul class="objects">
          for id, facts in @found.listed key id {
            <li>
              <h3 class="math">{visible_name(@found.notebook.objects[id].name)}</h3>
              <ul class="entries">
                for fact in facts key fact { <ListedEntry notebook={@found.notebook} fact={fact}/> }
              </ul>
            </li>
          }
        </ul>
      }
    </div>
    <footer>
      if @ours.notice is some(text) { <p class="alert warning" role="alert">{text}</p> }
      <button on.click={on.close()}>
        if @has_none { "Close" } else { "Cancel" }
      </button>
      if not @has_none {
        <button class="danger" on.click={@ours.confirm(() => delete())}>
          if @found.count() == 1 { "Delete it" } else { "Delete them" }
        </button>
      }
    </footer>
  </dialog.AlertDialog>
}

// An old catalog's property may have a blank name, and its entry mustn't go unseen.
view ListedEntry(notebook: Notebook, fact: Fact) {
  <li class="math" class.yes={fact.holds} class.no={not fact.holds}>
    if not fact.holds { "not " }
    {visible_name(property_name(notebook, fact.property))}
  </li>
}
