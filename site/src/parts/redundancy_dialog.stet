// Lists the entries that follow anyway, and asks before it deletes them.
import widgets/dialog
import ../rules/logic { Fact }
import ../rules/notebook { Notebook }
import ../rules/redundancy { Redundancies }
import ../rules/stops { Stop }
import ../rules/wording { link_text, property_name }
import ../store
import ./reports { report }

pub view RedundancyDialog(on.close) {
  var seen = Redundancies(store.catalog)
  var has_news = false
  var was_stopped = false
  live has_none = @seen.listed.is_empty()
  live heading = if @has_none { "No redundant entries" } else { "Delete {@seen.count_text()}?" }

  fn keep_up() {
    if @seen.notebook == store.notebook { return }
    @seen = Redundancies(store.catalog)
    @has_news = true

    // The button that deletes goes, and the focus mustn't go with it.
    if @has_none { Window.focus("redundant") }
  }

  task follow_other_tabs {
    restart on store.notebook

    keep_up()
  }

  fn delete() {
    {
      if @has_news { fail Stop.outdated_deletion }
      report("Deleted {@seen.count_text()}.", store.delete_redundant(copy @seen))
      on.close()
    } catch _ {
      keep_up()
      (@has_news, @was_stopped) = (false, true)
    }
  }

  <dialog.AlertDialog aria-label={@heading} on.close={on.close()}>
    <h2>{@heading}</h2>
    <div class="redundant" id="redundant" tabindex="0" autofocus>
      if @has_none {
        <p>
          "There's nothing to delete. Each entry has a note, or doesn't follow from the others."
        </p>
      } else {
        <p>
          "What's listed follows from the theorems and the entries that stay, so it will read as deduced. No answer changes, and every entry with a note stays."
        </p>
        <ul class="objects">
          for id, facts in @seen.listed key id {
            <li>
              <h3 class="math">{link_text(@seen.notebook.objects[id].name)}</h3>
              <ul class="entries">
                for fact in facts key fact { <ListedEntry notebook={@seen.notebook} fact={fact}/> }
              </ul>
            </li>
          }
        </ul>
      }
    </div>
    <footer>
      if @was_stopped and not @has_news {
        <p class="alert warning" role="alert">{Stop.outdated_deletion.reason()}</p>
      }
      <button on.click={on.close()}>
        if @has_none { "Close" } else { "Cancel" }
      </button>
      if not @has_none {
        <button class="danger" on.click={delete()}>
          if @seen.count() == 1 { "Delete it" } else { "Delete them" }
        </button>
      }
    </footer>
  </dialog.AlertDialog>
}

// An old catalog's property may have a blank name, and its entry mustn't go unseen.
view ListedEntry(notebook: Notebook, fact: Fact) {
  <li class="math" class.yes={fact.holds} class.no={not fact.holds}>
    if not fact.holds { "not " }
    {link_text(property_name(notebook, fact.property))}
  </li>
}
