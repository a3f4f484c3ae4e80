import router
import widgets/dialog
import ../rules/notebook { Edit }
import ../store
import ./editing { edit_from_button }

// Asks first, and then leaves the deleted thing's page for `next_page`.
pub action ask(name: Text, detail: Text, change: Edit, next_page: Href) {
  skip if running

  seen = copy store.notebook
  if await dialog.confirm("Delete {name}?", detail, accept: "Delete it", is_destructive: true) {
    if edit_from_button(change, "Deleted {name}.", seen: seen) { router.push(next_page) }
  }
}
