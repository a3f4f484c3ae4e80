// What becomes of a theorem's form when another tab deletes the theorem.
//
// If just the theorem goes, the form closes. If it goes with one of its properties, the form stays,
// so that its first Save can be stopped and say which. From then on it's the form of a new theorem.
import router
import ../rules/logic { Theorem, TheoremId }
import ../store
import ./editing { form_editor }

// With no id, the theorem was new from the start.
pub helper edited_theorem(id: TheoremId?, editor: form_editor, on.deleted) {
  live current: Theorem? = store.notebook.theorems.get(try id)
  var as_opened = copy @current

  // What the form's fields are compared with.
  pub live theorem = @current else @as_opened

  // The theorem that Save replaces. It's none once the member has been told that theirs has gone.
  pub live target = if id is some(known)
      and (@current is not none or editor.seen.theorems.has(known)) {
    id
  } else {
    none
  }

  task close_the_form {
    run while @current is none
      and @as_opened is some(it)
      and it.properties().all(property => store.notebook.properties.has(property))

    await on.deleted()
  }

  // Call this after a Save. A theorem that has gone has no page, so this goes to the new one's.
  pub fn show_the_saved() {
    if @target != id { router.replace("/theorems/{store.notebook.last_theorem}") }
  }
}
