// Adds an object or a property, or changes its name and description.
import router
import widgets/dialog
import ../rules/logic { PropertyId }
import ../rules/notebook { ObjectId }
import ../store

// With no id, it's a new one.
pub type Subject = object(ObjectId?) | property(PropertyId?)

table Subject.heading(self) -> Str {
  :object(none)   => "New object"
  :object(_)      => "Edit object"
  :property(none) => "New property"
  :property(_)    => "Edit property"
}

pub view NameDialog(subject: Subject, name: Str = "", description: Str = "", on.close) {
  var typed_name: Text = name
  var typed_description: Text = description
  var problem: Text? = none

  fn save() {
    @problem = match subject {
      :object(id) =>
        store.attempt(:save_object(id, @typed_name, @typed_description), "Object saved.")
      :property(id) =>
        store.attempt(:save_property(id, @typed_name, @typed_description), "Property saved.")
    }

    if @problem is not none { return }
    if subject is :object(none) { router.push("/objects/{store.notebook.last_object}") }
    on.close()
  }

  <dialog.AlertDialog aria-label={subject.heading()} on.close={on.close()}>
    <h2>{subject.heading()}</h2>
    <form on.submit={save()}>
      <label>
        "Name"
        <input autofocus autocomplete="off" value={edit @typed_name} on.input={@problem = none}/>
      </label>
      <label>
        if subject is :object(_) { "Description" } else { "Definition" }
        <textarea value={edit @typed_description}></textarea>
      </label>
      if @problem is some(text) { <p class="alert danger" role="alert">{text}</p> }
      <footer>
        <button type="button" on.click={on.close()}>"Cancel"</button>
        <button class="primary">"Save"</button>
      </footer>
    </form>
  </dialog.AlertDialog>
}
