// Adds an object or a property, or changes its name and description.
import router
import ../rules/logic { PropertyId }
import ../rules/notebook { ObjectId }
import ../rules/shorthand { expand }
import ../store
import ./editing { form_editor }
import ./form_dialog { FormDialog }

// With no id, it's a new one.
pub type Subject = object(ObjectId?) | property(PropertyId?)

table Subject.heading(self) -> Str {
  :object(none)   => "New object"
  :object(_)      => "Edit object"
  :property(none) => "New property"
  :property(_)    => "Edit property"
}

pub view NameDialog(subject: Subject, name: Str = "", description: Str = "", on.close) {
  var typed_name: Text = name
  var typed_description: Text = description
  var problem: Text? = none
  live editor = form_editor()
  live expanded = expand(@typed_name)

  fn save() {
    @problem = match subject {
      :object(id) =>
        @editor.save("Object saved.", () => :save_object(id, @expanded, @typed_description))
      :property(id) =>
        @editor.save("Property saved.", () => :save_property(id, @expanded, @typed_description))
    }

    if @problem is not none { return }
    if subject is :object(none) { router.push("/objects/{store.notebook.last_object}") }
    on.close()
  }

  <FormDialog
    heading={subject.heading()}
    problem={@problem}
    is_changed={@typed_name != name or @typed_description != description}
    on.save={save()}
    on.close={on.close()}
  >
    <label>
      "Name"
      <input
        aria-label="Name"
        aria-describedby="name-hint"
        autofocus
        autocomplete="off"
        value={edit @typed_name}
        on.input={@problem = none}
      />
      <small id="name-hint">
        if @expanded == @typed_name {
          `A little TeX works: M_2(\Z) becomes M₂(ℤ).`
        } else {
          "It will read " <span class="math">{@expanded}</span>
        }
      </small>
    </label>
    <label>
      if subject is :object(_) { "Description" } else { "Definition" }
      <textarea value={edit @typed_description}></textarea>
    </label>
  </FormDialog>
}
