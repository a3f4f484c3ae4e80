// The list of properties, and each one's page.
import fields
import icons { Icon }
import extra/data_table
import ../frame { Frame }
import ../parts/deleting
import ../parts/heading { Heading }
import ../parts/missing { Missing }
import ../parts/name_dialog { NameDialog }
import ../parts/theorem_list { TheoremList }
import ../rules/logic { PropertyId }
import ../rules/notebook { ObjectId, Property }
import ../rules/status { objects_with, tally }
import ../rules/wording { visible_name, with_and }
import ../store

data Row { id: Int, name: Text, definition: Text, have: Int, lack: Int, unknown: Int }
Row is fields.Fields

live rows = store.notebook.properties.map((id, property) => Row {
  id: Int(id),
  name: property.name,
  definition: property.description,
  have: objects_with(store.catalog, id, true).size,
  lack: objects_with(store.catalog, id, false).size,
  unknown: objects_with(store.catalog, id, none).size,
})

live columns = [
  data_table.column("name", "Property"),
  data_table.column("definition", "Definition", sortable: false, cell_class: "wrap"),
  data_table.column("have", "Have it"),
  data_table.column("lack", "Lack it"),
  data_table.column("unknown", "Unknown"),
]

pub view PropertiesScreen() at "/properties" in Frame {
  var is_adding = false
  live table = data_table.table(@rows, row => "{row.id}", @columns)

  <title>"Properties"</title>
  <header>
    <hgroup>
      <h1>"Properties"</h1><p>"Each is a yes-or-no question that can be asked of any object."</p>
    </hgroup>
    <button class="primary" on.click={@is_adding = true}>
      <Icon name={icons.plus}/>"Add property"
    </button>
  </header>
  if @is_adding {
    <NameDialog subject={:property(none)} on.close={@is_adding = false}/>
  }
  <div class="sheet stack plain-table">
    <data_table.Table table={@table} label="Properties" empty="There are no properties yet.">
      view cell(row, field) {
        if field == "name" {
          <a class="math" href="/properties/{row.id}">{visible_name(row.name)}</a>
        } else {
          {@table.cell_text(row, field)}
        }
      }
    </data_table.Table>
    if @table.page_count > 1 { <data_table.Footer table={@table}/> }
  </div>
}

pub view PropertyScreen(number: Int) at "/properties/{number}" in Frame {
  if store.notebook.properties.get(PropertyId(number)) is some(property) {
    <Details id={PropertyId(number)} property={property}/>
  } else {
    <Missing kind="property"/>
  }
}

view Details(id: PropertyId, property: Property) {
  var is_editing = false
  live theorems = store.notebook.theorems.filter((_, theorem) => theorem.mentions(id))

  fn delete() {
    entered = tally(store.catalog, store.notebook.objects.keys(), [id]).entered
    pinned = store.notebook.pinned.count(question => question.mentions(id))
    losses = [
      entered.with_noun("entered fact", "entered facts"),
      @theorems.size.with_noun("theorem", "theorems"),
      pinned.with_noun("pinned question", "pinned questions"),
    ]

    deleting.ask(
      property.name,
      "{with_and(losses)} will go too.",
      :delete_property(id),
      "/properties",
    )
  }

  <Heading
    title={property.name}
    detail={property.description}
    on.edit={@is_editing = true}
    on.delete={delete()}
  />
  if @is_editing {
    <NameDialog
      subject={:property(id)}
      name={property.name}
      description={property.description}
      on.close={@is_editing = false}
    />
  }
  <div class="columns top">
    <Objects title="Have it" property={id} objects={objects_with(store.catalog, id, true)}/>
    <Objects title="Lack it" property={id} objects={objects_with(store.catalog, id, false)}/>
    <Objects title="Unknown" property={id} objects={objects_with(store.catalog, id, none)}/>
  </div>
  <section class="sheet stack">
    <h2>"Theorems"</h2>
    if @theorems.is_empty() {
      <p class="muted">"No theorem mentions it."</p>
    } else {
      <TheoremList theorems={@theorems}/>
    }
  </section>
}

view Objects(title: Str, property: PropertyId, objects: [ObjectId]) {
  <section class="sheet stack" aria-label={title}>
    <h2>{title}</h2>
    if objects.is_empty() { <p class="muted">"None."</p> }
    <ul class="links">
      for id in objects {
        <li>
          <a class="math" href="/objects/{Int(id)}?property={Int(property)}">
            {store.notebook.objects[id].name}
          </a>
        </li>
      }
    </ul>
  </section>
}
