// The first screen: every object against every property, beside the proof of the chosen cell.
import fields
import icons { Icon }
import extra/data_table
import extra/data_table/cells
import ../frame { Frame }
import ../parts/columns { property_columns, property_of }
import ../parts/fact_panel { FactPanel }
import ../parts/marks { Legend, Mark }
import ../parts/name_dialog { NameDialog, Subject }
import ../parts/panel { Panel }
import ../rules/logic { PropertyId }
import ../rules/notebook { Cell, ObjectId }
import ../rules/status { status_of, tally }
import ../rules/wording { visible_name }
import ../store

data Row { id: Int, name: Text, description: Text }
Row is fields.Fields

fn button_id(cell: Cell) -> HtmlName { "cell-{Int(cell.object)}-{Int(cell.property)}" }

// Until someone picks a cell, the one that shows is the sample's proof that ℤ/5ℤ is a field.
const first_cell = Cell { object: ObjectId(3), property: PropertyId(1) }

var picked: Cell? = none

live properties = store.notebook.properties.keys()

live rows = store.notebook.objects.map((id, object) => Row {
  id: Int(id),
  name: object.name,
  description: object.description,
})

live columns = property_columns(data_table.column("name", "Object", also_shows: ["description"]))

pub view Overview() at "/" in Frame {
  var adding: Subject? = none

  <title>{store.notebook.title}</title>
  <header>
    <hgroup>
      <h1>
        {store.notebook.title} if store.is_untouched { " " <span class="badge">"sample"</span> }
      </h1>
      <Summary/>
      if not @rows.is_empty() {
        <p>"Pick a cell to read its proof, or to enter what you know."</p>
      }
    </hgroup>
    <div class="row">
      <button on.click={@adding = :property(none)}><Icon name={icons.plus}/>"Add property"</button>
      <button class="primary" on.click={@adding = :object(none)}>
        <Icon name={icons.plus}/>"Add object"
      </button>
    </div>
  </header>
  if @adding is some(subject) {
    <NameDialog subject={subject} on.close={@adding = none}/>
  }
  if @rows.is_empty() {
    <p class="empty">
      "There are no objects yet. Add a few, with some properties to ask about them."
    </p>
  } else {
    <Chart/>
  }
}

view Chart() {
  live table = data_table.table(@rows, row => "{row.id}", @columns)
  live objects = @table.page.map(row => ObjectId(row.record.id))
  live chosen = nearest(@picked else first_cell, @objects, @properties)

  fn move(event: KeyEvent) {
    direction = cells.move_for(event.key, event.ctrl or event.meta, false) else return
    next = moved(@chosen else return, direction, @objects, @properties) else return
    event.prevent_default()
    @picked = next
    Window.focus(button_id(next))
  }

  <div class="beside">
    <div class="stack">
      <div class="row tools">
        <Legend/><data_table.Search table={@table} label="Filter objects"/>
      </div>
      <data_table.Table
        table={@table}
        label="Objects and their properties"
        cards={false}
        class="pin-first chart"
      >
        view cell(row, field) {
          if property_of(field) is some(property) {
            here = Cell { object: ObjectId(row.id), property }
            <CellButton cell={here} is_chosen={@chosen == here} on.keydown={move(event)}/>
          } else {
            <a class="math" href="/objects/{row.id}">{visible_name(row.name)}</a>
          }
        }
      </data_table.Table>
      if @table.page_count > 1 { <data_table.Footer table={@table}/> }
    </div>
    if @chosen is some(chosen) {
      <Panel
        key={chosen}
        label="The chosen cell"
        is_raised={@picked is not none}
        on.close={@picked = none}
      >
        <FactPanel object={chosen.object} property={chosen.property}/>
      </Panel>
    }
  </div>
}

view Summary() {
  live total = tally(store.catalog, store.notebook.objects.keys(), @properties)

  <p class="summary">
    "{@total.entered.with_noun("fact", "facts")} entered, {@total.deduced.with_commas()} more deduced, and {@total.unknown.with_commas()} still unknown."
  </p>
}

// Only the chosen cell is a stop for the Tab key, and the arrows move from there.
view CellButton(cell: Cell, is_chosen: Bool, ...button) {
  object = store.notebook.objects.get(cell.object) else return
  property = store.notebook.properties.get(cell.property) else return
  status = status_of(store.catalog, cell.object, cell.property)

  <button
    id={button_id(cell)}
    class="plain cell"
    aria-label="{object.name}, {property.name}: {status.label}"
    aria-current={if is_chosen { "true" }}
    tabindex={if is_chosen { 0 } else { -1 }}
    on.click={@picked = cell}
    ...
  >
    <Mark status={status}/>
  </button>
}

// The wanted row or column may have been deleted or filtered out, and the first then stands in.
fn nearest(wanted: Cell, objects: [ObjectId], properties: [PropertyId]) -> Cell? {
  Cell {
    object: if objects.has(wanted.object) { wanted.object } else { try objects.first() },
    property: if properties.has(wanted.property) {
      wanted.property
    } else {
      try properties.first()
    },
  }
}

fn moved(
  from: Cell,
  direction: cells.Move,
  objects: [ObjectId],
  properties: [PropertyId],
) -> Cell? {
  start = cells.Cell {
    line: try objects.find(from.object),
    column: try properties.find(from.property),
  }

  last = cells.Cell { line: objects.size - 1, column: properties.size - 1 }
  end = start.after(direction, last, 10)
  Cell { object: objects[end.line], property: properties[end.column] }
}
