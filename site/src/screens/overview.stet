// The first screen: every object against every property.
import fields
import extra/data_table
import ../frame { Frame }
import ../parts/marks { Legend, Mark }
import ../rules/logic { PropertyId }
import ../rules/notebook { ObjectId }
import ../rules/status { status_of, tally }
import ../store

data Row { id: Int, name: Text, description: Text }
Row is fields.Fields

live rows = store.notebook.objects.map((id, object) => Row {
  id: Int(id),
  name: object.name,
  description: object.description,
})

// A property's column has the property's number for its field.
live columns = [data_table.column("name", "Object", also_shows: ["description"])]
  + store.notebook.properties.map(
    (id, property) => data_table.column("{Int(id)}", property.name, has_data: false)
  )

pub view Overview() at "/" in Frame {
  live table = data_table.table(@rows, row => "{row.id}", @columns)
  live total = tally(store.catalog, store.notebook.objects.keys(), store.notebook.properties.keys())

  <title>{store.notebook.title}</title>
  <header>
    <hgroup>
      <h1>{store.notebook.title}</h1>
      <p class="summary">
        "{@total.entered.with_noun("fact", "facts")} entered, {@total.deduced.with_commas()} more deduced, and {@total.unknown.with_commas()} still unknown."
      </p>
    </hgroup>
  </header>
  <div class="stack">
    <data_table.Search table={@table} label="Filter objects"/>
    <data_table.Table
      table={@table}
      label="Objects and their properties"
      cards={false}
      class="pin-first chart"
    >
      view cell(row, field) {
        if field.to_int() is some(number) {
          <Cell object={ObjectId(row.id)} property={PropertyId(number)}/>
        } else {
          <span class="math">{row.name}</span>
        }
      }
    </data_table.Table>
    if @table.page_count > 1 { <data_table.Footer table={@table}/> }
    <Legend/>
  </div>
}

view Cell(object: ObjectId, property: PropertyId) {
  <Mark status={status_of(store.catalog, object, property)}/>
}
