// The columns of a chart. Each property has one, whose field is the property's number.
import extra/data_table { Column }
import ../rules/logic { PropertyId }
import ../store

pub fn property_columns(first: Column) -> List<Column> {
  [first] + store.notebook.properties.map(
    (id, property) => data_table.column("{Int(id)}", property.name, has_data: false)
  )
}

pub fn property_of(field: Str) -> PropertyId? { PropertyId(try field.to_int()) }
