// A notebook that's small enough to work out by hand, for other tests to share.
import ./logic { Fact, PropertyId, Theorem, TheoremId, has }
import ./notebook { Edit, Entry, Notebook, ObjectId }

pub const square = PropertyId(1)
pub const rectangle = PropertyId(2)
pub const rhombus = PropertyId(3)
pub const convex = PropertyId(4)

pub const tile = ObjectId(1)
pub const door = ObjectId(2)

pub fn enter(object: ObjectId, fact: Fact) -> Edit { :enter(object, Entry { fact }) }

pub fn add_theorem(premises: List<PropertyId>, conclusion: PropertyId) -> Edit {
  :save_theorem(none, Theorem { premises, conclusion })
}

pub fn shapes() -> Notebook {
  edits: List<Edit> = [
    :save_property(none, "square", ""),
    :save_property(none, "rectangle", ""),
    :save_property(none, "rhombus", ""),
    :save_property(none, "convex", ""),
    :save_object(none, "Tile", ""),
    :save_object(none, "Door", ""),
    add_theorem([square], rectangle),
    add_theorem([rectangle, rhombus], square),
    add_theorem([rectangle], convex),
    enter(tile, has(square)),
    enter(door, has(rectangle)),
    enter(door, logic.lacks(square)),
  ]

  var notebook = Notebook("Shapes")
  for change in edits {
    notebook = notebook.edited(change) catch e { panic("the edits are sound") }
  }

  notebook
}
