// Other members' files, for the tests of merging to share. Each is made by the edits that the page
// would make, and is meant to be merged into the sample.
import ./logic { Fact, PropertyId, Theorem, TheoremId }
import ./notebook { Edit, Entry, Notebook, ObjectId, Question }
import ./sample { sample }

pub fn property_named(notebook: Notebook, name: Str) -> PropertyId {
  notebook.properties.keys().first_where(id => notebook.properties[id].name == name)
    else panic("there's no property {name}")
}

pub fn object_named(notebook: Notebook, name: Str) -> ObjectId {
  notebook.objects.keys().first_where(id => notebook.objects[id].name == name)
    else panic("there's no object {name}")
}

fn make(edit notebook: Notebook, change: Edit) {
  notebook = notebook.edited(change) catch _ { panic("the edits are sound") }
}

pub fn define(edit notebook: Notebook, names: [Str]) {
  for name in names { make(edit notebook, :save_property(none, name, "")) }
}

pub fn state(edit notebook: Notebook, premises: [Str], conclusion: Str, note: Str = "") {
  make(edit notebook, :save_theorem(none, Theorem {
    premises: premises.map(name => property_named(notebook, name)),
    conclusion: property_named(notebook, conclusion),
    note,
  }))
}

// Adds the object too, if it's new.
pub fn answer(edit notebook: Notebook, object: Str, property: Str, holds: Bool, note: Str = "") {
  if notebook.objects.all((_, it) => it.name != object) {
    make(edit notebook, :save_object(none, object, ""))
  }

  fact = Fact { property: property_named(notebook, property), holds }
  make(edit notebook, :enter(object_named(notebook, object), Entry { fact, note }))
}

// The sample, with a new property, two theorems about it, a new ring and one more fact.
pub fn file_with_boolean() -> Notebook {
  var file = copy sample().notebook
  define(edit file, ["Boolean"])
  state(edit file, ["Boolean"], "reduced")
  state(edit file, ["Boolean", "domain"], "field")
  answer(edit file, "ℤ/2ℤ", "field", true)
  answer(edit file, "ℤ/2ℤ", "Boolean", true)
  answer(edit file, "ℤ[(1+√−19)/2]", "Euclidean", false)
  file
}

// Its DIP is our PID, and its Z6 is our ℤ/6ℤ.
pub fn file_with_other_names() -> Notebook {
  var file = Notebook("Our seminar")
  define(edit file, ["DIP", "ufd", "Local"])
  state(edit file, ["DIP"], "ufd")
  answer(edit file, "Z6", "Local", false)
  make(edit file, :pin(Question { has: [PropertyId(2)], lacks: [PropertyId(1)] }))
  file
}

// Its theorem and its fact about ℤ each contradict the sample. The Weyl algebra's fact doesn't.
pub fn file_with_conflicts() -> Notebook {
  var file = Notebook("Our seminar")
  define(edit file, ["UFD", "Noetherian", "local"])
  state(edit file, ["UFD"], "Noetherian")
  answer(edit file, "ℤ", "local", true)
  answer(edit file, "Weyl algebra", "local", false)
  file
}

// Its facts are ones that we know, and each has a note.
pub fn file_with_notes() -> Notebook {
  var file = Notebook("Our seminar")
  define(edit file, ["PID", "field", "finite"])
  answer(edit file, "ℤ", "PID", true, note: "Take a least element.")
  answer(edit file, "ℚ", "field", true, note: "Flip the fraction.")
  answer(edit file, "ℤ/5ℤ", "finite", true, note: "Count them.")
  file
}

// The sample, with its theorem 4 copied as theorem 26. Only a text editor could make this one.
pub fn file_with_theorem_twice() -> Notebook {
  var notebook = Notebook { ..sample().notebook, last_theorem: 26 }
  notebook.theorems[TheoremId(26)] = copy notebook.theorems[TheoremId(4)]
  notebook
}

// The sample, with a week's work of our own.
pub fn our_week() -> Notebook {
  var ours = copy sample().notebook
  define(edit ours, ["semisimple"])
  state(edit ours, ["division ring"], "semisimple")
  answer(edit ours, "ℝ", "field", true)
  ours
}
