// Adds the ticked parts of a file to our notebook. The result may have a contradiction, and then
// it's only shown, and never saved.
import ./logic { Fact, PropertyId, Theorem, TheoremId, Theorems }
import ./matching { Matches }
import ./names { looks_blank }
import ./notebook {
  Entry, Notebook, Object, ObjectId, Problem, Property, Question, are_same_theorem, next_number,
}

// Something in the file, by the file's own numbers, so that its tick outlasts a change to our
// catalog. If we have the thing too, the tick is for its note or description.
pub type Item =
  | property(PropertyId)
  | object(ObjectId)
  | theorem(TheoremId)
  | fact(ObjectId, PropertyId)
  | question(Question)

pub type Places = Map<PropertyId, PropertyId>

// `places` says where each of the file's objects and properties is now, unless it was left out.
pub data Combined { notebook: Notebook, places: Matches }

pub fn combine(ours: Notebook, theirs: Notebook, matches: Matches, unticked: Set<Item>) -> Combined
    fails Problem {
  var notebook = copy ours
  properties = add_properties(edit notebook, theirs, matches.properties, unticked)
  objects = add_objects(edit notebook, theirs, matches.objects, properties, unticked)
  add_theorems(edit notebook, theirs, properties, unticked)
  add_questions(edit notebook, theirs, properties, unticked)
  Combined { notebook, places: Matches { properties, objects } }
}

fn add_properties(
  edit notebook: Notebook,
  theirs: Notebook,
  matches: Places,
  unticked: Set<Item>,
) -> Places {
  var places = copy matches
  for id, property in theirs.properties {
    if unticked.has(:property(id)) { continue }
    if matches.get(id) is some(own) {
      edit ours = notebook.properties[own]
      ours.description = filled(ours.description, property.description)
    } else {
      notebook.last_property = next_number(notebook.last_property)
      notebook.properties[PropertyId(notebook.last_property)] = property
      places[id] = PropertyId(notebook.last_property)
    }
  }

  places
}

fn add_objects(
  edit notebook: Notebook,
  theirs: Notebook,
  matches: Map<ObjectId, ObjectId>,
  properties: Places,
  unticked: Set<Item>,
) -> Map<ObjectId, ObjectId> {
  var places = copy matches
  for id, object in theirs.objects {
    is_ticked = not unticked.has(:object(id))
    entries = ticked_entries(id, object, properties, unticked)
    if matches.get(id) is some(own) {
      edit ours = notebook.objects[own]
      if is_ticked {
        ours.description = filled(ours.description, object.description)
      }

      ours.entries = joined(ours.entries, entries)
    } else if is_ticked {
      notebook.last_object = next_number(notebook.last_object)
      notebook.objects[ObjectId(notebook.last_object)] = Object { ..object, entries }
      places[id] = ObjectId(notebook.last_object)
    }
  }

  places
}

fn ticked_entries(
  id: ObjectId,
  object: Object,
  places: Places,
  unticked: Set<Item>,
) -> List<Entry> {
  object.entries
    .filter(it => not unticked.has(:fact(id, it.fact.property)))
    .filter_map(it => Entry { fact: try placed_fact(it.fact, places), note: it.note })
}

// A yes against our no goes in beside it, where it shows as a contradiction.
fn joined(ours: [Entry], theirs: [Entry]) -> List<Entry> {
  ours.map(own => match theirs.first_where(it => it.fact == own.fact) {
    some(entry) => Entry { fact: own.fact, note: filled(own.note, entry.note) }
    none => copy own
  }) + theirs.filter(it => ours.all(own => own.fact != it.fact))
}

fn add_theorems(edit notebook: Notebook, theirs: Notebook, places: Places, unticked: Set<Item>) {
  for id, stated in theirs.theorems {
    if unticked.has(:theorem(id)) { continue }
    theorem = placed_theorem(stated, places) else continue
    if find_theorem(notebook.theorems, theorem) is some(own) {
      edit ours = notebook.theorems[own]
      ours.note = filled(ours.note, theorem.note)
    } else {
      notebook.last_theorem = next_number(notebook.last_theorem)
      notebook.theorems[TheoremId(notebook.last_theorem)] = theorem
    }
  }
}

fn add_questions(edit notebook: Notebook, theirs: Notebook, places: Places, unticked: Set<Item>) {
  for asked in theirs.pinned {
    if unticked.has(:question(asked)) { continue }
    question = placed_question(asked, places) else continue
    if not notebook.is_pinned(question) { notebook.pinned.push(question) }
  }
}

pub fn fills(ours: Str, theirs: Str) -> Bool { looks_blank(ours) and not looks_blank(theirs) }

fn filled(ours: Str, theirs: Str) -> Text {
  if fills(ours, theirs) { theirs } else { ours }
}

pub fn find_theorem(theorems: Theorems, wanted: Theorem) -> TheoremId? {
  for id, theorem in theorems {
    if are_same_theorem(theorem, wanted) { return id }
  }

  none
}

// These three put something of the file's in our numbers. If one of its properties has no place,
// it's left out whole, since with just a premise dropped a theorem would say more than it did.
pub fn placed_fact(fact: Fact, places: Places) -> Fact? {
  Fact { property: try places.get(fact.property), holds: fact.holds }
}

pub fn placed_theorem(theorem: Theorem, places: Places) -> Theorem? {
  Theorem {
    premises: try placed(theorem.premises, places),
    conclusion: try places.get(theorem.conclusion),
    note: theorem.note,
  }
}

pub fn placed_question(question: Question, places: Places) -> Question? {
  Question { has: try placed(question.has, places), lacks: try placed(question.lacks, places) }
}

fn placed(ids: [PropertyId], places: Places) -> List<PropertyId>? {
  if ids.all(id => places.has(id)) { ids.map(id => places[id]) } else { none }
}
