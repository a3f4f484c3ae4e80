// All that the members have entered, and the ways that they can change it. Nothing that's deduced
// is kept here, so no deduction can outlive its reasons.
import json { Json }
import unicode
import ./logic { Fact, PropertyId, Theorem, TheoremId, Theorems }

pub type ObjectId = distinct Int

pub data Property { name: Text, description: Text = "" }

// The note says how the members know, such as by a short argument or a page in a book.
pub data Entry { fact: Fact, note: Text = "" }

pub data Object { name: Text, description: Text = "", entries: List<Entry> = [] }

// Asks for an object that has all of these properties, and lacks all of those.
pub data Question { has: List<PropertyId> = [], lacks: List<PropertyId> = [] }

// A deleted thing's number isn't given out again, so an old link can't come to mean something else.
pub data Notebook {
  title: Text,
  properties: Map<PropertyId, Property>,
  theorems: Theorems,
  objects: Map<ObjectId, Object>,
  pinned: List<Question> = [],
  last_property: Int = 0,
  last_theorem: Int = 0,
  last_object: Int = 0,
}

pub Notebook is Json

pub fn Notebook.new(title: Str) -> Notebook {
  Notebook { title, properties: Map(), theorems: Map(), objects: Map() }
}

// Saving with no id adds something new.
pub type Edit =
  | retitle(Text)
  | save_object(id: ObjectId?, name: Text, description: Text)
  | delete_object(ObjectId)
  | save_property(id: PropertyId?, name: Text, description: Text)
  | delete_property(PropertyId)
  | save_theorem(id: TheoremId?, theorem: Theorem)
  | delete_theorem(TheoremId)
  | enter(object: ObjectId, entry: Entry)
  | retract(object: ObjectId, property: PropertyId)
  | pin(Question)
  | unpin(Question)

// An edit can be `gone` if another tab has deleted what it's about.
pub type Problem = blank_name | name_taken(Text) | repeated_theorem(TheoremId) | gone | damaged

pub fn Object.facts(self) -> List<Fact> {
  claim every fact: Fact {
    result.has(fact) == any entry in @entries { entry.fact == fact }
  }

  @entries.map(entry => entry.fact)
}

pub fn Object.entry(self, property: PropertyId) -> Entry? {
  @entries.first_where(entry => entry.fact.property == property)
}

fn Object.retract(edit self, property: PropertyId) {
  claim @entries == (old @entries).filter(entry => entry.fact.property != property)

  @entries.retain(entry => entry.fact.property != property)
}

pub fn Question.facts(self) -> List<Fact> {
  claim every fact: Fact {
    result.has(fact) == if fact.holds { @has.has(fact.property) } else { @lacks.has(fact.property) }
  }

  @has.map(logic.has) + @lacks.map(logic.lacks)
}

pub fn Question.is_same_as(self, other: Question) -> Bool {
  Set.of(@facts()) == Set.of(other.facts())
}

pub fn Question.mentions(self, property: PropertyId) -> Bool {
  @has.has(property) or @lacks.has(property)
}

// Returns the notebook as it would be after an edit. That may have flaws or contradictions, which
// a Catalog refuses.
pub fn Notebook.edited(self, change: Edit) -> Notebook fails Problem {
  // What's entered is kept, and what's deleted is gone, so it can't go on supporting anything.
  claim if succeeds and change is :enter(id, entry) {
    has_just_changed(result, self, id, entry.fact.property, [entry])
  }

  claim if succeeds and change is :retract(id, property) {
    has_just_changed(result, self, id, property, [])
  }

  claim if change is :delete_theorem(id) {
    succeeds and identical(result.objects, @objects) and every other: TheoremId {
      result.theorems.get(other) == if other == id { none } else { @theorems.get(other) }
    }
  }

  var draft = copy self
  match change {
    :retitle(title) => draft.title = unicode.trim(title)
    :save_object(id, name, description) =>
      draft.save_object(id, unicode.trim(name), unicode.trim(description))
    :delete_object(id) => draft.objects.retain((other, _) => other != id)
    :save_property(id, name, description) => draft.save_property(id, Property {
      name: unicode.trim(name),
      description: unicode.trim(description),
    })
    :delete_property(id) => draft.delete_property(id)
    :save_theorem(id, theorem) => draft.save_theorem(id, theorem)
    :delete_theorem(id) => draft.theorems.retain((other, _) => other != id)
    :enter(id, entry) => {
      edit object = draft.objects.get(id) else fail Problem.gone
      object.retract(entry.fact.property)
      object.entries.push(entry)
    }
    :retract(id, property) => (draft.objects.get(id) else fail Problem.gone).retract(property)
    :pin(question) => if not @is_pinned(question) { draft.pinned.push(question) }
    :unpin(question) => draft.pinned.retain(other => not other.is_same_as(question))
  }

  draft
}

// One object has `entries` in place of what it had for `property`, and no other reason has changed.
spec fn has_just_changed(
  after: Notebook,
  before: Notebook,
  id: ObjectId,
  property: PropertyId,
  entries: [Entry],
) -> Bool {
  identical(after.theorems, before.theorems)
    and (every other: ObjectId {
      other == id or after.objects.get(other) == before.objects.get(other)
    })
    and before.objects.get(id) is some(was)
    and after.objects.get(id) is some(now)
    and now.entries == was.entries.filter(entry => entry.fact.property != property) + entries
}

pub fn Notebook.is_pinned(self, question: Question) -> Bool {
  @pinned.any(other => other.is_same_as(question))
}

fn Notebook.save_object(edit self, id: ObjectId?, name: Str, description: Str) {
  if id is some(known) {
    edit object = @objects.get(known) else fail Problem.gone
    (object.name, object.description) = (name, description)
  } else {
    @last_object += 1
    @objects[ObjectId(@last_object)] = Object { name, description }
  }
}

fn Notebook.save_property(edit self, id: PropertyId?, property: Property) {
  if id is some(known) and not @properties.has(known) { fail Problem.gone }
  if id is none { @last_property += 1 }
  @properties[id else PropertyId(@last_property)] = property
}

fn Notebook.save_theorem(edit self, id: TheoremId?, theorem: Theorem) {
  if id is some(known) and not @theorems.has(known) { fail Problem.gone }
  for other_id, other in @theorems {
    is_same =
      other.conclusion == theorem.conclusion and Set.of(other.premises) == Set.of(theorem.premises)
    if is_same and id != other_id { fail Problem.repeated_theorem(other_id) }
  }

  if id is none { @last_theorem += 1 }
  @theorems[id else TheoremId(@last_theorem)] = theorem
}

// A theorem that mentions the property goes whole. With just a premise dropped, it would say more
// than anyone had entered.
fn Notebook.delete_property(edit self, property: PropertyId) {
  claim every id, theorem in @theorems {
    (old @theorems).get(id) == theorem and not theorem.mentions(property)
  }

  claim every id, theorem in old @theorems { theorem.mentions(property) or @theorems.has(id) }

  @properties.retain((id, _) => id != property)
  @theorems.retain((_, theorem) => not theorem.mentions(property))
  @pinned.retain(question => not question.mentions(property))
  for _, edit object in @objects { object.retract(property) }
}
