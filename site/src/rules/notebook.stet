// All that the members have entered, and the ways that they can change it. Nothing that's deduced
// is kept here, so no deduction can outlive its reasons.
import json { Json }
import unicode
import ./effects {
  are_same_set, ask_the_same, deletes_property, is_effect, is_out_of_numbers, is_stale,
  repeats_theorem, say_the_same,
}
import ./logic { Fact, PropertyId, Theorem, TheoremId, Theorems }

pub type ObjectId = distinct Int

pub data Property { name: Text, description: Text = "" }

// The note says how the members know, such as by a short argument or a page in a book.
pub data Entry { fact: Fact, note: Text = "" }

pub data Object { name: Text, description: Text = "", entries: List<Entry> = [] }

// One place in the table of objects and properties.
pub data Cell { object: ObjectId, property: PropertyId }

// Asks for an object that has all of these properties, and lacks all of those.
pub data Question { has: List<PropertyId> = [], lacks: List<PropertyId> = [] }

// No edit gives out a deleted thing's number again, so its old links lead nowhere. Undo and opening
// a file replace the whole notebook, and so can give a number another meaning.
pub data Notebook {
  title: Text,
  properties: Map<PropertyId, Property>,
  theorems: Theorems,
  objects: Map<ObjectId, Object>,
  pinned: List<Question> = [],
  last_property: Int = 0,
  last_theorem: Int = 0,
  last_object: Int = 0,
}

pub Notebook is Json

pub fn Notebook.new(title: Str) -> Notebook {
  Notebook { title, properties: Map(), theorems: Map(), objects: Map() }
}

// Saving with no id adds something new.
pub type Edit =
  | retitle(Text)
  | save_object(id: ObjectId?, name: Text, description: Text)
  | delete_object(ObjectId)
  | save_property(id: PropertyId?, name: Text, description: Text)
  | delete_property(PropertyId)
  | save_theorem(id: TheoremId?, theorem: Theorem)
  | delete_theorem(TheoremId)
  | enter(object: ObjectId, entry: Entry)
  | retract(object: ObjectId, property: PropertyId)
  | pin(Question)
  | unpin(Question)

// An edit can be `gone` if another tab has deleted what it's about.
pub type Problem =
  | blank_name
  | blank_title
  | blank_object(ObjectId)
  | blank_property(PropertyId)
  | name_taken(Text)
  | repeated_theorem(TheoremId)
  | twin_theorems(first: TheoremId, second: TheoremId)
  | repeated_question(Question)
  | repeats_a_property(Question)
  | empty_question
  | out_of_numbers
  | gone
  | damaged

pub fn Object.facts(self) -> List<Fact> {
  claim every fact: Fact {
    result.has(fact) == any entry in @entries { entry.fact == fact }
  }

  @entries.map(entry => entry.fact)
}

pub fn Object.entry(self, property: PropertyId) -> Entry? {
  @entries.first_where(entry => entry.fact.property == property)
}

fn Object.retract(edit self, property: PropertyId) {
  claim @entries == (old @entries).filter(entry => entry.fact.property != property)

  @entries.retain(entry => entry.fact.property != property)
}

pub fn Question.facts(self) -> List<Fact> {
  claim every fact: Fact {
    result.has(fact) == if fact.holds { @has.has(fact.property) } else { @lacks.has(fact.property) }
  }

  @has.map(logic.has) + @lacks.map(logic.lacks)
}

pub fn Question.is_same_as(self, other: Question) -> Bool {
  claim result == ask_the_same(self, other)

  have_same_members(@has, other.has) and have_same_members(@lacks, other.lacks)
}

pub fn are_same_theorem(a: Theorem, b: Theorem) -> Bool {
  claim result == say_the_same(a, b)

  a.conclusion == b.conclusion and have_same_members(a.premises, b.premises)
}

fn have_same_members(a: [PropertyId], b: [PropertyId]) -> Bool {
  claim result == are_same_set(a, b)

  a.all(id => b.has(id)) and b.all(id => a.has(id))
}

pub fn Question.mentions(self, property: PropertyId) -> Bool {
  @has.has(property) or @lacks.has(property)
}

// Returns the notebook as it would be after an edit. That may have flaws or contradictions, which
// a Catalog refuses.
pub fn Notebook.edited(self, change: Edit) -> Notebook fails Problem {
  claim never panics
  claim if succeeds { is_effect(result, self, change) }
  claim fails
    == (is_stale(self, change)
      or is_out_of_numbers(self, change)
      or any id, _ in @theorems { repeats_theorem(self, change, id) })
  claim (fails :gone) == is_stale(self, change)
  claim if fails :repeated_theorem(id) { repeats_theorem(self, change, id) }

  var draft = copy self
  match change {
    :retitle(title) => draft.title = unicode.trim(title)
    :save_object(id, name, description) =>
      draft.save_object(id, unicode.trim(name), unicode.trim(description))
    :delete_object(id) => draft.objects.retain((other, _) => other != id)
    :save_property(id, name, description) => draft.save_property(id, Property {
      name: unicode.trim(name),
      description: unicode.trim(description),
    })
    :delete_property(id) => draft.delete_property(id)
    :save_theorem(id, theorem) => draft.save_theorem(id, theorem)
    :delete_theorem(id) => draft.theorems.retain((other, _) => other != id)
    :enter(id, entry) => {
      edit object = draft.objects.get(id) else fail Problem.gone
      object.retract(entry.fact.property)
      object.entries.push(entry)
    }
    :retract(id, property) => (draft.objects.get(id) else fail Problem.gone).retract(property)
    :pin(question) => if not @is_pinned(question) { draft.pinned.push(question) }
    :unpin(question) => draft.pinned.retain(other => not other.is_same_as(question))
  }

  draft
}

pub fn Notebook.is_pinned(self, question: Question) -> Bool {
  @pinned.any(other => other.is_same_as(question))
}

pub fn next_number(last: Int) -> Int { last.checked_add(1) else fail Problem.out_of_numbers }

fn Notebook.save_object(edit self, id: ObjectId?, name: Str, description: Str) {
  if id is some(known) {
    edit object = @objects.get(known) else fail Problem.gone
    (object.name, object.description) = (name, description)
  } else {
    @last_object = next_number(@last_object)
    @objects[ObjectId(@last_object)] = Object { name, description }
  }
}

fn Notebook.save_property(edit self, id: PropertyId?, property: Property) {
  if id is some(known) and not @properties.has(known) { fail Problem.gone }
  if id is none { @last_property = next_number(@last_property) }
  @properties[id else PropertyId(@last_property)] = property
}

fn Notebook.save_theorem(edit self, id: TheoremId?, theorem: Theorem) {
  if id is some(known) and not @theorems.has(known) { fail Problem.gone }
  for other_id, other in @theorems {
    if are_same_theorem(other, theorem) and id != other_id {
      fail Problem.repeated_theorem(other_id)
    }
  }

  if id is none { @last_theorem = next_number(@last_theorem) }
  @theorems[id else TheoremId(@last_theorem)] = theorem
}

// A theorem that mentions the property goes whole. With just a premise dropped, it would say more
// than anyone had entered.
fn Notebook.delete_property(edit self, property: PropertyId) {
  claim deletes_property(self, old self, property)

  @properties.retain((id, _) => id != property)
  @theorems.retain((_, theorem) => not theorem.mentions(property))
  @pinned.retain(question => not question.mentions(property))
  for _, edit object in @objects { object.retract(property) }
}
