// Merges generated catalogs, and compares that with a model which knows only names. A catalog is
// there a set of statements, each with its note.
import random
import ./catalog { Catalog }
import ./combining { Item }
import ./logic { Fact, PropertyId, Theorem, TheoremId }
import ./matching { find_matches }
import ./merge { Choices, Obstacle, merged }
import ./notebook { Edit, Entry, Notebook, ObjectId, Question }
import ./preview { Preview }

const letters: List<Text> = ["a", "b", "c", "d", "e", "f"]
const notes = ["", "", "one", "two"]

fn any_of<T: Copy>(edit rng: random.Rng, items: [T]) -> T { items[rng.below(items.size)] }

// With so few names, two catalogs share a lot, under different numbers.
fn invent(edit rng: random.Rng) -> Catalog {
  var catalog = Catalog.of(Notebook("Title {rng.below(9)}")) catch _ { panic("it's empty") }
  for turn in 0..rng.below(40) {
    (name, note) = (any_of(edit rng, letters), any_of(edit rng, notes))
    (first, second, third) =
      (PropertyId(1 + rng.below(4)), PropertyId(1 + rng.below(4)), PropertyId(1 + rng.below(5)))
    several = Set.of([first, second]).keys()
    change: Edit = match if turn < 8 { turn % 2 } else { rng.below(12) } {
      0 => :save_property(none, name, note)
      1 => :save_object(none, name, note)
      2 => if turn % 2 == 0 { :delete_property(third) } else { :delete_object(ObjectId(1)) }
      3 | 4 => :pin(Question { has: several, lacks: [third] })
      5..=7 if not several.has(third) =>
        :save_theorem(none, Theorem { premises: several, conclusion: third, note })
      else => :enter(ObjectId(1 + rng.below(3)), Entry {
        fact: Fact { property: first, holds: rng.below(3) > 0 },
        note,
      })
    }

    catalog.apply(change) catch _ { continue }
  }

  catalog
}

type Kind = property | object | theorem | fact | question

// A theorem's conclusion is in `no`, so that it reads as the example which can't exist.
data Statement { kind: Kind, object: Text? = none, yes: List<Text> = [], no: List<Text> = [] }
data Said { item: Item, statement: Statement, note: Text = "" }

fn named(notebook: Notebook, ids: [PropertyId]) -> List<Text> {
  ids.map(id => copy notebook.properties[id].name).sorted()
}

fn said_in(notebook: Notebook) -> List<Said> {
  var all = List<Said>()
  for id, it in notebook.properties {
    statement = Statement { kind: :property, yes: [copy it.name] }
    all.push(Said { item: :property(id), statement, note: it.description })
  }

  for id, it in notebook.objects {
    statement = Statement { kind: :object, object: it.name }
    all.push(Said { item: :object(id), statement, note: it.description })
    for entry in it.entries {
      var fact = Statement { kind: :fact, object: it.name }
      edit side = if entry.fact.holds { fact.yes } else { fact.no }
      side = named(notebook, [entry.fact.property])
      all.push(Said { item: :fact(id, entry.fact.property), statement: fact, note: entry.note })
    }
  }

  for id, it in notebook.theorems {
    (yes, no) = (named(notebook, it.premises), named(notebook, [it.conclusion]))
    all.push(Said {
      item: :theorem(id),
      statement: Statement { kind: :theorem, yes, no },
      note: it.note,
    })
  }

  for it in notebook.pinned {
    (yes, no) = (named(notebook, it.has), named(notebook, it.lacks))
    all.push(Said { item: :question(it), statement: Statement { kind: :question, yes, no } })
  }

  all
}

type Model = Map<Statement, Text>

fn model_of(notebook: Notebook) -> Model {
  Map.of(said_in(notebook), it => (copy it.statement, copy it.note))
}

fn can_be_said(model: Model, it: Statement) -> Bool {
  it.kind is :property | :object
    or ((it.yes + it.no).all(name => model.has(Statement { kind: :property, yes: [copy name] }))
      and (it.object is none or model.has(Statement { kind: :object, object: it.object })))
}

// Tries every set of properties that the object could have.
fn is_contradicted(model: Model, object: Str) -> Bool {
  for bits in 0..64 {
    world = letters.filter(name => ((bits >> (name[0] - 'a')) & 1) == 1)
    fits = model.all((it, _) => {
      is_example = it.yes.all(name => world.has(name)) and it.no.all(name => not world.has(name))
      if it.kind is :theorem {
        not is_example
      } else {
        it.kind is not :fact or it.object != object or is_example
      }
    })

    if fits { return false }
  }

  true
}

// Asks for matches at random. The model makes an allowed one by giving the file's thing our name.
fn match_some(edit rng: random.Rng, edit choices: Choices, ours: Notebook, edit file: Notebook) {
  for id in file.properties.keys() {
    number = 1 + rng.below(6)
    own = ours.properties.get(PropertyId(number)) else continue
    choices.set_match(:property(id), number)
    if ours.properties.all((_, it) => it.name != file.properties[id].name)
        and file.properties.all((_, it) => it.name != own.name) {
      file.properties[id].name = own.name
    }
  }

  for id in file.objects.keys() {
    number = 1 + rng.below(6)
    own = ours.objects.get(ObjectId(number)) else continue
    choices.set_match(:object(id), number)
    if ours.objects.all((_, it) => it.name != file.objects[id].name)
        and file.objects.all((_, it) => it.name != own.name) {
      file.objects[id].name = own.name
    }
  }
}

fn expect_numbers(both: Notebook, ours: Notebook, model: Model) {
  expect both.properties.keys()
    == ours.properties.keys() + List.filled_by(
      both.last_property - ours.last_property,
      at => PropertyId(ours.last_property + 1 + at),
    )
  expect both.objects.keys()
    == ours.objects.keys() + List.filled_by(
      both.last_object - ours.last_object,
      at => ObjectId(ours.last_object + 1 + at),
    )
  expect both.theorems.keys()
    == ours.theorems.keys() + List.filled_by(
      both.last_theorem - ours.last_theorem,
      at => TheoremId(ours.last_theorem + 1 + at),
    )
  for kind in [Kind.property, :object, :theorem, :question] {
    expect model_of(both).keys().filter(it => it.kind == kind)
      == model.keys().filter(it => it.kind == kind)
  }
}

fn expect_agreement(edit rng: random.Rng) {
  (ours, theirs) = (invent(edit rng), invent(edit rng).notebook)
  var choices = Choices {}, renamed = copy theirs
  match_some(edit rng, edit choices, ours.notebook, edit renamed)

  var model = model_of(ours.notebook), added = Set<Item>(), differing = Set<Item>()
  for said in said_in(renamed) {
    own = model.get(said.statement).map(it => copy it)
    if own is some(note) and note != "" {
      if said.note != "" and said.note != note { differing.add(said.item) }
    } else if own != said.note {
      if rng.below(6) == 0 {
        choices.unticked.add(said.item)
      } else if can_be_said(model, said.statement) {
        model[said.statement] = said.note
        added.add(said.item)
      }
    }
  }

  lines =
    Preview(ours.notebook, theirs, find_matches(ours.notebook, theirs, choices.by_hand)).lines()
  expect Set.of(lines.filter(it => it.is_ticked(choices.unticked)).map(it => copy it.item)) == added
  expect Set.of(lines.filter(it => it.news is :differs(_, _)).map(it => copy it.item)) == differing

  contradicted = letters.filter(name => is_contradicted(model, name))
  both = merged(ours, theirs, choices) catch :conflict(found) {
    expect found.objects.map(id => copy found.first.notebook.objects[id].name).sorted()
      == contradicted
    causes = found.causes(ours.notebook, theirs)
    expect not causes.is_empty() and causes.all(it => added.has(it))
    return
  }

  expect contradicted.is_empty() and model_of(both.notebook) == model
  expect_numbers(both.notebook, ours.notebook, model)
}

test "the preview and the merge agree with a model that knows only names" (seed: u32) {
  var rng = random.new(seed)
  for _ in 0..10 { expect_agreement(edit rng) }
}
