// What an edit did or would do to the deductions, so that the page can say so.
import ./catalog { Catalog }
import ./deduction { Answers, deduce, find_clash }
import ./effects { ask_the_same, is_effect }
import ./logic { Fact, PropertyId, TheoremId, World, is_forced, is_possible, is_true_in, obeys }
import ./notebook { Notebook, ObjectId, Question }
import ./search { is_open, standing }
import ./status { is_deduced, status_of }

pub data Changes { gained: Int = 0, lost: Int = 0, settled: Int = 0 }

// Only deduced facts are counted, and only for the objects and properties that are still there.
pub fn changes_between(before: Catalog, after: Catalog) -> Changes {
  claim result.gained == only_deduced_in(after, before, after.notebook)
  claim result.lost == only_deduced_in(before, after, after.notebook)
  claim result.settled
    == after.notebook.pinned.count(question => is_settled(before, after, question))

  Changes {
    gained: count_only_in(after, before, after.notebook),
    lost: count_only_in(before, after, after.notebook),
    settled: after.notebook.pinned.count(question => settles(before, after, question)),
  }
}

fn count_only_in(one: Catalog, other: Catalog, within: Notebook) -> Int {
  claim result == only_deduced_in(one, other, within)

  properties = within.properties.keys()
  var count = 0
  for id in within.objects.keys() {
    for property in properties {
      if one.answer(id, property) == other.answer(id, property) { continue }
      if status_of(one, id, property) is :deduced_yes | :deduced_no { count += 1 }
    }
  }

  count
}

fn settles(before: Catalog, after: Catalog, question: Question) -> Bool {
  claim if after.notebook.pinned.has(question) { result == is_settled(before, after, question) }

  before.notebook.is_pinned(question)
    and standing(before, question) is :open
    and standing(after, question) is not :open
}

// How many answers one catalog deduces that the other doesn't give.
spec fn only_deduced_in(one: Catalog, other: Catalog, within: Notebook) -> Int {
  within.objects.keys().sum(id => within.properties.keys().count(property => {
    is_deduced(one, id, property) and one.answer(id, property) != other.answer(id, property)
  }))
}

spec fn is_settled(before: Catalog, after: Catalog, question: Question) -> Bool {
  (any pinned in before.notebook.pinned { ask_the_same(pinned, question) })
    and is_open(before, question)
    and not is_open(after, question)
}

// The facts that would be unknown without a theorem.
pub fn resting_on(catalog: Catalog, theorem: TheoremId) -> List<(ObjectId, Fact)> {
  claim every id: ObjectId {
    every fact: Fact {
      result.has((id, fact)) == rests_on(catalog.notebook, theorem, id, fact)
    }
  }

  var without = copy catalog
  without.apply(:delete_theorem(theorem)) catch _ { panic("deleting a theorem is never refused") }
  prove every id: ObjectId {
    every fact: Fact {
      is_lost(catalog, without, id, fact) == rests_on(catalog.notebook, theorem, id, fact)
    }
  } by {
    losses_rested_on_it(catalog, without, theorem, id, fact)
  }

  losses(catalog, without)
}

fn losses(before: Catalog, after: Catalog) -> List<(ObjectId, Fact)> {
  claim every id: ObjectId {
    every fact: Fact { result.has((id, fact)) == is_lost(before, after, id, fact) }
  }

  var facts = List<(ObjectId, Fact)>()
  for id, _ in before.notebook.objects {
    invariant every other: ObjectId {
      every fact: Fact {
        facts.has((other, fact)) == (not _rest.has(other) and is_lost(before, after, other, fact))
      }
    }

    facts += losses_of(before, after, id).map(fact => (id, fact))
  }

  facts
}

fn losses_of(before: Catalog, after: Catalog, id: ObjectId) -> List<Fact> {
  claim every fact: Fact { result.has(fact) == is_lost(before, after, id, fact) }

  var facts = List<Fact>()
  for property, _ in before.notebook.properties {
    invariant every fact: Fact {
      facts.has(fact) == (not _rest.has(fact.property) and is_lost(before, after, id, fact))
    }

    holds = before.answer(id, property) else continue
    if after.answer(id, property) is none { facts.push(Fact { property, holds }) }
  }

  facts
}

// The fact is forced, and yet the object's entries and the other theorems allow its opposite.
spec fn rests_on(notebook: Notebook, theorem: TheoremId, id: ObjectId, fact: Fact) -> Bool {
  notebook.objects.get(id) is some(object)
    and notebook.properties.has(fact.property)
    and is_forced(notebook.theorems, object.facts(), fact)
    and any world: World {
      fits_without(world, notebook, theorem, object.facts()) and not is_true_in(world, fact)
    }
}

spec fn fits_without(world: World, notebook: Notebook, dropped: TheoremId, facts: [Fact]) -> Bool {
  (every id, theorem in notebook.theorems { id == dropped or obeys(world, theorem) })
    and (every fact in facts { is_true_in(world, fact) })
}

spec fn is_lost(before: Catalog, after: Catalog, id: ObjectId, fact: Fact) -> Bool {
  before.answer(id, fact.property) == fact.holds and after.answer(id, fact.property) is none
}

proof fn losses_rested_on_it(
  before: Catalog,
  after: Catalog,
  theorem: TheoremId,
  id: ObjectId,
  fact: Fact,
) {
  require is_effect(after.notebook, before.notebook, :delete_theorem(theorem))
  claim is_lost(before, after, id, fact) == rests_on(before.notebook, theorem, id, fact)

  if before.notebook.objects.get(id) is some(object) {
    prove every world: World {
      logic.fits(world, after.notebook.theorems, object.facts())
        == fits_without(world, before.notebook, theorem, object.facts())
    }

    prove every world: World {
      if logic.fits(world, before.notebook.theorems, object.facts()) {
        logic.fits(world, after.notebook.theorems, object.facts())
      }
    }
  }
}

// The other unknowns of an object that a fact would settle. It's none if the fact can't be so.
pub fn would_follow(catalog: Catalog, id: ObjectId, fact: Fact) -> List<Fact>? {
  claim (result is not none)
    == (catalog.notebook.objects.get(id) is some(object)
      and is_possible(catalog.notebook.theorems, object.facts() + [fact]))
  claim if result is some(following) and catalog.notebook.objects.get(id) is some(object) {
    every other: Fact {
      following.has(other)
        == (catalog.notebook.properties.has(other.property)
          and other.property != fact.property
          and catalog.answer(id, other.property) is none
          and is_forced(catalog.notebook.theorems, object.facts() + [fact], other))
    }
  }

  facts = (try catalog.notebook.objects.get(id)).facts() + [fact]
  if find_clash(catalog.theory, facts) is not none { return none }
  unknowns = catalog.notebook.properties.keys()
    .filter(it => it != fact.property and catalog.answer(id, it) is none)
  facts_in(deduce(catalog.theory, facts, unknowns))
}

fn facts_in(answers: Answers) -> List<Fact> {
  claim every fact: Fact {
    result.has(fact) == (answers.get(fact.property) == fact.holds)
  }

  answers.map((property, holds) => Fact { property, holds })
}

// Follows `done`, such as "Theorem saved.", with a sentence for each kind of change.
pub fn Changes.report(self, done: Str) -> Text {
  var text: Text = done
  if @gained > 0 {
    text.add(" {@gained.with_noun("new fact follows", "new facts follow")}.")
  }

  if @lost > 0 {
    text.add(" {@lost.with_noun("deduced fact is", "deduced facts are")} withdrawn.")
  }

  if @settled > 0 {
    text.add(" That settles {@settled.with_noun("pinned question", "pinned questions")}!")
  }

  text
}
