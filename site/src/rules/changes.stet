// What an edit did or would do to the deductions, so that the page can say so.
import ./catalog { Catalog }
import ./deduction { deduce, find_clash }
import ./logic { Fact, TheoremId }
import ./notebook { ObjectId, Problem }
import ./search { standing }
import ./status { status_of }

pub data Changes { gained: Int = 0, lost: Int = 0, settled: Int = 0 }

// Only deduced facts are counted, and only for the objects and properties that are still there.
pub fn changes_between(before: Catalog, after: Catalog) -> Changes {
  var changes = Changes {}
  for id, _ in after.notebook.objects {
    for property, _ in after.notebook.properties {
      if before.answer(id, property) == after.answer(id, property) { continue }
      if status_of(before, id, property) is :deduced_yes | :deduced_no { changes.lost += 1 }
      if status_of(after, id, property) is :deduced_yes | :deduced_no { changes.gained += 1 }
    }
  }

  changes.settled = after.notebook.pinned.count(question => {
    before.notebook.is_pinned(question)
      and standing(before, question) is :open
      and standing(after, question) is not :open
  })

  changes
}

// The facts that would be unknown without a theorem.
pub fn resting_on(catalog: Catalog, theorem: TheoremId) -> List<(ObjectId, Fact)> {
  var without = copy catalog
  without.apply(:delete_theorem(theorem)) catch _ { panic("deleting a theorem is never refused") }
  var facts = List<(ObjectId, Fact)>()
  for id, _ in catalog.notebook.objects {
    for property, _ in catalog.notebook.properties {
      holds = catalog.answer(id, property) else continue
      if without.answer(id, property) is none { facts.push((id, Fact { property, holds })) }
    }
  }

  facts
}

// The other unknowns of an object that a fact would settle. It's none if the fact can't be so.
pub fn would_follow(catalog: Catalog, id: ObjectId, fact: Fact) -> List<Fact>? {
  facts = (try catalog.notebook.objects.get(id)).facts() + [fact]
  if find_clash(catalog.theory, facts) is not none { return none }
  unknowns = catalog.notebook.properties.keys()
    .filter(it => it != fact.property and catalog.answer(id, it) is none)
  deduce(catalog.theory, facts, unknowns).map((property, holds) => Fact { property, holds })
}

// Follows `done`, such as "Theorem added.", with a sentence for each kind of change.
pub fn Changes.report(self, done: Str) -> Text {
  var text: Text = done
  if @gained > 0 {
    text.add(" {@gained.with_noun("new fact follows", "new facts follow")}.")
  }

  if @lost > 0 {
    text.add(" {@lost.with_noun("deduced fact is", "deduced facts are")} withdrawn.")
  }

  if @settled > 0 {
    text.add(" That settles {@settled.with_noun("pinned question", "pinned questions")}!")
  }

  text
}

pub fn problem_text(problem: Problem) -> Text {
  match problem {
    :blank_name => "Give it a name."
    :name_taken(name) => "The name “{name}” is taken."
    :repeated_theorem(id) => "That's already theorem {Int(id)}."
    :empty_question => "A pinned question has no properties."
    :out_of_numbers => "The catalog's numbering has run out."
    :gone => "It refers to something that's missing, or has been deleted."
    :damaged => "It has something twice, or its numbering is damaged."
  }
}
