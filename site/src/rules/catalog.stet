// A notebook that's free of contradictions, with all that follows from it. The page shows and saves
// only values of this type, so no handler can get round its claims.
import json { Json }
import ./acceptance { only_bad_edits_spoil, only_new_reasons_contradict }
import ./chains { Clash, Step, is_clash }
import ./deduction { Answers, Proof, deduce, find_clash, find_proof, is_answer, is_proof }
import ./effects { is_effect }
import ./flaws { find_clutter, find_flaw, find_unclear_name }
import ./logic { Fact, PropertyId, is_possible }
import ./notebook { Edit, Notebook, Object, ObjectId, Problem, are_same_theorem }
import ./theory { Theory }
import ./well_formed { has_clear_new_names, is_tidy, is_well_formed, is_well_formed_edit }

// The chains cite `notebook`, which is the one that was refused, and so has the edit in it.
pub data Contradiction { notebook: Notebook, object: ObjectId, clash: Clash }

// The steps that rest on an entry or a theorem that `before` doesn't have. A new note doesn't make
// a theorem new.
pub fn Contradiction.new_steps(self, before: Notebook) -> List<Step> {
  facts = before.objects.get(@object)?.facts() else []
  (@clash.has + @clash.lacks).filter(step => match step.theorem {
    none => not facts.has(step.fact)
    some(id) =>
      not (before.theorems.get(id) is some(was) and are_same_theorem(was, @notebook.theorems[id]))
  })
}

pub type Refusal = problem(Problem) | contradiction(Contradiction)

pub type Catalog {
  pub readonly notebook: Notebook,
  pub readonly theory: Theory,
  answers: Map<ObjectId, Answers>,
}
  claim identical(@theory.theorems, @notebook.theorems)
  claim is_well_formed(@notebook) and is_consistent(@notebook)

  // What's shown is just what today's entries force. So an unknown is never taken for a no, and a
  // deduced fact goes when its last support does, and no sooner.
  claim every id, object in @notebook.objects {
    @answers.get(id) is some(answers) and are_right(answers, @notebook, object)
  }

  // Nothing is said of an object or a property that isn't there.
  claim every id, answers in @answers {
    @notebook.objects.has(id)
      and every property, _ in answers { @notebook.properties.has(property) }
  }

pub spec fn is_consistent(notebook: Notebook) -> Bool {
  every _, object in notebook.objects { is_possible(notebook.theorems, object.facts()) }
}

spec fn are_right(answers: Answers, notebook: Notebook, object: Object) -> Bool {
  every property, _ in notebook.properties {
    is_answer(answers.get(property), notebook.theorems, object.facts(), property)
  }
}

pub spec fn is_shown_in_full(found: Contradiction) -> Bool {
  found.notebook.objects.get(found.object) is some(object)
    and is_clash(found.clash, found.notebook.theorems, object.facts())
}

pub fn Catalog.of(notebook: Notebook) -> Catalog fails Refusal {
  claim succeeds == (is_well_formed(notebook) and is_consistent(notebook))
  claim if succeeds { identical(result.notebook, notebook) }
  claim if fails :contradiction(found) {
    identical(found.notebook, notebook) and is_shown_in_full(found)
  }

  claim if fails :problem(problem) { find_flaw(notebook) == problem }

  if find_flaw(notebook) is some(problem) { fail Refusal.problem(problem) }
  theory = Theory(notebook.theorems)
  properties = notebook.properties.keys()
  var answers = Map<ObjectId, Answers>()
  for id, object in notebook.objects {
    facts = object.facts()
    if find_clash(theory, facts) is some(clash) {
      fail Refusal.contradiction(Contradiction { notebook, object: id, clash })
    }

    answers[id] = deduce(theory, facts, properties)
  }

  Catalog { notebook, theory, answers }
}

// Takes a notebook that comes from a file.
pub fn Catalog.open(notebook: Notebook) -> Catalog fails Refusal {
  claim succeeds == (is_well_formed(notebook) and is_tidy(notebook) and is_consistent(notebook))
  claim if succeeds { identical(result.notebook, notebook) }
  claim if fails :contradiction(found) {
    identical(found.notebook, notebook) and is_shown_in_full(found)
  }

  claim (fails :problem(_)) == not (is_well_formed(notebook) and is_tidy(notebook))

  if find_clutter(notebook) is some(problem) { fail Refusal.problem(problem) }
  Catalog.of(notebook)
}

pub fn Catalog.apply(edit self, change: Edit) fails Refusal {
  claim if fails { identical(self, old self) } else { is_effect(@notebook, old @notebook, change) }

  // A well-formed edit is only refused for a real contradiction, and no deletion leads to one.
  claim if is_tidy(old @notebook) {
    is_tidy(@notebook) and (fails :problem(_)) == not is_well_formed_edit(old @notebook, change)
  }

  claim if fails :contradiction(found) {
    is_effect(found.notebook, old @notebook, change)
      and not is_consistent(found.notebook)
      and is_shown_in_full(found)
      and change is :enter(_, _) | :save_theorem(_, _)
  }

  // These two cover a catalog that was saved with clutter too.
  claim has_clear_new_names(@notebook, old @notebook)
  claim if (old @notebook).edited(change) returns wanted {
    succeeds
        == (is_well_formed(wanted)
          and (is_tidy(wanted) or not is_tidy(old @notebook))
          and has_clear_new_names(wanted, old @notebook)
          and is_consistent(wanted))
      and (if succeeds { identical(@notebook, wanted) })
      and (if fails :contradiction(found) { identical(found.notebook, wanted) })
  }

  draft = @notebook.edited(change) catch problem { fail Refusal.problem(problem) }
  proof if is_tidy(@notebook) { only_bad_edits_spoil(draft, @notebook, change) }
  proof if change is not :enter(_, _) | :save_theorem(_, _) {
    only_new_reasons_contradict(draft, @notebook, change)
  }

  if find_unclear_name(draft, @notebook) is some(problem) { fail Refusal.problem(problem) }

  // Clutter that was saved before files were checked for it mustn't stop the seminar's work.
  self = if find_clutter(@notebook) is none { Catalog.open(draft) } else { Catalog.of(draft) }
}

// Returns none if it's unknown.
pub fn Catalog.answer(self, id: ObjectId, property: PropertyId) -> Bool? {
  claim if @notebook.objects.get(id) is some(object) and @notebook.properties.has(property) {
    is_answer(result, @notebook.theorems, object.facts(), property)
  } else {
    result is none
  }

  (try @answers.get(id)).get(property)
}

pub fn Catalog.knows(self, id: ObjectId, fact: Fact) -> Bool {
  @answer(id, fact.property) == fact.holds
}

pub fn Catalog.proof_of(self, id: ObjectId, fact: Fact) -> Proof? {
  claim if @notebook.objects.get(id) is some(object) and @notebook.properties.has(fact.property) {
    match result {
      none => not @knows(id, fact)
      some(proof) => @knows(id, fact) and is_proof(proof, @notebook.theorems, object.facts(), fact)
    }
  }

  find_proof(@theory, (try @notebook.objects.get(id)).facts(), fact)
}

// Only the notebook is saved. The deductions are made again when it's read.
pub Catalog is StandIn {
  fn stand_in(self) -> Notebook { copy @notebook }

  rejection = "must be a notebook with no flaws or contradictions"

  fn from_stand_in(take notebook: Notebook) -> Catalog? {
    Catalog.of(notebook) catch _ { return none }
  }
}

pub Catalog is Json
