// Searches for objects that have some properties and lack others. Such an object is a
// counterexample to "the first imply one of the second", so a search is also a question.
import ./catalog { Catalog }
import ./deduction { find_clash }
import ./logic { Fact, PropertyId, Theorem, is_forced, is_possible }
import ./notebook { Object, ObjectId, Question }

// A question is open if the theorems allow an example, and the catalog has none.
pub type Standing = found | impossible | open

spec fn asks_about_catalog(catalog: Catalog, question: Question) -> Bool {
  every fact in question.facts() { catalog.notebook.properties.has(fact.property) }
}

spec fn is_example(catalog: Catalog, object: Object, question: Question) -> Bool {
  every fact in question.facts() { is_forced(catalog.notebook.theorems, object.facts(), fact) }
}

fn matches(catalog: Catalog, id: ObjectId, wanted: [Fact]) -> Bool {
  claim if catalog.notebook.objects.get(id) is some(object)
      and (every fact in wanted { catalog.notebook.properties.has(fact.property) }) {
    result == every fact in wanted { is_forced(catalog.notebook.theorems, object.facts(), fact) }
  }

  wanted.all(fact => catalog.knows(id, fact))
}

pub fn examples(catalog: Catalog, question: Question) -> List<ObjectId> {
  claim every id in result { catalog.notebook.objects.has(id) }
  claim if asks_about_catalog(catalog, question) {
    every id, object in catalog.notebook.objects {
      result.has(id) == is_example(catalog, object, question)
    }
  }

  wanted = question.facts()
  catalog.notebook.objects.keys().filter(id => matches(catalog, id, wanted))
}

// The objects that aren't known to be examples, but could turn out to be.
pub fn candidates(catalog: Catalog, question: Question) -> List<ObjectId> {
  claim every id in result { catalog.notebook.objects.has(id) }
  claim if asks_about_catalog(catalog, question) {
    every id, object in catalog.notebook.objects {
      result.has(id)
        == (not is_example(catalog, object, question)
          and is_possible(catalog.notebook.theorems, object.facts() + question.facts()))
    }
  }

  wanted = question.facts()
  var found = List<ObjectId>()
  for id, object in catalog.notebook.objects {
    if matches(catalog, id, wanted) { continue }
    if find_clash(catalog.theory, object.facts() + question.facts()) is none { found.push(id) }
  }

  found
}

pub fn standing(catalog: Catalog, question: Question) -> Standing {
  claim (result is :impossible) == not is_possible(catalog.notebook.theorems, question.facts())
  claim if asks_about_catalog(catalog, question) {
    (result is :found)
      == any _, object in catalog.notebook.objects { is_example(catalog, object, question) }
  }

  wanted = question.facts()
  if find_clash(catalog.theory, wanted) is not none { return :impossible }
  if catalog.notebook.objects.any((id, _) => matches(catalog, id, wanted)) { :found } else { :open }
}

// Asks for a counterexample to "the premise implies the conclusion".
pub fn implication(premise: PropertyId, conclusion: PropertyId) -> Question {
  claim result.has == [premise] and result.lacks == [conclusion]

  Question { has: [premise], lacks: [conclusion] }
}

// The questions of the form "Does A imply B?" that have neither a proof nor a counterexample.
pub fn open_implications(catalog: Catalog) -> List<Question> {
  claim every listed in result { is_open(catalog, listed) }
  claim every premise, _ in catalog.notebook.properties {
    every conclusion, _ in catalog.notebook.properties {
      result.has(implication(premise, conclusion))
        == is_open(catalog, implication(premise, conclusion))
    }
  }

  properties = catalog.notebook.properties.keys()
  var found = List<Question>()
  for done, premise in properties {
    invariant every listed in found { is_open(catalog, listed) }
    invariant every i in 0..done {
      every other in properties { is_listed(catalog, found, properties[i], other) }
    }

    for at, conclusion in properties {
      invariant every listed in found { is_open(catalog, listed) }
      invariant every i in 0..done {
        every other in properties { is_listed(catalog, found, properties[i], other) }
      }

      invariant every j in 0..at { is_listed(catalog, found, premise, properties[j]) }

      question = implication(premise, conclusion)
      if standing(catalog, question) is :open { found.push(question) }
    }
  }

  found
}

pub spec fn is_open(catalog: Catalog, question: Question) -> Bool {
  is_possible(catalog.notebook.theorems, question.facts())
    and not any _, object in catalog.notebook.objects { is_example(catalog, object, question) }
}

spec fn is_listed(
  catalog: Catalog,
  found: [Question],
  premise: PropertyId,
  conclusion: PropertyId,
) -> Bool {
  if is_open(catalog, implication(premise, conclusion)) {
    found.has(implication(premise, conclusion))
  }
}

// Asks whether each premise follows from the conclusion, and whether it could be dropped.
pub fn questions_about(theorem: Theorem) -> List<Question> {
  converses = theorem.premises.map(premise => implication(theorem.conclusion, premise))
  if theorem.premises.size == 1 { return converses }
  converses + theorem.premises.map(dropped => Question {
    has: theorem.premises.filter(premise => premise != dropped),
    lacks: [theorem.conclusion],
  })
}
