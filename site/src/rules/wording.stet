// Puts facts, theorems, chains and problems into words. A property's name may be a noun or an
// adjective, in any language, so no sentence here needs an article before it.
import ./chains { Clash, Step }
import ./deduction { Proof }
import ./logic { Fact, PropertyId, Theorem, TheoremId }
import ./names { has_nothing_to_see }
import ./notebook { Entry, Notebook, ObjectId, Problem, Question }

pub fn property_name(notebook: Notebook, id: PropertyId) -> Str { notebook.properties[id].name }

// An old catalog may have a blank name, which still needs something to read or to click.
pub fn visible_name(name: Str) -> Str {
  if has_nothing_to_see(name) { "(no name)" } else { name }
}

pub fn fact_text(notebook: Notebook, fact: Fact) -> Text {
  name = property_name(notebook, fact.property)
  if fact.holds { name } else { "not {name}" }
}

pub fn names(notebook: Notebook, ids: [PropertyId], between: Str) -> Text {
  ids.map(id => property_name(notebook, id)).join(between)
}

pub fn theorem_text(notebook: Notebook, theorem: Theorem) -> Text {
  "{names(notebook, theorem.premises, " + ")} ⇒ {property_name(notebook, theorem.conclusion)}"
}

pub fn question_text(notebook: Notebook, question: Question) -> Text {
  (all_of, one_of) = (names(notebook, question.has, " + "), names(notebook, question.lacks, " or "))
  if question.lacks.is_empty() { return "Is there an example of {all_of}?" }
  if question.has.is_empty() { return "Does everything satisfy {one_of}?" }
  "Does {all_of} imply {one_of}?"
}

// Names the first few, and counts the rest.
pub fn object_names(notebook: Notebook, ids: [ObjectId]) -> Text {
  shown = ids[..min(ids.size, 3)].map(id => copy notebook.objects[id].name)
  with_and(if ids.size > shown.size { shown + ["{ids.size - shown.size} more"] } else { shown })
}

pub fn with_and(items: [Text]) -> Text {
  last = items.last() else return ""
  if items.size == 1 { last } else { "{items[..items.size - 1].join(", ")} and {last}" }
}

expect with_and(["1"]) == "1" and with_and(["1", "2", "4"]) == "1, 2 and 4"

// `from` has the numbers of the lines that a theorem is applied to, as in "1 and 3".
pub type Reason = entered(note: Text) | supposed | deduced(from: Text, theorem: TheoremId)

// A given fact that isn't among `entries` was supposed for the sake of argument.
pub fn reason_for(step: Step, chain: [Step], entries: [Entry]) -> Reason {
  if step.theorem is some(id) {
    var numbers = List<Text>()
    for at, earlier in chain {
      if step.uses.has(earlier.fact) { numbers.push("{at + 1}") }
    }

    return :deduced(with_and(numbers), id)
  }

  entry = entries.first_where(it => it.fact == step.fact) else return :supposed
  :entered(entry.note)
}

// The last step of a proof, in one line.
pub fn short_reason(notebook: Notebook, entries: [Entry], found: Proof) -> Text {
  chain = match found {
    :direct(steps) => steps
    :indirect(clash) => return "Otherwise it would be {both_text(notebook, clash)}."
  }

  step = chain.last() else panic("a proof ends in its fact")
  match reason_for(step, chain, entries) {
    :entered(note) => "Entered. {note}".trim()
    :supposed => "Supposed."
    :deduced(_, id) =>
      "From {with_and(step.uses.map(used => fact_text(notebook, used)))}, by theorem {Int(id)}."
  }
}

pub fn both_text(notebook: Notebook, clash: Clash) -> Text {
  step = clash.has.last() else panic("a chain ends in its fact")
  "both “{fact_text(notebook, step.fact)}” and “{fact_text(notebook, step.fact.opposite())}”"
}

// `notebook` is the one that the problem is in.
pub fn problem_text(problem: Problem, notebook: Notebook) -> Text {
  match problem {
    :blank_name => "Give it a name."
    :blank_title => "The catalog's title is blank."
    :blank_object(id) => "Object {Int(id)} has no name."
    :blank_property(id) => "Property {Int(id)} has no name."
    :name_taken(name) => "The name “{name}” is taken."
    :repeated_theorem(id) => "That's already theorem {Int(id)}."
    :twin_theorems(first, second) => "Theorems {Int(first)} and {Int(second)} say the same thing."
    :repeated_question(question) =>
      "The question “{question_text(notebook, question)}” is pinned twice."
    :repeats_a_property(question) =>
      "The pinned question “{question_text(notebook, question)}” has a property twice."
    :empty_question => "A pinned question has no properties."
    :out_of_numbers => "The catalog's numbering has run out."
    :gone => "It refers to something that's missing, or has been deleted."
    :damaged => "It has something twice, or its numbering is damaged."
  }
}
