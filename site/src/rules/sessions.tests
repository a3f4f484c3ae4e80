// Runs of generated edits. They cover what the proofs leave out: that nothing panics, that what's
// saved reads back, and that a proof's numbered lines say what its steps do.
import json
import ./catalog { Catalog }
import ./chains { Step }
import ./changes { changes_between, resting_on, would_follow }
import ./logic { Fact, PropertyId, Theorem, TheoremId, has, lacks }
import ./notebook { Edit, Notebook, Object, ObjectId }
import ./search { implication }
import ./shapes { enter, shapes }
import ./wording { reason_for }

// The shapes have four properties, so a 5 names one that's missing until it's added.
type Small = Int where 1 <= it <= 5
type Few = Int where 1 <= it <= 3

type Move =
  | answer(Few, Small, Bool)
  | retract(Few, Small)
  | state(Small?, List<Small>, Small)
  | name_object(Few?, Few)
  | name_property(Small?, Few)
  | drop_object(Few)
  | drop_property(Small)
  | drop_theorem(Small)
  | pin(Small, Small)

fn edit_for(move: Move) -> Edit? {
  match move {
    :answer(object, property, holds) =>
      enter(ObjectId(object), Fact { property: PropertyId(property), holds })
    :retract(object, property) => Edit.retract(ObjectId(object), PropertyId(property))
    :state(id, from, to) => {
      premises = Set.of(from).keys().filter(it => it != to).map(it => PropertyId(it))
      if premises.is_empty() { return none }
      Edit.save_theorem(id.map(it => TheoremId(it)), Theorem {
        premises,
        conclusion: PropertyId(to),
      })
    }
    :name_object(id, name) => Edit.save_object(id.map(it => ObjectId(it)), "{name} ", "")
    :name_property(id, name) => Edit.save_property(id.map(it => PropertyId(it)), "{name} ", "")
    :drop_object(id) => Edit.delete_object(ObjectId(id))
    :drop_property(id) => Edit.delete_property(PropertyId(id))
    :drop_theorem(id) => Edit.delete_theorem(TheoremId(id))
    :pin(from, to) => Edit.pin(implication(PropertyId(from), PropertyId(to)))
  }
}

// Checks each line as a member would, from the line numbers and the theorem that it cites.
fn expect_readable(notebook: Notebook, object: Object, chain: [Step], supposed: Fact? = none) {
  for at, step in chain {
    match reason_for(step, chain, object.entries) {
      :entered(_) => expect object.facts().has(step.fact)
      :supposed => expect supposed == step.fact
      :deduced(from, id) => {
        numbers = from.replace(",", "").words().list().filter_map(word => word.to_int())
        expect numbers.all(number => 1 <= number <= at)

        // The cited lines, with this one denied, would be a counterexample to the theorem.
        theorem = notebook.theorems[id]
        expect Set.of(numbers.map(number => chain[number - 1].fact) + [step.fact.opposite()])
          == Set.of(theorem.premises.map(has) + [lacks(theorem.conclusion)])
      }
    }
  }
}

fn expect_reasons(catalog: Catalog) {
  for id, object in catalog.notebook.objects {
    for property, _ in catalog.notebook.properties {
      holds = catalog.answer(id, property) else {
        expect [has(property), lacks(property)].all(it => would_follow(catalog, id, it) is not none)
        continue
      }

      fact = Fact { property, holds }
      match catalog.proof_of(id, fact) else panic("each answer has a proof") {
        :direct(chain) => expect_readable(catalog.notebook, object, chain)
        :indirect(clash) => for chain in [clash.has, clash.lacks] {
          expect_readable(catalog.notebook, object, chain, supposed: fact.opposite())
        }
      }
    }
  }
}

test "after any edits, the proofs read correctly and the catalog can be saved and shared" (
  moves: List<Move>,
) {
  var catalog = Catalog.of(shapes().edited(:save_object(none, "Kite", "")))
  for change in moves.filter_map(edit_for) {
    catalog.apply(change) catch refusal {
      if refusal is :contradiction(found) {
        for chain in [found.clash.has, found.clash.lacks] {
          expect_readable(found.notebook, found.notebook.objects[found.object], chain)
        }
      }

      continue
    }

    expect_reasons(catalog)
  }

  expect json.decode<Catalog>(json.encode(catalog)) == catalog
  expect Catalog.open(json.decode<Notebook>(json.encode(catalog.notebook))) == catalog

  // The warning before a theorem is deleted agrees with the report afterward.
  for id, _ in catalog.notebook.theorems {
    without = Catalog.of(catalog.notebook.edited(:delete_theorem(id)))
    expect changes_between(catalog, without).lost == resting_on(catalog, id).size
  }
}
