// Merges a file into the catalog, or says what stands in the way.
import ./catalog { Catalog, Contradiction, is_consistent, is_shown_in_full }
import ./combining { Combined, Item, combine, placed_fact, placed_theorem }
import ./deduction { find_clash }
import ./flaws { find_clutter }
import ./logic { PropertyId, World, fits, is_possible }
import ./matching { Matches, find_matches }
import ./merge_effects { brings_the_ticked, only_adds }
import ./notebook { Notebook, ObjectId, Problem, are_same_theorem }
import ./theory { Theory }
import ./unseen { Outdated }
import ./well_formed { is_tidy, is_well_formed }

// What the member has decided in the preview.
pub data Choices { by_hand: Matches = Matches {}, unticked: Set<Item> = Set() }

// Matches one of the file's objects or properties with our number `own`, or with none takes that
// back.
pub fn Choices.set_match(edit self, item: Item, own: Int?) {
  match (item, own) {
    (:property(id), some(number)) => @by_hand.properties[id] = PropertyId(number)
    (:property(id), none) => _ = @by_hand.properties.swap_remove(id)
    (:object(id), some(number)) => @by_hand.objects[id] = ObjectId(number)
    (:object(id), none) => _ = @by_hand.objects.swap_remove(id)
    else => panic("only objects and properties are matched by hand")
  }
}

// `objects` are all that are affected. They have the numbers of `first.notebook`, and `places`
// leads to those from the file's.
pub data Conflict { objects: List<ObjectId>, first: Contradiction, places: Matches }

// Clutter is in our own catalog, and a problem is in what would come of the merge.
pub type Obstacle = clutter(Problem) | problem(Problem) | conflict(Conflict)

// No yes or no flips or becomes unknown, even one that was only deduced.
spec fn keeps_answers(after: Catalog, before: Catalog) -> Bool {
  every id, _ in before.notebook.objects {
    every property, _ in before.notebook.properties {
      before.answer(id, property) is none
        or after.answer(id, property) == before.answer(id, property)
    }
  }
}

// It names just the objects that can't be as they're described, and has both chains for the first.
spec fn is_told_in_full(found: Conflict) -> Bool {
  notebook = found.first.notebook
  is_shown_in_full(found.first)
    and found.objects.first() == found.first.object
    and every id: ObjectId {
      found.objects.has(id)
        == (notebook.objects.get(id) is some(object)
          and not is_possible(notebook.theorems, object.facts()))
    }
}

pub fn merged(ours: Catalog, theirs: Notebook, choices: Choices) -> Catalog fails Obstacle {
  claim if succeeds {
    only_adds(result.notebook, ours.notebook) and keeps_answers(result, ours)
  }

  claim (fails :clutter(_)) == not is_tidy(ours.notebook)
  claim if fails :conflict(found) { is_told_in_full(found) }

  // The claims of `combined` say what's in this notebook.
  claim if combined(ours, theirs, choices) returns wanted {
    succeeds
        == (is_tidy(ours.notebook)
          and is_well_formed(wanted.notebook)
          and is_tidy(wanted.notebook)
          and is_consistent(wanted.notebook))
      and (if succeeds { identical(result.notebook, wanted.notebook) })
      and (if fails :conflict(found) { identical(found.first.notebook, wanted.notebook) })
  }

  if find_clutter(ours.notebook) is some(problem) { fail Obstacle.clutter(problem) }
  both = combined(ours, theirs, choices) catch problem { fail Obstacle.problem(problem) }
  if find_conflict(both.notebook, both.places) is some(conflict) {
    fail Obstacle.conflict(conflict)
  }

  catalog = Catalog.open(both.notebook) catch refusal {
    :problem(problem) = refusal else panic("there's no conflict")
    fail Obstacle.problem(problem)
  }

  proof adding_keeps_answers(catalog, ours)
  catalog
}

fn combined(ours: Catalog, theirs: Notebook, choices: Choices) -> Combined fails Problem {
  claim if succeeds and find_matches(ours.notebook, theirs, choices.by_hand) returns matches {
    brings_the_ticked(
      result.notebook, ours.notebook, theirs, matches, choices.unticked, result.places,
    )
  }

  combine(
    ours.notebook,
    theirs,
    find_matches(ours.notebook, theirs, choices.by_hand),
    choices.unticked,
  )
}

proof fn adding_keeps_answers(after: Catalog, before: Catalog) {
  require only_adds(after.notebook, before.notebook)
  claim keeps_answers(after, before)

  // A world that fits the new entries and theorems fits the old ones too.
  prove every id, was in before.notebook.objects {
    every world: World {
      if fits(world, after.notebook.theorems, after.notebook.objects[id].facts()) {
        fits(world, before.notebook.theorems, was.facts())
      }
    }
  }
}

// `Catalog.open` would stop at the first object, and would take a yes beside a no for damage.
fn find_conflict(notebook: Notebook, places: Matches) -> Conflict? {
  claim (result is none) == is_consistent(notebook)
  claim if result is some(found) {
    identical(found.first.notebook, notebook) and is_told_in_full(found)
  }

  theory = Theory(notebook.theorems)
  objects = notebook.objects.keys()
    .filter(id => find_clash(theory, notebook.objects[id].facts()) is not none)
  object = try objects.first()
  clash = find_clash(theory, notebook.objects[object].facts()) else panic("it has just clashed")
  Conflict { objects, first: Contradiction { notebook, object, clash }, places }
}

// The file's facts and theorems that the first contradiction's marked lines rest on.
pub fn Conflict.causes(self, ours: Notebook, theirs: Notebook) -> List<Item> {
  steps = @first.new_steps(ours)
  entered = steps.filter(step => step.theorem is none).map(step => step.fact)
  used = steps.filter_map(step => @first.notebook.theorems[try step.theorem])
  var items = List<Item>()
  for id, object in theirs.objects {
    if @places.objects.get(id) != @first.object { continue }
    for fact in object.facts() {
      if placed_fact(fact, @places.properties) is some(it) and entered.has(it) {
        items.push(:fact(id, fact.property))
      }
    }
  }

  for id, theorem in theirs.theorems {
    placed = placed_theorem(theorem, @places.properties) else continue
    if used.any(it => are_same_theorem(it, placed)) { items.push(:theorem(id)) }
  }

  items
}

// `seen` is the notebook that the preview was drawn from.
pub fn merge_as_seen(edit catalog: Catalog, theirs: Notebook, choices: Choices, seen: Notebook)
    fails Obstacle | Outdated {
  claim if fails {
    identical(catalog, old catalog)
  } else {
    only_adds(catalog.notebook, old catalog.notebook) and keeps_answers(catalog, old catalog)
  }

  claim if succeeds and merged(old catalog, theirs, choices) returns wanted {
    identical(catalog, wanted)
  }

  claim (fails Outdated {}) == (old catalog.notebook != seen)

  if catalog.notebook != seen { fail Outdated {} }
  catalog = merged(catalog, theirs, choices)
}
