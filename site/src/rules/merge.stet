// Merges a file into the catalog, or says what stands in the way.
import ./catalog { Catalog, Contradiction }
import ./combining { Item, combine, placed_fact, placed_theorem }
import ./deduction { find_clash }
import ./flaws { find_clutter }
import ./logic { PropertyId }
import ./matching { Matches, find_matches }
import ./notebook { Notebook, ObjectId, Problem, are_same_theorem }
import ./theory { Theory }
import ./unseen { Outdated }

// What the member has decided in the preview.
pub data Choices { by_hand: Matches = Matches {}, unticked: Set<Item> = Set() }

// Matches one of the file's objects or properties with our number `own`, or with none takes that
// back.
pub fn Choices.set_match(edit self, item: Item, own: Int?) {
  match (item, own) {
    (:property(id), some(number)) => @by_hand.properties[id] = PropertyId(number)
    (:property(id), none) => _ = @by_hand.properties.swap_remove(id)
    (:object(id), some(number)) => @by_hand.objects[id] = ObjectId(number)
    (:object(id), none) => _ = @by_hand.objects.swap_remove(id)
    else => panic("only objects and properties are matched by hand")
  }
}

// `objects` are all that are affected. They have the numbers of `first.notebook`, and `places`
// leads to those from the file's.
pub data Conflict { objects: List<ObjectId>, first: Contradiction, places: Matches }

// Clutter is in our own catalog, and a problem is in what would come of the merge.
pub type Obstacle = clutter(Problem) | problem(Problem) | conflict(Conflict)

pub fn merged(ours: Catalog, theirs: Notebook, choices: Choices) -> Catalog fails Obstacle {
  if find_clutter(ours.notebook) is some(problem) { fail Obstacle.clutter(problem) }
  matches = find_matches(ours.notebook, theirs, choices.by_hand)
  both = combine(ours.notebook, theirs, matches, choices.unticked) catch problem {
    fail Obstacle.problem(problem)
  }

  if find_conflict(both.notebook, both.places) is some(conflict) {
    fail Obstacle.conflict(conflict)
  }

  Catalog.open(both.notebook) catch refusal {
    :problem(problem) = refusal else panic("there's no conflict")
    fail Obstacle.problem(problem)
  }
}

// `Catalog.open` would stop at the first object, and would take a yes beside a no for damage.
fn find_conflict(notebook: Notebook, places: Matches) -> Conflict? {
  theory = Theory(notebook.theorems)
  objects = notebook.objects.keys()
    .filter(id => find_clash(theory, notebook.objects[id].facts()) is not none)
  object = try objects.first()
  clash = find_clash(theory, notebook.objects[object].facts()) else panic("it has just clashed")
  Conflict { objects, first: Contradiction { notebook, object, clash }, places }
}

// The file's facts and theorems that the first contradiction's marked lines rest on.
pub fn Conflict.causes(self, ours: Notebook, theirs: Notebook) -> List<Item> {
  steps = @first.new_steps(ours)
  entered = steps.filter(step => step.theorem is none).map(step => step.fact)
  used = steps.filter_map(step => @first.notebook.theorems[try step.theorem])
  var items = List<Item>()
  for id, object in theirs.objects {
    if @places.objects.get(id) != @first.object { continue }
    for fact in object.facts() {
      if placed_fact(fact, @places.properties) is some(it) and entered.has(it) {
        items.push(:fact(id, fact.property))
      }
    }
  }

  for id, theorem in theirs.theorems {
    placed = placed_theorem(theorem, @places.properties) else continue
    if used.any(it => are_same_theorem(it, placed)) { items.push(:theorem(id)) }
  }

  items
}

// `seen` is the notebook that the preview was drawn from.
pub fn merge_as_seen(edit catalog: Catalog, theirs: Notebook, choices: Choices, seen: Notebook)
    fails Obstacle | Outdated {
  if catalog.notebook != seen { fail Outdated {} }
  catalog = merged(catalog, theirs, choices)
}
