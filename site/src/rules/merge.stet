// Merges a file into the catalog, or says what stands in the way.
import ./catalog { Catalog, Contradiction }
import ./combining { Item, combine }
import ./deduction { find_clash }
import ./flaws { find_clutter }
import ./matching { Matches, find_matches }
import ./notebook { Notebook, ObjectId, Problem }
import ./theory { Theory }
import ./unseen { Outdated }

// What the member has decided in the preview.
pub data Choices { by_hand: Matches = Matches {}, unticked: Set<Item> = Set() }

// `objects` are all that are affected, by their numbers in `first.notebook`.
pub data Conflict { objects: List<ObjectId>, first: Contradiction }

// Clutter is in our own catalog, and a problem is in what would come of the merge.
pub type Obstacle = clutter(Problem) | problem(Problem) | conflict(Conflict)

pub fn merged(ours: Catalog, theirs: Notebook, choices: Choices) -> Catalog fails Obstacle {
  if find_clutter(ours.notebook) is some(problem) { fail Obstacle.clutter(problem) }
  matches = find_matches(ours.notebook, theirs, choices.by_hand)
  both = combine(ours.notebook, theirs, matches, choices.unticked) catch problem {
    fail Obstacle.problem(problem)
  }

  if find_conflict(both.notebook) is some(conflict) { fail Obstacle.conflict(conflict) }
  Catalog.open(both.notebook) catch refusal {
    :problem(problem) = refusal else panic("there's no conflict")
    fail Obstacle.problem(problem)
  }
}

// `Catalog.open` would stop at the first object, and would take a yes beside a no for damage.
fn find_conflict(notebook: Notebook) -> Conflict? {
  theory = Theory(notebook.theorems)
  objects = notebook.objects.keys()
    .filter(id => find_clash(theory, notebook.objects[id].facts()) is not none)
  object = try objects.first()
  clash = find_clash(theory, notebook.objects[object].facts()) else panic("it has just clashed")
  Conflict { objects, first: Contradiction { notebook, object, clash } }
}

// `seen` is the notebook that the preview was drawn from.
pub fn merge_as_seen(edit catalog: Catalog, theirs: Notebook, choices: Choices, seen: Notebook)
    fails Obstacle | Outdated {
  if catalog.notebook != seen { fail Outdated {} }
  catalog = merged(catalog, theirs, choices)
}
