// Lays the properties out in columns, so that the theorems with one premise point to the right.
import ./logic { PropertyId, TheoremId }
import ./notebook { Notebook }

pub const box_height = 28
const column_gap = 34
const row_gap = 14
const margin = 22
const least_columns = 5
const sweeps = 6

pub data Point { x: Int, y: Int }

pub data Place { center: Point, width: Int, label: Text }

// A route has a level stretch for each column that it crosses, so it never runs behind a box. A
// theorem has none if it has several premises, or closes a circle.
pub data Layout {
  places: Map<PropertyId, Place>,
  routes: Map<TheoremId, List<Point>>,
  width: Int,
  height: Int,
}

data Arrow { theorem: TheoremId, from: PropertyId, to: PropertyId }

// What takes up room in a column: a property's box, or an arrow that's passing through.
type Slot = box(PropertyId) | lane(theorem: TheoremId, column: Int)

pub fn lay_out(notebook: Notebook) -> Layout {
  arrows = arrows_without_circles(notebook)
  depths = choose_columns(notebook.properties.keys(), arrows)
  paths = Map.of(arrows, arrow => (arrow.theorem, slots_along(arrow, depths)))
  columns = fill_columns(depths, paths.values())
  slots = place_slots(notebook, columns, choose_heights(columns, paths.values()))
  Layout {
    places: Map.of(notebook.properties.keys(), id => (id, copy slots[:box(id)])),
    routes: Map.of(arrows, arrow => (arrow.theorem, route_through(paths[arrow.theorem], slots))),
    width: (slots.map((_, it) => it.center.x + it.width / 2).max() else 0) + margin,
    height: (slots.map((_, it) => it.center.y).max() else 0) + margin,
  }
}

fn fill_columns(depths: Map<PropertyId, Int>, paths: [List<Slot>]) -> List<List<Slot>> {
  var columns = List.filled((depths.values().max() else 0) + 1, List<Slot>())
  for id, depth in depths { columns[depth].push(:box(id)) }
  for path in paths {
    for slot in path {
      if slot is :lane(_, column) { columns[column].push(slot) }
    }
  }

  columns
}

fn place_slots(
  notebook: Notebook,
  columns: [List<Slot>],
  heights: Map<Slot, Int>,
) -> Map<Slot, Place> {
  var places = Map<Slot, Place>(), left = margin
  for column in columns {
    width = column.map(slot => label_of(notebook, slot).char_count() * 7 + 20).max() else 0
    for slot in column {
      center = Point { x: left + width / 2, y: heights[slot] + margin }
      places[slot] = Place { center, width, label: label_of(notebook, slot) }
    }

    left += width + column_gap
  }

  places
}

// It leaves the first box by its right side, and ends at the left side of the last.
fn route_through(path: [Slot], places: Map<Slot, Place>) -> List<Point> {
  sides = path.flat_map(slot => {
    (center, half) = (places[slot].center, places[slot].width / 2)
    [Point { x: center.x - half, y: center.y }, Point { x: center.x + half, y: center.y }]
  })

  sides[1..sides.size - 1]
}

fn label_of(notebook: Notebook, slot: Slot) -> Text {
  :box(id) = slot else return ""
  letters = notebook.properties[id].name.chars.list()
  if letters.size <= 20 { return notebook.properties[id].name }
  letters[..19].map(letter => "{letter}").join("") + "…"
}

fn arrows_without_circles(notebook: Notebook) -> List<Arrow> {
  var arrows = List<Arrow>()
  for id, theorem in notebook.theorems {
    [from] = theorem.premises else continue
    if not leads_to(arrows, theorem.conclusion, from) {
      arrows.push(Arrow { theorem: id, from, to: theorem.conclusion })
    }
  }

  arrows
}

fn leads_to(arrows: [Arrow], start: PropertyId, goal: PropertyId) -> Bool {
  var seen = Set.of([start]), waiting: List<PropertyId> = [start]
  while waiting.pop() is some(here) {
    for arrow in arrows {
      if arrow.from == here and seen.add(arrow.to) { waiting.push(arrow.to) }
    }
  }

  seen.has(goal)
}

fn choose_columns(properties: [PropertyId], arrows: [Arrow]) -> Map<PropertyId, Int> {
  var depths = Map.of(properties, id => (id, 0))
  while arrows.first_where(it => depths[it.to] <= depths[it.from]) is some(arrow) {
    depths[arrow.to] = depths[arrow.from] + 1
  }

  // A property that nothing points to moves up to its nearest target, or to the emptiest column.
  last = max(depths.values().max() else 0, least_columns - 1)
  for id in properties {
    if arrows.any(arrow => arrow.to == id) { continue }
    nearest = arrows.filter(arrow => arrow.from == id).map(arrow => depths[arrow.to] - 1).min()
    crowds = List.filled_by(last + 1, column => depths.count((_, depth) => depth == column))
    depths[id] = nearest else crowds.find(crowds.min() else 0) else 0
  }

  depths
}

fn slots_along(arrow: Arrow, depths: Map<PropertyId, Int>) -> List<Slot> {
  var slots: List<Slot> = [:box(arrow.from)]
  for column in depths[arrow.from] + 1..depths[arrow.to] {
    slots.push(:lane(arrow.theorem, column))
  }

  slots + [:box(arrow.to)]
}

// Moves each slot toward its neighbors, sweeping right and then left, which undoes most crossings.
fn choose_heights(columns: [List<Slot>], paths: [List<Slot>]) -> Map<Slot, Int> {
  var heights = Map<Slot, Int>(), before = Map<Slot, List<Slot>>(), after = Map<Slot, List<Slot>>()
  for column in columns {
    for slot in column { heights[slot] = 0 }
  }

  for path in paths {
    for at in 1..path.size {
      before.get_or_insert(path[at], []).push(path[at - 1])
      after.get_or_insert(path[at - 1], []).push(path[at])
    }
  }

  for _ in 0..sweeps {
    for _, column in reverse columns { stack(edit heights, column, after) }
    for column in columns { stack(edit heights, column, before) }
  }

  close_gaps(heights)
}

// Parts of the map that no arrow joins can drift apart. This takes out the empty bands between
// them.
fn close_gaps(heights: Map<Slot, Int>) -> Map<Slot, Int> {
  var moved = Map<Int, Int>(), previous: Int? = none
  for level in heights.values().sorted() {
    to = previous.map(above => moved[above] + min(level - above, box_height + row_gap)) else 0
    moved[level] = to
    previous = level
  }

  Map.of(heights.keys(), slot => (slot, moved[heights[slot]]))
}

// Puts a column's slots as near to their neighbors' mean heights as they can be without touching.
fn stack(edit heights: Map<Slot, Int>, column: [Slot], neighbors: Map<Slot, List<Slot>>) {
  wanted = Map.of(column, slot => {
    near = neighbors.get(slot) else return (slot, heights[slot])
    (slot, near.sum(other => heights[other]) / near.size)
  })

  var floor: Int? = none
  for slot in column.sorted_by(slot => (wanted[slot], heights[slot])) {
    half = if slot is :box(_) { (box_height + row_gap) / 2 } else { row_gap / 2 }
    heights[slot] = max(wanted[slot], floor.map(it => it + half) else wanted[slot])
    floor = heights[slot] + half
  }

  drift = column.sum(slot => heights[slot] - wanted[slot])
  for slot in column { heights[slot] -= drift / column.size }
}
