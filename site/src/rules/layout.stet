// Lays the properties out in columns, so that the theorems with one premise point to the right.
import ./logic { PropertyId, TheoremId }
import ./notebook { Notebook }

pub const box_height = 28
const column_gap = 34
const margin = 22
const sweeps = 6

pub data Point { x: Int, y: Int }

pub data Place { center: Point, width: Int, label: Text }

// A route has a level stretch for each column that it crosses, so it never runs behind a box. A
// theorem has none if it has several premises, or closes a circle.
pub data Layout {
  places: Map<PropertyId, Place>,
  routes: Map<TheoremId, List<Point>>,
  width: Int,
  height: Int,
}

data Arrow { theorem: TheoremId, from: PropertyId, to: PropertyId }

// What takes up room in a column: a property's box, or an arrow that's passing through.
type Slot = box(PropertyId) | lane(theorem: TheoremId, column: Int)

pub fn lay_out(notebook: Notebook) -> Layout {
  arrows = arrows_without_circles(notebook)
  depths = choose_columns(notebook.properties.keys(), arrows)
  paths = Map.of(arrows, arrow => (arrow.theorem, slots_along(arrow, depths)))

  var columns = List.filled((depths.values().max() else 0) + 1, List<Slot>())
  for id, depth in depths { columns[depth].push(:box(id)) }
  for _, path in paths {
    for slot in path {
      if slot is :lane(_, column) { columns[column].push(slot) }
    }
  }

  heights = choose_heights(columns, paths.values())
  var layout = Layout {
    places: Map(),
    routes: Map(),
    width: margin,
    height: (heights.values().max() else 0) + margin * 2,
  }

  var ends = Map<Slot, (Point, Point)>()
  for column in columns {
    width = column.map(slot => label_of(notebook, slot).char_count() * 7 + 20).max() else 0
    for slot in column {
      (left, y) = (layout.width, heights[slot] + margin)
      ends[slot] = (Point { x: left, y }, Point { x: left + width, y })
      if slot is :box(id) {
        layout.places[id] = Place {
          center: Point { x: left + width / 2, y },
          width,
          label: label_of(notebook, slot),
        }
      }
    }

    layout.width += width + column_gap
  }

  layout.width += margin - column_gap
  for id, path in paths {
    points = path.flat_map(slot => [ends[slot].0, ends[slot].1])
    layout.routes[id] = points[1..points.size - 1]
  }

  layout
}

fn label_of(notebook: Notebook, slot: Slot) -> Text {
  :box(id) = slot else return ""
  letters = notebook.properties[id].name.chars.list()
  if letters.size <= 20 { return notebook.properties[id].name }
  letters[..19].map(letter => "{letter}").join("") + "…"
}

fn arrows_without_circles(notebook: Notebook) -> List<Arrow> {
  var arrows = List<Arrow>()
  for id, theorem in notebook.theorems {
    [from] = theorem.premises else continue
    if not leads_to(arrows, theorem.conclusion, from) {
      arrows.push(Arrow { theorem: id, from, to: theorem.conclusion })
    }
  }

  arrows
}

fn leads_to(arrows: [Arrow], start: PropertyId, goal: PropertyId) -> Bool {
  var seen = Set.of([start]), waiting: List<PropertyId> = [start]
  while waiting.pop() is some(here) {
    for arrow in arrows {
      if arrow.from == here and seen.add(arrow.to) { waiting.push(arrow.to) }
    }
  }

  seen.has(goal)
}

fn choose_columns(properties: [PropertyId], arrows: [Arrow]) -> Map<PropertyId, Int> {
  var depths = Map.of(properties, id => (id, 0))
  while arrows.first_where(it => depths[it.to] <= depths[it.from]) is some(arrow) {
    depths[arrow.to] = depths[arrow.from] + 1
  }

  // A property that nothing points to moves up to its nearest target, or to the emptiest column.
  last = depths.values().max() else 0
  for id in properties {
    if arrows.any(arrow => arrow.to == id) { continue }
    nearest = arrows.filter(arrow => arrow.from == id).map(arrow => depths[arrow.to] - 1).min()
    crowds = List.filled_by(last + 1, column => depths.count((_, depth) => depth == column))
    depths[id] = nearest else crowds.find(crowds.min() else 0) else 0
  }

  depths
}

fn slots_along(arrow: Arrow, depths: Map<PropertyId, Int>) -> List<Slot> {
  var slots: List<Slot> = [:box(arrow.from)]
  for column in depths[arrow.from] + 1..depths[arrow.to] {
    slots.push(:lane(arrow.theorem, column))
  }

  slots + [:box(arrow.to)]
}

// Moves each slot toward its neighbors, sweeping right and then left, which undoes most crossings.
fn choose_heights(columns: [List<Slot>], paths: [List<Slot>]) -> Map<Slot, Int> {
  var heights = Map<Slot, Int>(), before = Map<Slot, List<Slot>>(), after = Map<Slot, List<Slot>>()
  for column in columns {
    for slot in column { heights[slot] = 0 }
  }

  for path in paths {
    for at in 1..path.size {
      before.get_or_insert(path[at], []).push(path[at - 1])
      after.get_or_insert(path[at - 1], []).push(path[at])
    }
  }

  for _ in 0..sweeps {
    for _, column in reverse columns { stack(edit heights, column, after) }
    for column in columns { stack(edit heights, column, before) }
  }

  top = heights.values().min() else 0
  for _, edit height in heights { height -= top }
  heights
}

// Puts a column's slots as near to their neighbors' mean heights as they can be without touching.
fn stack(edit heights: Map<Slot, Int>, column: [Slot], neighbors: Map<Slot, List<Slot>>) {
  wanted = Map.of(column, slot => {
    near = neighbors.get(slot) else return (slot, heights[slot])
    (slot, near.sum(other => heights[other]) / near.size)
  })

  var floor: Int? = none
  for slot in column.sorted_by(slot => (wanted[slot], heights[slot])) {
    half = if slot is :box(_) { box_height / 2 + 7 } else { 7 }
    heights[slot] = max(wanted[slot], floor.map(it => it + half) else wanted[slot])
    floor = heights[slot] + half
  }

  drift = column.sum(slot => heights[slot] - wanted[slot])
  for slot in column { heights[slot] -= drift / column.size }
}
