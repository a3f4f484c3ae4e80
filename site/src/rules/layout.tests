import ./logic { Theorem }
import ./notebook { Property }
import ./sample { sample }

fn expect_tidy(notebook: Notebook) {
  layout = lay_out(notebook)
  expect layout.places.size == notebook.properties.size
  for id, place in layout.places {
    expect place.width / 2 <= place.center.x <= layout.width - place.width / 2
    expect box_height / 2 <= place.center.y <= layout.height - box_height / 2
    for other_id, other in layout.places {
      expect id == other_id or not covers(place, other.center, other.width, box_height)
    }
  }

  // No band across the map is empty.
  levels = (
    layout.places.map((_, it) => it.center.y)
      + layout.routes.values().flat_map(route => route.map(it => it.y))
  ).sorted()
  for at in 1..levels.size { expect levels[at] - levels[at - 1] <= box_height + row_gap }

  for id, route in layout.routes {
    theorem = notebook.theorems[id]
    expect covers(layout.places[theorem.premises[0]], route[0], 4, 0)
    expect covers(layout.places[theorem.conclusion], route[route.size - 1], 4, 0)
    for at in 1..route.size { expect route[at - 1].x < route[at].x }
    for point in route[1..route.size - 1] {
      expect not layout.places.any((_, place) => covers(place, point, 4, 0))
    }
  }
}

// Whether a box touches a rectangle of this size round a point.
fn covers(place: Place, point: Point, width: Int, height: Int) -> Bool {
  (place.center.x - point.x).abs() * 2 < place.width + width
    and (place.center.y - point.y).abs() * 2 < box_height + height
}

test "the sample is tidy, and has a route for each theorem with one premise" {
  expect_tidy(sample().notebook)
  expect lay_out(sample().notebook).routes.size == 19
}

type Small = Int where 1 <= it <= 7

test "any theorems are laid out tidily, even if they go round in circles" (
  pairs: List<(Small, Small)>,
) {
  var notebook = Notebook("Any")
  for number in 1..=7 {
    notebook.properties[PropertyId(number)] = Property { name: "é".repeat(number * 4) }
  }

  for at, (from, to) in pairs {
    if from == to { continue }
    notebook.theorems[TheoremId(at + 1)] = Theorem {
      premises: [PropertyId(from)],
      conclusion: PropertyId(to),
    }
  }

  expect_tidy(notebook)
}

expect lay_out(Notebook("Empty")).places.is_empty()
