// A map of the theorems. With an object, each property is colored by what's known of that object.
import extra/zoomable { Zoomable }
import ../rules/layout { Place, Point, box_height, lay_out }
import ../rules/logic { PropertyId, Theorem, TheoremId }
import ../rules/notebook { ObjectId }
import ../rules/status { status_of }
import ../store

live layout = lay_out(store.notebook)

// The `lit` theorem stands out, and one with several premises is only drawn while it's lit. The
// properties in `numbered` are marked 1, 2, 3 and so on.
pub view TheoremMap(
  lit: TheoremId?,
  numbered: [PropertyId] = [],
  object: ObjectId? = none,
  chosen: PropertyId? = none,
  on.pick: PropertyId,
) {
  <Zoomable label="Map of the theorems" class="map">
    <svg
      viewBox="0 0 {@layout.width} {@layout.height}"
      style.max-width="{@layout.width * 5 / 4}px"
      role="img"
      aria-label="Each arrow is a theorem"
    >
      <defs>
        <marker
          id="tip"
          viewBox="0 0 8 8"
          refX="7"
          refY="4"
          markerWidth="8"
          markerHeight="8"
          markerUnits="userSpaceOnUse"
          orient="auto"
        >
          <path d="M0 0 L8 4 L0 8 Z" fill="context-stroke"/>
        </marker>
      </defs>
      for id, route in @layout.routes {
        <path
          class="arrow"
          class.lit={lit == id}
          data-theorem={Int(id)}
          d={curve_through(route)}
          marker-end="url(#tip)"
        />
      }
      for id, theorem in store.notebook.theorems if not @layout.routes.has(id) {
        if lit == id or theorem.premises.size == 1 {
          <Arcs id={id} theorem={theorem} is_lit={lit == id}/>
        }
      }
      for id, place in @layout.places {
        <Node
          id={id}
          place={place}
          object={object}
          is_chosen={chosen == id}
          on.click={on.pick(id)}
        />
      }
      for at, id in numbered key at { <LineNumber place={@layout.places[id]} number={at + 1}/> }
    </svg>
  </Zoomable>
}

view Node(id: PropertyId, place: Place, object: ObjectId?, is_chosen: Bool, on.click) {
  status = object.map(it => status_of(store.catalog, it, id))
  (x, y) = (place.center.x, place.center.y)

  // The lists beside the map do the same for a keyboard.
  <g
    role="presentation"
    class="node {status?.tone else "bare"}"
    class.solid={status?.is_entered == true}
    class.chosen={is_chosen}
    on.click={on.click()}
  >
    <rect
      x={x - place.width / 2}
      y={y - box_height / 2}
      width={place.width}
      height={box_height}
      rx="6"
    />
    <text x={x} y={y}>{place.label}</text>
  </g>
}

view LineNumber(place: Place, number: Int) {
  (x, y) = (place.center.x + place.width / 2 - 5, place.center.y - box_height / 2)

  <g class="line-number" data-for={place.label}>
    <circle cx={x} cy={y} r="8"/><text x={x} y={y}>"{number}"</text>
  </g>
}

// A theorem that has no route is drawn as an arc from each premise, dashed if there are several.
view Arcs(id: TheoremId, theorem: Theorem, is_lit: Bool) {
  for premise in theorem.premises {
    <path
      class="arrow"
      class.lit={is_lit}
      class.joint={theorem.premises.size > 1}
      data-theorem={Int(id)}
      d={arc(@layout.places[premise], @layout.places[theorem.conclusion])}
      marker-end="url(#tip)"
    />
  }
}

fn curve_through(route: [Point]) -> Text {
  var path = "M{route[0].x} {route[0].y}"
  for at in 1..route.size {
    (from, to) = (route[at - 1], route[at])
    middle = (from.x + to.x) / 2
    path.add(" C{middle} {from.y} {middle} {to.y} {to.x} {to.y}")
  }

  path
}

// It bows to one side, so that it doesn't hide an arrow that runs the other way.
fn arc(from: Place, to: Place) -> Text {
  (a, b) = (from.center, to.center)
  bow = Point {
    x: (a.x + b.x) / 2 + (b.y - a.y) / 3,
    y: (a.y + b.y) / 2 - ((b.x - a.x) / 4).clamp(-40, 40),
  }

  (start, end) = (edge_toward(from, bow), edge_toward(to, bow))
  "M{start.x} {start.y} Q{bow.x} {bow.y} {end.x} {end.y}"
}

// Where a line from the middle of a box to `target` leaves the box.
fn edge_toward(place: Place, target: Point) -> Point {
  (dx, dy) = (target.x - place.center.x, target.y - place.center.y)
  leaves_by_side = dx.abs() * box_height > dy.abs() * place.width
  (part, whole) = if leaves_by_side {
    (place.width / 2, dx.abs())
  } else {
    (box_height / 2, max(dy.abs(), 1))
  }

  Point { x: place.center.x + dx * part / whole, y: place.center.y + dy * part / whole }
}
