import test_tabs { BrowserTab, css, open_tab }
import ../helpers { save_theorem }
import ../rules/sample { sample }

with test_tabs

fn arrows_lit(tab: BrowserTab, theorem: Int) -> Int {
  tab.count(css(".arrow.lit[data-theorem='{theorem}']"))
}

test "an object's map is colored by its answers" {
  tab = open_tab("/objects/5")
  expect tab.texts(css(".node.yes")).sorted()
    == ["Artinian", "Noetherian", "commutative", "finite", "reduced"]
  expect tab.texts(css(".node.solid")).sorted() == ["commutative", "domain", "finite", "reduced"]
  expect tab.texts(css(".node.unknown")) == ["local"]
}

test "the map numbers the lines of the chosen proof, and lights its last step" {
  tab = open_tab("/objects/3")
  tab.click(css(".node", text: "division ring"))
  expect tab.texts(css(".panel h2")) == ["ℤ/5ℤ: division ring"]
  expect arrows_lit(tab, 20) == 2 and tab.count(css(".arrow.lit")) == 2
  for at, name in ["finite", "domain", "Artinian", "division ring"] {
    expect tab.texts(css(".line-number[data-for='{name}']")) == ["{at + 1}"]
  }
}

test "a theorem in the list lights up on the map while it has the focus" {
  tab = open_tab("/theorems")
  expect tab.count(css(".arrow")) == 19 and tab.count(css(".arrow.lit")) == 0
  tab.focus("Dedekind + UFD ⇒ PID")
  expect arrows_lit(tab, 23) == 2
}

// The name in the box that's nearest to a point.
fn name_near(x: Str, y: Str) -> Text {
  (across, down) = (x.to_int() else panic("a number"), y.to_int() else panic("a number"))
  places = lay_out(sample().notebook).places.values()
  nearest = places.min_by(
    it => max((it.center.x - across).abs() - it.width / 2, 0) + (it.center.y - down).abs()
  )
  (nearest else panic("the sample has properties")).label
}

fn ends_of(tab: BrowserTab, arrow: Str) -> (Text, Text) {
  path = tab.attribute(css(arrow), "d") else ""
  numbers = path.strip_prefix("M")?.words().list() else []
  (
    name_near(numbers[0], numbers[1]),
    name_near(numbers[numbers.size - 2], numbers[numbers.size - 1]),
  )
}

test "arrows and arcs run from a premise to the conclusion" {
  tab = open_tab("/theorems")
  expect ends_of(tab, "[data-theorem='14']") == ("division ring", "domain")
  tab.focus("Dedekind + UFD ⇒ PID")
  expect ends_of(tab, ".joint + .joint") == ("UFD", "PID")
}

test "a converse is drawn too, though it closes a circle" {
  tab = open_tab("/theorems")
  save_theorem(tab, ["PID"], "Euclidean")
  expect ends_of(tab, "[data-theorem='26']") == ("PID", "Euclidean")
}
