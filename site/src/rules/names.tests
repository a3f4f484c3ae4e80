// Names are built from words and gaps, so each test knows how they read without comparing text.
import json
import ./catalog { Catalog, Refusal }
import ./logic { PropertyId }
import ./notebook { Edit, Notebook, ObjectId }
import ./shapes { shapes }

table Unseen       | text: Str {
  zero_width_space | "\u{200b}"
  soft_hyphen      | "\u{ad}"
  joiner           | "\u{200d}"
  word_joiner      | "\u{2060}"
  byte_order_mark  | "\u{feff}"
  left_to_right    | "\u{200e}"
  variation        | "\u{fe0f}"
  hangul_filler    | "\u{3164}"
  tag              | "\u{e0041}"
  control          | "\u{1}"
}

table Space | text: Str {
  plain     | " "
  no_break  | "\u{a0}"
  thin      | "\u{2009}"
  wide      | "\u{3000}"
  tab       | "\t"
  line      | "\n"
}

type Filler = unseen(Unseen) | space(Space)

fn gap(fillers: [Filler]) -> Text {
  fillers
    .map(filler => match filler {
      :unseen(it) => it.text
      :space(it) => it.text
    })
    .join("")
}

// It reads "Bézout ring" if there's a space between the words, and otherwise "Bézoutring".
data Spelling { before: List<Filler>, inside: Unseen?, between: List<Filler>, after: List<Filler> }

fn Spelling.text(self) -> Text {
  accented = if @inside is some(it) { "e{it.text}\u{301}" } else { "é" }
  "{gap(@before)}B{accented}zout{gap(@between)}ring{gap(@after)}"
}

fn Spelling.has_space(self) -> Bool { @between.any(filler => filler is :space(_)) }

type Kind = object | property

// With a number, it renames.
fn naming(kind: Kind, name: Str, number: Int? = none, description: Str = "") -> Edit {
  match kind {
    :object => :save_object(number.map(it => ObjectId(it)), name, description)
    :property => :save_property(number.map(it => PropertyId(it)), name, description)
  }
}

// What a browser has saved may have other clutter, which mustn't let more in.
fn start(is_cluttered: Bool) -> Notebook {
  if is_cluttered { shapes().edited(:save_object(none, "Do\u{ad}or", "")) } else { shapes() }
}

fn is_accepted(saved: Notebook, change: Edit) -> Bool {
  var catalog = json.decode<Catalog>(json.encode(saved))
  expect catalog.notebook == saved
  catalog.apply(change) catch _ { return false }
  true
}

fn opens(notebook: Notebook) -> Bool {
  _ = Catalog.open(notebook) catch _ { return false }
  true
}

test "a second name comes in just when it reads differently from the first" (
  kind: Kind,
  first: Spelling,
  second: Spelling,
  is_renaming: Bool,
  is_cluttered: Bool,
) {
  saved = start(is_cluttered).edited(naming(kind, first.text(), 1))
  change = naming(kind, second.text(), if is_renaming { 2 } else { none })
  is_different = first.has_space() != second.has_space()
  expect is_accepted(saved, change) == is_different
  if not is_cluttered { expect opens(saved.edited(change)) == is_different }
}

test "a name or a title with nothing to see never comes in" (
  fillers: List<Filler>,
  is_cluttered: Bool,
) {
  blank = gap(fillers)
  for change in [Edit.retitle(copy blank), naming(:object, blank), naming(:property, blank, 1)] {
    expect not is_accepted(start(is_cluttered), change) and not opens(shapes().edited(change))
  }
}

test "twins or a blank that a browser saved are read, and can be described or renamed" (
  kind: Kind,
  unseen: Unseen,
  is_blank: Bool,
) {
  name = if is_blank { "\u{200b}{unseen.text}\u{200b}" } else { "K{unseen.text}ite" }
  saved = shapes().edited(naming(kind, "Kite", 1)).edited(naming(kind, name, 2))
  expect not opens(saved)
  expect is_accepted(saved, naming(kind, "Kite", 1, "Described"))
  expect is_accepted(saved, naming(kind, name, 2, "Described"))
  expect not is_accepted(saved, naming(kind, "{name}\u{200b}", 2))
  expect is_accepted(saved, naming(kind, "Dart", 2))
    and opens(saved.edited(naming(kind, "Dart", 2)))
}

test "case only counts for objects, and different letters that look alike stay different" {
  kind = each(Kind.all)
  saved = shapes().edited(naming(kind, "A ring", 1))
  expect is_accepted(saved, naming(kind, "a  ring")) == (kind is :object)
  for name in ["\u{391} ring", "𝔸 ring", "Á ring"] { expect is_accepted(saved, naming(kind, name)) }
}
