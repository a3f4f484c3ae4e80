// What a file has that our catalog doesn't, in words.
import ./combining { Item, fills, find_theorem, placed_fact, placed_question, placed_theorem }
import ./logic { PropertyId }
import ./matching { Matches, is_free }
import ./names { has_nothing_to_see, object_key, property_key }
import ./notebook { Entry, Notebook, ObjectId }
import ./wording { fact_text, question_text, theorem_text, with_and }

// A note here may be a description too.
pub type News = new(note: Text) | fills(note: Text) | differs(ours: Text, theirs: Text) | same

// `needs` has the new object and properties that it mentions. `alias` is the file's name for
// something that's matched by hand.
pub data Line {
  key item: Item,
  text: Text,
  news: News,
  needs: List<Item> = [],
  alias: Text? = none,
}

// One of our objects or properties that nothing in the file matches.
pub data Candidate { number: Int, name: Text }

pub data Group { object: Line, facts: List<Line> }

pub data Preview {
  properties: List<Line>,
  theorems: List<Line>,
  questions: List<Line>,
  objects: List<Group>,
  free_properties: List<Candidate>,
  free_objects: List<Candidate>,
}

pub fn Preview.new(ours: Notebook, theirs: Notebook, matches: Matches) -> Preview {
  file = with_our_names(ours, theirs, matches)
  Preview {
    properties: property_lines(ours, theirs, matches).filter(is_listed),
    theorems: theorem_lines(ours, file, matches).filter(is_listed),
    questions: question_lines(ours, file, matches).filter(is_listed),
    objects: file.objects.keys()
      .map(id => group(ours, file, matches, id, theirs.objects[id].name))
      .filter(it => is_listed(it.object) or not it.facts.is_empty()),
    free_properties: ours.properties
      .filter((id, _) => is_free(matches.properties, id))
      .map((id, it) => Candidate { number: Int(id), name: it.name }),
    free_objects: ours.objects
      .filter((id, _) => is_free(matches.objects, id))
      .map((id, it) => Candidate { number: Int(id), name: it.name }),
  }
}

// A match by hand keeps its line, where it can be taken back.
fn is_listed(line: Line) -> Bool { line.news is not :same or line.alias is not none }

fn with_our_names(ours: Notebook, theirs: Notebook, matches: Matches) -> Notebook {
  var file = copy theirs
  for id, own in matches.properties { file.properties[id].name = ours.properties[own].name }
  for id, own in matches.objects { file.objects[id].name = ours.objects[own].name }
  file
}

fn property_lines(ours: Notebook, theirs: Notebook, matches: Matches) -> List<Line> {
  theirs.properties.map((id, property) => {
    own = matches.properties.get(id).map(it => copy ours.properties[it])
    name = own?.name else property.name
    Line {
      item: :property(id),
      text: name,
      news: compare(own?.description, property.description),
      alias: if property_key(name) != property_key(property.name) { property.name } else { none },
    }
  })
}

fn theorem_lines(ours: Notebook, file: Notebook, matches: Matches) -> List<Line> {
  file.theorems.map((id, theorem) => {
    own = match placed_theorem(theorem, matches.properties) {
      some(it) => find_theorem(ours.theorems, it).map(twin => copy ours.theorems[twin].note)
      none => none
    }

    Line {
      item: :theorem(id),
      text: theorem_text(file, theorem),
      news: compare(own, theorem.note),
      needs: new_among(theorem.properties(), matches),
    }
  })
}

fn question_lines(ours: Notebook, file: Notebook, matches: Matches) -> List<Line> {
  file.pinned.map(question => {
    is_ours = placed_question(question, matches.properties) is some(it) and ours.is_pinned(it)
    Line {
      item: :question(question),
      text: question_text(file, question),
      news: if is_ours { :same } else { :new("") },
      needs: new_among(question.has + question.lacks, matches),
    }
  })
}

fn group(ours: Notebook, file: Notebook, matches: Matches, id: ObjectId, their_name: Str) -> Group {
  object = file.objects[id]
  own = matches.objects.get(id).map(it => copy ours.objects[it])
  needs: List<Item> = if own is none { [:object(id)] } else { [] }
  facts = object.entries.map(entry => {
    fact = placed_fact(entry.fact, matches.properties)
    Line {
      item: :fact(id, entry.fact.property),
      text: fact_text(file, entry.fact),
      news: compare(own?.entries.first_where(it => fact == it.fact)?.note, entry.note),
      needs: needs + new_among([entry.fact.property], matches),
    }
  })

  Group {
    object: Line {
      item: :object(id),
      text: object.name,
      news: compare(own?.description, object.description),
      alias: if object_key(object.name) != object_key(their_name) { their_name } else { none },
    },
    facts: facts.filter(is_listed),
  }
}

fn new_among(ids: [PropertyId], matches: Matches) -> List<Item> {
  ids.filter(id => not matches.properties.has(id)).map(id => Item.property(id))
}

// `own` is our note on the thing, or none if we don't have the thing.
fn compare(own: Text?, theirs: Str) -> News {
  ours = own else return :new(theirs)
  if ours == theirs or has_nothing_to_see(theirs) { return :same }
  if fills(ours, theirs) { :fills(theirs) } else { :differs(ours, theirs) }
}

pub fn Line.is_addition(self) -> Bool { @news is :new(_) | :fills(_) }

pub fn Line.is_left_out(self, unticked: Set<Item>) -> Bool { @needs.any(it => unticked.has(it)) }

pub fn Line.is_ticked(self, unticked: Set<Item>) -> Bool {
  @is_addition() and not unticked.has(@item) and not @is_left_out(unticked)
}

pub fn Preview.lines(self) -> List<Line> {
  @properties + @theorems + @questions + @objects.flat_map(it => [copy it.object] + it.facts)
}

table Kind    | one: Str          | many: Str {
  property    | "property"        | "properties"
  theorem     | "theorem"         | "theorems"
  object      | "object"          | "objects"
  fact        | "fact"            | "facts"
  question    | "pinned question" | "pinned questions"
  note        | "note"            | "notes"
  description | "description"     | "descriptions"
}

table kind_of(item: Item, news: News) -> Kind? {
  :property(_)               | :new(_)   => :property
  :theorem(_)                | :new(_)   => :theorem
  :object(_)                 | :new(_)   => :object
  :fact(_, _)                | :new(_)   => :fact
  :question(_)               | :new(_)   => :question
  :property(_) or :object(_) | :fills(_) => :description
  _                          | :fills(_) => :note
  _                          | _         => none
}

// Counts the additions among the lines, as in "1 object and 3 facts".
pub fn additions_text(lines: [Line]) -> Text {
  with_and(Kind.all.filter_map(kind => {
    count = lines.count(line => kind_of(line.item, line.news) == kind)
    if count > 0 { count.with_noun(kind.one, kind.many) } else { none }
  }))
}
