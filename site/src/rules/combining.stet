// Adds the ticked parts of a file to our notebook. The result may have a contradiction, and then
// it's only shown, and never saved.
import ./effects
import ./logic { Fact, PropertyId, Theorem, TheoremId, Theorems }
import ./matching { Matches }
import ./merge_effects {
  brings_entries, brings_object, brings_objects, brings_properties, brings_property,
  brings_question, brings_questions, brings_the_ticked, brings_theorem, brings_theorems,
  have_places, is_same_question, is_same_theorem, is_ticked_question, is_ticked_theorem,
  keeps_entries, keeps_objects, keeps_properties, keeps_theorems, leads_between, only_adds,
  stand_for,
}
import ./names { has_nothing_to_see }
import ./notebook {
  Entry, Notebook, Object, ObjectId, Problem, Property, Question, are_same_theorem, next_number,
}
import ./well_formed { has_sound_numbers }

// Something in the file, by the file's own numbers, so that its tick outlasts a change to our
// catalog. If we have the thing too, the tick is for its note or description.
pub type Item =
  | property(PropertyId)
  | object(ObjectId)
  | theorem(TheoremId)
  | fact(ObjectId, PropertyId)
  | question(Question)

pub type Places = Map<PropertyId, PropertyId>

// `places` says where each of the file's objects and properties is now, unless it was left out.
pub data Combined { notebook: Notebook, places: Matches }

pub fn combine(ours: Notebook, theirs: Notebook, matches: Matches, unticked: Set<Item>) -> Combined
    fails Problem {
  proved require has_sound_numbers(ours)
  proved require leads_between(matches.properties, theirs.properties, ours.properties)
  proved require leads_between(matches.objects, theirs.objects, ours.objects)
  claim if succeeds {
    only_adds(result.notebook, ours)
      and brings_the_ticked(result.notebook, ours, theirs, matches, unticked, result.places)
  }

  var both = copy ours
  properties = add_properties(
    edit both.properties,
    edit both.last_property,
    theirs,
    matches.properties,
    unticked,
  )
  objects = add_objects(
    edit both.objects,
    edit both.last_object,
    theirs,
    matches.objects,
    unticked,
    properties,
  )
  add_theorems(edit both.theorems, edit both.last_theorem, theirs, unticked, properties)
  add_questions(edit both.pinned, theirs, unticked, properties)
  Combined { notebook: both, places: Matches { properties, objects } }
}

fn add_properties(
  edit properties: Map<PropertyId, Property>,
  edit last: Int,
  theirs: Notebook,
  matches: Places,
  unticked: Set<Item>,
) -> Places {
  proved require every id, _ in properties { Int(id) <= last }
  proved require leads_between(matches, theirs.properties, properties)
  claim if succeeds {
    keeps_properties(properties, old properties)
      and brings_properties(properties, old properties, theirs, matches, unticked, result)
  }

  var places = Places()
  for id, property in theirs.properties {
    invariant old last <= last and every own, _ in properties { Int(own) <= last }
    invariant keeps_properties(properties, old properties)
    invariant leads_between(places, theirs.properties, properties)
    invariant every done, place in places {
      not _rest.has(done) and (matches.get(done) == place or Int(place) > old last)
    }

    invariant every done, it in theirs.properties {
      _rest.has(done)
        or brings_property(done, it, properties, old properties, matches, unticked, places)
    }

    invariant every own, now in properties {
      (old properties).get(own) == now or any _, place in places { place == own }
    }

    is_ticked = not unticked.has(:property(id))
    if matches.get(id) is some(own) {
      edit ours = properties[own]
      if is_ticked {
        ours.description = filled(ours.description, property.description)
      }

      places[id] = own
    } else if is_ticked {
      last = next_number(last)
      properties[PropertyId(last)] = property
      places[id] = PropertyId(last)
    }
  }

  places
}

fn add_objects(
  edit objects: Map<ObjectId, Object>,
  edit last: Int,
  theirs: Notebook,
  matches: Map<ObjectId, ObjectId>,
  unticked: Set<Item>,
  properties: Places,
) -> Map<ObjectId, ObjectId> {
  proved require every id, _ in objects { Int(id) <= last }
  proved require leads_between(matches, theirs.objects, objects)
  claim if succeeds {
    keeps_objects(objects, old objects)
      and brings_objects(objects, old objects, theirs, matches, unticked, result, properties)
  }

  var places = Map<ObjectId, ObjectId>()
  for id, object in theirs.objects {
    invariant old last <= last and every own, _ in objects { Int(own) <= last }
    invariant keeps_objects(objects, old objects)
    invariant leads_between(places, theirs.objects, objects)
    invariant every done, place in places {
      not _rest.has(done) and (matches.get(done) == place or Int(place) > old last)
    }

    invariant every done, it in theirs.objects {
      _rest.has(done)
        or brings_object(done, it, objects, old objects, matches, unticked, places, properties)
    }

    invariant every own, now in objects {
      (old objects).get(own) == now or any _, place in places { place == own }
    }

    is_ticked = not unticked.has(:object(id))
    if matches.get(id) is some(own) {
      edit ours = objects[own]
      if is_ticked {
        ours.description = filled(ours.description, object.description)
      }

      ours.entries = joined(ours.entries, id, object.entries, unticked, properties)
      places[id] = own
    } else if is_ticked {
      last = next_number(last)
      objects[ObjectId(last)] = Object {
        ..object,
        entries: joined([], id, object.entries, unticked, properties),
      }

      places[id] = ObjectId(last)
    }
  }

  places
}

// A yes against our no goes in beside it, where it shows as a contradiction.
fn joined(
  ours: [Entry],
  id: ObjectId,
  theirs: [Entry],
  unticked: Set<Item>,
  places: Places,
) -> List<Entry> {
  claim keeps_entries(result, ours) and brings_entries(result, ours, id, theirs, unticked, places)

  var entries: List<Entry> = ours
  for at, entry in theirs {
    invariant keeps_entries(entries, ours)
    invariant brings_entries(entries, ours, id, theirs[..at], unticked, places)

    if unticked.has(:fact(id, entry.fact.property)) { continue }
    fact = placed_fact(entry.fact, places) else continue
    if entries.find_where(it => it.fact == fact) is some(own) {
      entries[own].note = filled(entries[own].note, entry.note)
    } else {
      entries.push(Entry { fact, note: entry.note })
    }
  }

  entries
}

fn add_theorems(
  edit theorems: Theorems,
  edit last: Int,
  theirs: Notebook,
  unticked: Set<Item>,
  places: Places,
) {
  proved require every id, _ in theorems { Int(id) <= last }
  claim if succeeds {
    keeps_theorems(theorems, old theorems)
      and brings_theorems(theorems, old theorems, theirs, unticked, places)
  }

  for id, stated in theirs.theorems {
    invariant every own, _ in theorems { Int(own) <= last }
    invariant every done, it in theirs.theorems {
      _rest.has(done) or unticked.has(:theorem(done)) or brings_theorem(theorems, it, places)
    }

    invariant every own, now in theorems {
      (old theorems).get(own) == now or is_ticked_theorem(now, theirs, unticked, places)
    }

    if unticked.has(:theorem(id)) { continue }
    theorem = placed_theorem(stated, places) else continue
    if find_theorem(theorems, theorem) is some(own) {
      edit ours = theorems[own]
      ours.note = filled(ours.note, theorem.note)
    } else {
      last = next_number(last)
      theorems[TheoremId(last)] = theorem
    }
  }
}

fn add_questions(
  edit pinned: List<Question>,
  theirs: Notebook,
  unticked: Set<Item>,
  places: Places,
) {
  claim every question in old pinned { pinned.has(question) }
  claim brings_questions(pinned, old pinned, theirs, unticked, places)

  for at, asked in theirs.pinned {
    invariant every it in theirs.pinned[..at] {
      unticked.has(:question(it)) or brings_question(pinned, it, places)
    }

    if unticked.has(:question(asked)) { continue }
    question = placed_question(asked, places) else continue
    if not pinned.any(own => own.is_same_as(question)) { pinned.push(question) }
  }
}

pub fn fills(ours: Str, theirs: Str) -> Bool {
  has_nothing_to_see(ours) and not has_nothing_to_see(theirs)
}

fn filled(ours: Str, theirs: Str) -> Text {
  if fills(ours, theirs) { theirs } else { ours }
}

pub fn find_theorem(theorems: Theorems, wanted: Theorem) -> TheoremId? {
  claim if result is some(id) {
    theorems.get(id) is some(it) and effects.say_the_same(it, wanted)
  }

  for id, theorem in theorems {
    if are_same_theorem(theorem, wanted) { return id }
  }

  none
}

// These three put something of the file's in our numbers. If one of its properties has no place,
// it's left out whole, since with just a premise dropped a theorem would say more than it did.
pub fn placed_fact(fact: Fact, places: Places) -> Fact? {
  Fact { property: try places.get(fact.property), holds: fact.holds }
}

pub fn placed_theorem(theorem: Theorem, places: Places) -> Theorem? {
  claim (result is not none)
    == (have_places(theorem.premises, places) and places.has(theorem.conclusion))
  claim if result is some(it) {
    is_same_theorem(it, theorem, places) and it.note == theorem.note
  }

  Theorem {
    premises: try placed(theorem.premises, places),
    conclusion: try places.get(theorem.conclusion),
    note: theorem.note,
  }
}

pub fn placed_question(question: Question, places: Places) -> Question? {
  claim (result is not none)
    == (have_places(question.has, places) and have_places(question.lacks, places))
  claim if result is some(it) { is_same_question(it, question, places) }

  Question { has: try placed(question.has, places), lacks: try placed(question.lacks, places) }
}

fn placed(ids: [PropertyId], places: Places) -> List<PropertyId>? {
  claim (result is not none) == have_places(ids, places)
  claim if result is some(it) { stand_for(it, ids, places) }

  if ids.all(id => places.has(id)) { ids.map(id => places[id]) } else { none }
}
