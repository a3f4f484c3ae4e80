// What a merge has to do to a notebook, and what it has to leave alone. This is the standard that
// matching.stet and combining.stet are proved against, so it calls none of their code.
import ./combining { Item, Places }
import ./logic { PropertyId, Theorem, Theorems }
import ./matching { Matches }
import ./names { has_nothing_to_see, object_key, property_key }
import ./notebook { Entry, Notebook, Object, ObjectId, Property, Question }
import ./well_formed { has_clear_names }

type Properties = Map<PropertyId, Property>
type Objects = Map<ObjectId, Object>

// All that had been entered is still there, with its number. Only an empty note may have changed.
pub spec fn only_adds(after: Notebook, before: Notebook) -> Bool {
  after.title == before.title
    and keeps_properties(after.properties, before.properties)
    and keeps_objects(after.objects, before.objects)
    and keeps_theorems(after.theorems, before.theorems)
    and every question in before.pinned { after.pinned.has(question) }
}

pub spec fn keeps_properties(after: Properties, before: Properties) -> Bool {
  every id, was in before {
    after.get(id) is some(now)
      and now.name == was.name
      and keeps_note(now.description, was.description)
  }
}

pub spec fn keeps_objects(after: Objects, before: Objects) -> Bool {
  every id, was in before {
    after.get(id) is some(now)
      and now.name == was.name
      and keeps_note(now.description, was.description)
      and keeps_entries(now.entries, was.entries)
  }
}

pub spec fn keeps_entries(after: [Entry], before: [Entry]) -> Bool {
  every was in before {
    any now in after { now.fact == was.fact and keeps_note(now.note, was.note) }
  }
}

pub spec fn keeps_theorems(after: Theorems, before: Theorems) -> Bool {
  every id, was in before {
    after.get(id) is some(now)
      and now.premises == was.premises
      and now.conclusion == was.conclusion
      and keeps_note(now.note, was.note)
  }
}

spec fn keeps_note(now: Str, was: Str) -> Bool { now == was or has_nothing_to_see(was) }

// Things with the same name match. Any other match was made by hand, and none of ours has two.
pub spec fn is_matching(
  matches: Matches,
  ours: Notebook,
  theirs: Notebook,
  by_hand: Matches,
) -> Bool {
  is_one_to_one(matches.properties)
    and is_one_to_one(matches.objects)
    and (every id, own in matches.properties {
      theirs.properties.get(id) is some(it)
        and ours.properties.get(own) is some(other)
        and (property_key(it.name) == property_key(other.name) or by_hand.properties.get(id) == own)
    })
    and (every id, own in matches.objects {
      theirs.objects.get(id) is some(it)
        and ours.objects.get(own) is some(other)
        and (object_key(it.name) == object_key(other.name) or by_hand.objects.get(id) == own)
    })
    and if has_clear_names(ours) and has_clear_names(theirs) {
      (every id, it in theirs.properties {
        every own, other in ours.properties {
          if property_key(it.name) == property_key(other.name) { matches.properties.get(id) == own }
        }
      })
        and (every id, it in theirs.objects {
          every own, other in ours.objects {
            if object_key(it.name) == object_key(other.name) { matches.objects.get(id) == own }
          }
        })
    }
}

pub spec fn is_one_to_one<Id: Key + Copy>(pairs: Map<Id, Id>) -> Bool {
  every id, own in pairs {
    every other_id, other in pairs { id == other_id or own != other }
  }
}

pub spec fn leads_between<Id: Key + Copy, T: Any>(
  pairs: Map<Id, Id>,
  from: Map<Id, T>,
  to: Map<Id, T>,
) -> Bool {
  is_one_to_one(pairs) and every id, own in pairs { from.has(id) and to.has(own) }
}

// All that's ticked has come in, saying just what it said in the file, and nothing else has.
// `places` leads from the file's numbers to those in `after`.
pub spec fn brings_the_ticked(
  after: Notebook,
  ours: Notebook,
  theirs: Notebook,
  matches: Matches,
  unticked: Set<Item>,
  places: Matches,
) -> Bool {
  brings_properties(
    after.properties, ours.properties, theirs, matches.properties, unticked, places.properties,
  )
    and brings_objects(
      after.objects, ours.objects, theirs, matches.objects, unticked, places.objects,
      places.properties,
    )
    and brings_theorems(after.theorems, ours.theorems, theirs, unticked, places.properties)
    and brings_questions(after.pinned, ours.pinned, theirs, unticked, places.properties)
}

pub spec fn brings_properties(
  after: Properties,
  ours: Properties,
  theirs: Notebook,
  matches: Places,
  unticked: Set<Item>,
  places: Places,
) -> Bool {
  leads_between(places, theirs.properties, after)
    and (every id, it in theirs.properties {
      brings_property(id, it, after, ours, matches, unticked, places)
    })
    and (every id, now in after {
      ours.get(id) == now or any _, place in places { place == id }
    })
}

pub spec fn brings_property(
  id: PropertyId,
  theirs: Property,
  after: Properties,
  ours: Properties,
  matches: Places,
  unticked: Set<Item>,
  places: Places,
) -> Bool {
  is_ticked = not unticked.has(:property(id))
  if matches.get(id) is some(own) {
    places.get(id) == own
      and ours.get(own) is some(was)
      and after.get(own) is some(now)
      and is_description(now.description, was.description, theirs.description, is_ticked)
  } else if is_ticked {
    places.get(id) is some(place) and not ours.has(place) and after.get(place) == theirs
  } else {
    not places.has(id)
  }
}

pub spec fn brings_objects(
  after: Objects,
  ours: Objects,
  theirs: Notebook,
  matches: Map<ObjectId, ObjectId>,
  unticked: Set<Item>,
  places: Map<ObjectId, ObjectId>,
  properties: Places,
) -> Bool {
  leads_between(places, theirs.objects, after)
    and (every id, it in theirs.objects {
      brings_object(id, it, after, ours, matches, unticked, places, properties)
    })
    and (every id, now in after {
      ours.get(id) == now or any _, place in places { place == id }
    })
}

pub spec fn brings_object(
  id: ObjectId,
  theirs: Object,
  after: Objects,
  ours: Objects,
  matches: Map<ObjectId, ObjectId>,
  unticked: Set<Item>,
  places: Map<ObjectId, ObjectId>,
  properties: Places,
) -> Bool {
  is_ticked = not unticked.has(:object(id))
  if matches.get(id) is some(own) {
    places.get(id) == own
      and ours.get(own) is some(was)
      and after.get(own) is some(now)
      and is_description(now.description, was.description, theirs.description, is_ticked)
      and brings_entries(now.entries, was.entries, id, theirs.entries, unticked, properties)
  } else if is_ticked {
    places.get(id) is some(place)
      and not ours.has(place)
      and after.get(place) is some(now)
      and now.name == theirs.name
      and now.description == theirs.description
      and brings_entries(now.entries, [], id, theirs.entries, unticked, properties)
  } else {
    not places.has(id)
  }
}

spec fn is_description(now: Str, ours: Str, theirs: Str, is_ticked: Bool) -> Bool {
  now
    == if is_ticked and has_nothing_to_see(ours) and not has_nothing_to_see(theirs) {
      theirs
    } else {
      ours
    }
}

pub spec fn brings_entries(
  after: [Entry],
  ours: [Entry],
  id: ObjectId,
  theirs: [Entry],
  unticked: Set<Item>,
  places: Places,
) -> Bool {
  opaque

  (every it in theirs {
    if not unticked.has(:fact(id, it.fact.property)) and places.has(it.fact.property) {
      any now in after {
        is_same_answer(now, it, places) and has_a_note(now.note, it.note)
      }
    }
  })
    and (every now in after {
      ours.has(now) or any it in theirs {
        not unticked.has(:fact(id, it.fact.property))
          and is_same_answer(now, it, places)
          and now.note == it.note
      }
    })
}

spec fn is_same_answer(now: Entry, theirs: Entry, places: Places) -> Bool {
  places.get(theirs.fact.property) == now.fact.property and now.fact.holds == theirs.fact.holds
}

// It may be ours, which stays.
pub spec fn has_a_note(now: Str, theirs: Str) -> Bool {
  has_nothing_to_see(theirs) or not has_nothing_to_see(now)
}

pub spec fn brings_theorems(
  after: Theorems,
  ours: Theorems,
  theirs: Notebook,
  unticked: Set<Item>,
  places: Places,
) -> Bool {
  (every id, it in theirs.theorems {
    unticked.has(:theorem(id)) or brings_theorem(after, it, places)
  })
    and (every number, now in after {
      ours.get(number) == now or is_ticked_theorem(now, theirs, unticked, places)
    })
}

pub spec fn brings_theorem(after: Theorems, theirs: Theorem, places: Places) -> Bool {
  if have_places(theirs.premises, places) and places.has(theirs.conclusion) {
    any _, now in after {
      is_same_theorem(now, theirs, places) and has_a_note(now.note, theirs.note)
    }
  }
}

pub spec fn is_ticked_theorem(
  now: Theorem,
  theirs: Notebook,
  unticked: Set<Item>,
  places: Places,
) -> Bool {
  any id, it in theirs.theorems {
    not unticked.has(:theorem(id)) and is_same_theorem(now, it, places) and now.note == it.note
  }
}

pub spec fn is_same_theorem(now: Theorem, theirs: Theorem, places: Places) -> Bool {
  places.get(theirs.conclusion) == now.conclusion
    and stand_for(now.premises, theirs.premises, places)
}

pub spec fn brings_questions(
  after: [Question],
  ours: [Question],
  theirs: Notebook,
  unticked: Set<Item>,
  places: Places,
) -> Bool {
  (every it in theirs.pinned {
    unticked.has(:question(it)) or brings_question(after, it, places)
  })
    and (every now in after {
      ours.has(now) or is_ticked_question(now, theirs, unticked, places)
    })
}

pub spec fn brings_question(after: [Question], theirs: Question, places: Places) -> Bool {
  if have_places(theirs.has, places) and have_places(theirs.lacks, places) {
    any now in after { is_same_question(now, theirs, places) }
  }
}

pub spec fn is_ticked_question(
  now: Question,
  theirs: Notebook,
  unticked: Set<Item>,
  places: Places,
) -> Bool {
  any it in theirs.pinned {
    not unticked.has(:question(it)) and is_same_question(now, it, places)
  }
}

pub spec fn is_same_question(now: Question, theirs: Question, places: Places) -> Bool {
  stand_for(now.has, theirs.has, places) and stand_for(now.lacks, theirs.lacks, places)
}

pub spec fn have_places(theirs: [PropertyId], places: Places) -> Bool {
  every id in theirs { places.has(id) }
}

// None of the file's properties has been dropped, and no other has joined them.
pub spec fn stand_for(now: [PropertyId], theirs: [PropertyId], places: Places) -> Bool {
  (every id in theirs { places.get(id) is some(place) and now.has(place) })
    and (every place in now {
      any id in theirs { places.get(id) == place }
    })
}
