// Which of a file's objects and properties are ours too. Two catalogs number their things
// separately, so a number never makes a match.
import ./logic { PropertyId }
import ./merge_effects { is_matching, is_one_to_one }
import ./names { object_key, property_key }
import ./notebook { Notebook, ObjectId }

// Each leads from a number in the file to one of ours.
pub data Matches {
  properties: Map<PropertyId, PropertyId> = Map(),
  objects: Map<ObjectId, ObjectId> = Map(),
}

// The matches by name, and then those of `by_hand` that they leave room for.
pub fn find_matches(ours: Notebook, theirs: Notebook, by_hand: Matches) -> Matches {
  claim is_matching(result, ours, theirs, by_hand)

  Matches {
    properties: pair_up(property_keys(ours), property_keys(theirs), by_hand.properties),
    objects: pair_up(object_keys(ours), object_keys(theirs), by_hand.objects),
  }
}

fn property_keys(notebook: Notebook) -> Map<PropertyId, Text> {
  claim every id, _ in result { notebook.properties.has(id) }
  claim every id, it in notebook.properties { result.get(id) == property_key(it.name) }

  var keys = Map<PropertyId, Text>()
  for id, property in notebook.properties { keys[id] = property_key(property.name) }
  keys
}

fn object_keys(notebook: Notebook) -> Map<ObjectId, Text> {
  claim every id, _ in result { notebook.objects.has(id) }
  claim every id, it in notebook.objects { result.get(id) == object_key(it.name) }

  var keys = Map<ObjectId, Text>()
  for id, object in notebook.objects { keys[id] = object_key(object.name) }
  keys
}

fn pair_up<Id: Key + Copy>(
  ours: Map<Id, Text>,
  theirs: Map<Id, Text>,
  by_hand: Map<Id, Id>,
) -> Map<Id, Id> {
  claim is_one_to_one(result)
  claim every id, own in result {
    theirs.has(id) and ours.has(own) and (theirs[id] == ours[own] or by_hand.get(id) == own)
  }

  claim if are_different(ours) and are_different(theirs) {
    every id, key in theirs {
      every own, other in ours {
        if key == other { result.get(id) == own }
      }
    }
  }

  var pairs = Map<Id, Id>()
  for id, key in theirs {
    invariant every done, own in pairs {
      not _rest.has(done) and theirs.has(done) and ours.has(own) and theirs[done] == ours[own]
    }

    invariant if are_different(ours) and are_different(theirs) {
      every done, name in theirs {
        every own, other in ours {
          if name == other { _rest.has(done) or pairs.get(done) == own }
        }
      }
    }

    own = find_key(ours, key) else continue
    if is_free(pairs, own) { pairs[id] = own }
  }

  for id, own in by_hand {
    if theirs.has(id) and ours.has(own) and not pairs.has(id) and is_free(pairs, own) {
      pairs[id] = own
    }
  }

  pairs
}

spec fn are_different<Id: Key + Copy>(keys: Map<Id, Text>) -> Bool {
  every id, key in keys {
    every other_id, other in keys { id == other_id or key != other }
  }
}

fn find_key<Id: Key + Copy>(keys: Map<Id, Text>, wanted: Str) -> Id? {
  claim match result {
    none => every _, key in keys { key != wanted }
    some(id) => keys.get(id) == wanted
  }

  for id, key in keys {
    if key == wanted { return id }
  }

  none
}

// Whether nothing in the file matches this one of ours.
pub fn is_free<Id: Key + Copy>(pairs: Map<Id, Id>, own: Id) -> Bool {
  pairs.all((_, taken) => taken != own)
}
