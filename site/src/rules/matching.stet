// Which of a file's objects and properties are ours too. Two catalogs number their things
// separately, so a number never makes a match.
import ./logic { PropertyId }
import ./names { object_key, property_key }
import ./notebook { Notebook, ObjectId }

// Each leads from a number in the file to one of ours.
pub data Matches {
  properties: Map<PropertyId, PropertyId> = Map(),
  objects: Map<ObjectId, ObjectId> = Map(),
}

// The matches by name, and then those of `by_hand` that they leave room for.
pub fn find_matches(ours: Notebook, theirs: Notebook, by_hand: Matches) -> Matches {
  Matches {
    properties: pair_up(property_keys(ours), property_keys(theirs), by_hand.properties),
    objects: pair_up(object_keys(ours), object_keys(theirs), by_hand.objects),
  }
}

fn property_keys(notebook: Notebook) -> Map<PropertyId, Text> {
  var keys = Map<PropertyId, Text>()
  for id, property in notebook.properties { keys[id] = property_key(property.name) }
  keys
}

fn object_keys(notebook: Notebook) -> Map<ObjectId, Text> {
  var keys = Map<ObjectId, Text>()
  for id, object in notebook.objects { keys[id] = object_key(object.name) }
  keys
}

fn pair_up<Id: Key + Copy>(
  ours: Map<Id, Text>,
  theirs: Map<Id, Text>,
  by_hand: Map<Id, Id>,
) -> Map<Id, Id> {
  var pairs = Map<Id, Id>()
  for id, key in theirs {
    own = find_key(ours, key) else continue
    if is_free(pairs, own) { pairs[id] = own }
  }

  for id, own in by_hand {
    if theirs.has(id) and ours.has(own) and not pairs.has(id) and is_free(pairs, own) {
      pairs[id] = own
    }
  }

  pairs
}

fn find_key<Id: Key + Copy>(keys: Map<Id, Text>, wanted: Str) -> Id? {
  for id, key in keys {
    if key == wanted { return id }
  }

  none
}

// Whether nothing in the file matches this one of ours.
pub fn is_free<Id: Key + Copy>(pairs: Map<Id, Id>, own: Id) -> Bool {
  pairs.all((_, taken) => taken != own)
}
