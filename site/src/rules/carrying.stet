// Carries a member's choices for a merge over another tab's change to our catalog.
import ./logic { PropertyId }
import ./matching { Matches, find_matches }
import ./merge { Choices }
import ./names { object_key, property_key }
import ./notebook { Notebook, ObjectId }
import ./preview { Line, Preview }
import ./unseen { is_only }

pub fn carried_over(choices: Choices, theirs: Notebook, seen: Notebook, now: Notebook) -> Choices {
  var by_hand = Matches {}
  for id, own in choices.by_hand.properties {
    if property_now(own, seen, now) is some(it) { by_hand.properties[id] = it }
  }

  for id, own in choices.by_hand.objects {
    if object_now(own, seen, now) is some(it) { by_hand.objects[id] = it }
  }

  allowed = find_matches(now, theirs, by_hand)
  by_hand.properties.retain((id, own) => allowed.properties.get(id) == own)
  by_hand.objects.retain((id, own) => allowed.objects.get(id) == own)

  // What was left out with an unticked object or property mustn't slip in once we have that too.
  var unticked = copy choices.unticked
  was_left_out = Set.of(
    lines(seen, theirs, choices.by_hand)
      .filter(it => it.is_left_out(choices.unticked))
      .map(it => copy it.item)
  )
  for line in lines(now, theirs, by_hand) {
    if was_left_out.has(line.item) and not line.is_left_out(choices.unticked) {
      unticked.add(line.item)
    }
  }

  Choices { by_hand, unticked }
}

fn lines(ours: Notebook, theirs: Notebook, by_hand: Matches) -> List<Line> {
  Preview(ours, theirs, find_matches(ours, theirs, by_hand)).lines()
}

// A number may have come to mean something else, so a match goes by the name that was picked. A new
// name is only taken for a renaming if nothing else has changed.
fn property_now(id: PropertyId, seen: Notebook, now: Notebook) -> PropertyId? {
  if now.properties.get(id) is some(it)
      and is_only(:save_property(id, it.name, it.description), seen, now) {
    return id
  }

  key = property_key(seen.properties[id].name)
  now.properties.keys().first_where(it => property_key(now.properties[it].name) == key)
}

fn object_now(id: ObjectId, seen: Notebook, now: Notebook) -> ObjectId? {
  if now.objects.get(id) is some(it)
      and is_only(:save_object(id, it.name, it.description), seen, now) {
    return id
  }

  key = object_key(seen.objects[id].name)
  now.objects.keys().first_where(it => object_key(now.objects[it].name) == key)
}
