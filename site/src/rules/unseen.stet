// A form may stay open while another tab changes the catalog, or opens a different one. An edit is
// therefore made against `seen`, which is the notebook as the member saw it when they began.
import ./catalog { Catalog, Refusal, is_consistent, is_shown_in_full }
import ./effects { is_effect }
import ./logic { PropertyId, TheoremId }
import ./notebook { Edit, Entry, Notebook, Object, ObjectId }
import ./well_formed { is_tidy, is_well_formed_edit }

pub data Outdated {}

pub fn apply_as_seen(edit catalog: Catalog, change: Edit, seen: Notebook) fails Refusal | Outdated {
  claim if fails {
    identical(catalog, old catalog)
  } else {
    is_effect(catalog.notebook, old catalog.notebook, change)
  }

  claim keeps_the_unseen(catalog.notebook, old catalog.notebook, seen)
  claim if identical(seen, old catalog.notebook) { never fails Outdated {} }

  // Any other refusal is one that `Catalog.apply` may make.
  claim if is_tidy(old catalog.notebook) and (fails Refusal.problem(_)) {
    not is_well_formed_edit(old catalog.notebook, change)
  }

  claim if fails Refusal.contradiction(found) {
    is_effect(found.notebook, old catalog.notebook, change)
      and not is_consistent(found.notebook)
      and is_shown_in_full(found)
      and change is :enter(_, _) | :save_theorem(_, _)
  }

  if is_outdated(change, seen, catalog.notebook) { fail Outdated {} }
  catalog.apply(change)
}

// Each thing in `before` is still there, unless the member had seen it just as it was.
spec fn keeps_the_unseen(after: Notebook, before: Notebook, seen: Notebook) -> Bool {
  (after.title == before.title or seen.title == before.title)
    and (every id, property in before.properties {
      after.properties.get(id) == property or seen.properties.get(id) == property
    })
    and (every id, theorem in before.theorems {
      after.theorems.get(id) == theorem or seen.theorems.get(id) == theorem
    })
    and (every id, object in before.objects {
      (has_heading(after, id, object) or has_heading(seen, id, object))
        and every entry in object.entries {
          has_entry(after, id, entry) or has_entry(seen, id, entry)
        }
    })
    and (every question in before.pinned {
      after.pinned.has(question) or seen.pinned.has(question)
    })
}

spec fn has_heading(notebook: Notebook, id: ObjectId, object: Object) -> Bool {
  notebook.objects.get(id) is some(it)
    and it.name == object.name
    and it.description == object.description
}

spec fn has_entry(notebook: Notebook, id: ObjectId, entry: Entry) -> Bool {
  notebook.objects.get(id) is some(it) and it.entries.has(entry)
}

// What the edit would replace or delete has changed, or a number in it now stands for another name.
fn is_outdated(change: Edit, seen: Notebook, now: Notebook) -> Bool {
  match change {
    :retitle(_) => seen.title != now.title
    :save_object(none, _, _) | :save_property(none, _, _) => false
    :save_object(some(id), _, _) => seen.objects.get(id)?.name != now.objects.get(id)?.name
      or seen.objects.get(id)?.description != now.objects.get(id)?.description
    :delete_object(id) => seen.objects.get(id) != now.objects.get(id)
    :save_property(some(id), _, _) => seen.properties.get(id) != now.properties.get(id)
    :delete_property(id) =>
      seen.properties.get(id) != now.properties.get(id) or has_new_uses(id, seen, now)
    :save_theorem(id, theorem) => (id is some(known) and has_theorem_changed(known, seen, now))
      or is_any_renamed(theorem.properties(), seen, now)
    :delete_theorem(id) => has_theorem_changed(id, seen, now)
    :enter(id, entry) => has_cell_changed(id, entry.fact.property, seen, now)
    :retract(id, property) => has_cell_changed(id, property, seen, now)
    :pin(question) => is_any_renamed(question.has + question.lacks, seen, now)
    :unpin(question) => is_any_renamed(question.has + question.lacks, seen, now)
      or now.pinned.any(it => it.is_same_as(question) and not seen.pinned.has(it))
  }
}

fn has_new_uses(property: PropertyId, seen: Notebook, now: Notebook) -> Bool {
  now.theorems.any((id, it) => it.mentions(property) and seen.theorems.get(id) != it)
    or now.objects.any((id, it) => it.entry(property) != seen.objects.get(id)?.entry(property))
    or now.pinned.any(it => it.mentions(property) and not seen.pinned.has(it))
}

fn has_theorem_changed(id: TheoremId, seen: Notebook, now: Notebook) -> Bool {
  theorem = now.theorems.get(id) else return seen.theorems.has(id)
  seen.theorems.get(id) != theorem or is_any_renamed(theorem.properties(), seen, now)
}

fn has_cell_changed(id: ObjectId, property: PropertyId, seen: Notebook, now: Notebook) -> Bool {
  not is_same_cell(id, property, seen, now)
    or seen.objects.get(id)?.entry(property) != now.objects.get(id)?.entry(property)
}

// Another tab doesn't say what it did. A new name at one of the numbers may be a new thing, and a
// new title or description may be another catalog's, unless it's all that has changed.
pub fn is_same_cell(id: ObjectId, property: PropertyId, seen: Notebook, now: Notebook) -> Bool {
  claim if result {
    seen.objects.get(id)?.name == now.objects.get(id)?.name
      and seen.properties.get(property)?.name == now.properties.get(property)?.name
  }

  claim if identical(seen, now) { result }

  if seen.objects.get(id)?.name != now.objects.get(id)?.name { return false }
  if seen.properties.get(property)?.name != now.properties.get(property)?.name { return false }
  if seen.title != now.title { return is_only(:retitle(now.title), seen, now) }
  if now.objects.get(id) is some(it) and seen.objects.get(id)?.description != it.description {
    return is_only(:save_object(id, it.name, it.description), seen, now)
  }

  if now.properties.get(property) is some(it)
      and seen.properties.get(property)?.description != it.description {
    return is_only(:save_property(property, it.name, it.description), seen, now)
  }

  true
}

pub fn is_only(change: Edit, seen: Notebook, now: Notebook) -> Bool {
  (seen.edited(change) catch _ { return false }) == now
}

// A property that's newer than `seen` can only have been picked by its present name.
fn is_any_renamed(ids: [PropertyId], seen: Notebook, now: Notebook) -> Bool {
  ids.any(id => seen.properties.get(id) is some(was) and now.properties.get(id)?.name != was.name)
}
