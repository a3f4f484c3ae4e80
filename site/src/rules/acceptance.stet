// The lemmas that let `Catalog.apply` say which edits it accepts, in terms of the edit itself.
import ./catalog { is_consistent }
import ./effects { is_effect, is_stale }
import ./logic { PropertyId, World, fits, is_possible }
import ./notebook { Edit, Notebook, Object, ObjectId }
import ./well_formed {
  has_no_loose_ends, has_nothing_twice, has_sound_numbers, is_clear_object_name,
  is_clear_property_name, is_tidy, is_well_formed, is_well_formed_edit,
}

pub proof fn only_bad_edits_spoil(after: Notebook, before: Notebook, change: Edit) {
  require is_well_formed(before) and is_tidy(before)
  require is_effect(after, before, change) and not is_stale(before, change)
  claim (is_well_formed(after) and is_tidy(after)) == is_well_formed_edit(before, change) by {
    cases change
  }

  if change is :delete_property(id) { deleting_a_property_spoils_nothing(after, before, id) }
  if change is :save_object(_, _, _) | :save_property(_, _, _)
      and is_well_formed_edit(before, change) {
    a_free_name_spoils_nothing(after, before, change)
  }
}

proof fn deleting_a_property_spoils_nothing(after: Notebook, before: Notebook, id: PropertyId) {
  require is_well_formed(before) and is_tidy(before) and effects.deletes_property(after, before, id)
  claim is_well_formed(after) and is_tidy(after)

  prove has_sound_numbers(after)
  prove well_formed.are_different_questions(after.pinned)
  prove has_nothing_twice(after)
  prove has_no_loose_ends(after)
  prove is_tidy(after)
}

proof fn a_free_name_spoils_nothing(after: Notebook, before: Notebook, change: Edit) {
  require is_well_formed(before) and is_tidy(before) and is_effect(after, before, change)
  require change is :save_object(_, _, _) | :save_property(_, _, _)
    and is_well_formed_edit(before, change)
  claim is_well_formed(after) and is_tidy(after)

  prove has_sound_numbers(after)
  prove has_nothing_twice(after)
  prove has_no_loose_ends(after)
  prove every id, object in after.objects { is_clear_object_name(after, id, object.name) } by {
    cases change
  }

  prove every id, property in after.properties {
    is_clear_property_name(after, id, property.name)
  } by {
    cases change
  }

  prove is_tidy(after)
}

pub proof fn only_new_reasons_contradict(after: Notebook, before: Notebook, change: Edit) {
  require is_consistent(before) and is_effect(after, before, change)
  require change is not :enter(_, _) | :save_theorem(_, _)
  claim is_consistent(after)

  prove every id, now in after.objects { is_possible(after.theorems, now.facts()) } by {
    if now.entries.is_empty() {
      prove fits([], after.theorems, now.facts())
    } else {
      fewer_reasons_are_possible(after, before, now, before.objects[id])
    }
  }
}

// A world that fitted the old entries and theorems still fits those that are left.
proof fn fewer_reasons_are_possible(after: Notebook, before: Notebook, now: Object, was: Object) {
  require is_possible(before.theorems, was.facts())
  require every id, theorem in after.theorems { before.theorems.get(id) == theorem }
  require every entry in now.entries { was.entries.has(entry) }
  claim is_possible(after.theorems, now.facts())
}
