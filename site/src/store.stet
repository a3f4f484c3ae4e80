// The catalog that the page shows, and the only ways to change it. Each of them catches up with the
// other tabs, checks the change against what the member has `seen`, saves it, and tells Undo and
// the waiting notes. What to say about it is left to the caller.
import ./rules/catalog { Catalog, Refusal }
import ./rules/changes { Changes, changes_between }
import ./rules/drafts { Cause }
import ./rules/merge { Choices, Obstacle, merge_as_seen }
import ./rules/notebook { Edit, Notebook }
import ./rules/redundancy { Redundancies, delete_as_seen }
import ./rules/stops { Stop }
import ./rules/unseen { Outdated, apply_as_seen }
import ./store/history { Direction }
import ./store/notes { waiting_notes }
import ./store/saving { saved_catalog }

// Another tab's save ends Undo, which would erase it.
live saved = saved_catalog(
  on.outside_change: @notes.follow(@notebook, :other_tab),
  on.other_save: history.clear(),
)

pub live catalog = @saved.catalog
pub live notebook = @catalog.notebook
pub live is_untouched = @saved.is_untouched
pub live is_unsaved = @saved.is_unsaved
pub live is_unreadable = @saved.is_unreadable
pub live notes = waiting_notes(@notebook)

// `decide` gives the edit once this tab has caught up, so a form can check itself against the
// newest catalog first.
pub fn apply<E>(decide: fn() -> Edit fails E | Stop, seen: Notebook) -> Changes
    fails E | Refusal | Stop {
  @saved.catch_up()
  change = decide()
  if @notes.stops(change) { fail Stop.entry_under_note }
  before = @saved.change(newest => apply_as_seen(edit newest, change, seen)) catch Outdated(_) {
    fail Stop.outdated_edit
  }

  finish_edit(before)
}

pub fn merge(theirs: Notebook, choices: Choices, seen: Notebook) -> Changes fails Stop {
  @saved.catch_up()
  before = @saved.change(
    newest => merge_as_seen(edit newest, theirs, choices, seen)
  ) catch failure {
    match failure {
      Outdated(_) => fail Stop.outdated_merge
      Obstacle(_) => panic("the preview found no obstacle")
    }
  }

  finish_edit(before)
}

pub fn delete_redundant(seen: Redundancies) -> Changes fails Stop {
  @saved.catch_up()
  before = @saved.change(newest => delete_as_seen(edit newest, seen)) catch Outdated(_) {
    fail Stop.outdated_deletion
  }

  finish_edit(before)
}

pub fn replace(next: Catalog, seen: Notebook) fails Stop {
  @saved.catch_up()
  if @saved.take_hidden_save() { fail Stop.hidden_save }
  if seen != @notebook { fail Stop.outdated_replacement }
  record_step(@saved.overwrite(next), :replacement)
}

// Returns false if there's no step to take.
pub fn undo_or_redo(direction: Direction) -> Bool {
  @saved.catch_up()
  (restored, cause) = history.step(direction, @catalog) else return false
  @saved.change(newest => newest = copy restored)
  @notes.follow(@notebook, cause)
  true
}

fn finish_edit(before: Catalog) -> Changes {
  record_step(before, :own_edit)
  changes_between(before, @catalog)
}

// An edit that changed nothing is no step for Undo. A replacement always is, since the notes go.
fn record_step(before: Catalog, cause: Cause) {
  if cause is :replacement or @notebook != before.notebook { history.record(before, cause) }
  @notes.follow(@notebook, cause)
}
