// The steps that Undo and Redo can take.
import extra/undo { History }
import ../rules/catalog { Catalog }
import ../rules/drafts { Cause }

// `edition` goes up when the catalog is replaced, so that Undo and Redo can tell such a step.
data Version { catalog: Catalog, edition: Int }

var history = History<Version>.new(max_steps: 100)
var edition = 0

pub live can_undo = @history.can_undo()
pub live can_redo = @history.can_redo()

pub fn record(take before: Catalog, cause: Cause) {
  @history.record(Version { catalog: before, edition: @edition })
  if cause is :replacement { @edition += 1 }
}

pub fn clear() { @history.clear() }

pub type Direction = undo | redo

// Takes one step from `now`. Returns the catalog that's there, and the cause that the step had.
pub fn step(direction: Direction, take now: Catalog) -> (Catalog, Cause)? {
  var version = Version { catalog: now, edition: @edition }
  has_moved = match direction {
    :undo => @history.undo(edit version)
    :redo => @history.redo(edit version)
  }

  if not has_moved { return none }
  cause: Cause = if version.edition == @edition { :own_edit } else { :replacement }
  @edition = version.edition
  (take version.catalog, cause)
}
