import widgets/toasts
import ../rules/changes { Changes }
import ../store

// Says `done` and what came of it, unless the browser couldn't save it.
pub fn report(done: Str, changes: Changes = Changes {}) {
  if store.is_unsaved {
    toasts.show("That's only in this tab. Download a copy before you close it.", kind: :error)
  } else {
    toasts.show(changes.report(done), kind: if changes.settled > 0 { :success } else { :info })
  }
}
