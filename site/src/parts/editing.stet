// How a form or a button makes an edit, and tells the member how it went.
import widgets/toasts
import ../rules/catalog { Refusal }
import ../rules/notebook { Edit, Notebook }
import ../rules/stops { Stop }
import ../store
import ./refusal { refuse_edit }
import ./reports { report }

// A form isn't filled in well enough to make an edit of.
pub data Incomplete { reason: Text }

pub fn Incomplete.new(reason: Str) -> Incomplete { Incomplete { reason } }

// What a form saves through. `seen` is the notebook as the form opened, or as its last Save was
// stopped or refused.
pub helper form_editor() {
  pub var seen = copy store.notebook

  // If the edit isn't made, returns why.
  pub fn save(done: Str, decide: fn() -> Edit fails Incomplete | Stop) -> Text? {
    reason = try_edit(done, decide, copy @seen) catch incomplete { return incomplete.reason }
    @seen = store.notebook
    reason
  }
}

// A button has no form to show a reason in, so it's a toast. Returns whether the edit was made.
// Pass `seen` if the page may have changed since the member decided.
pub fn edit_from_button(change: Edit, done: Str, seen: Notebook? = none) -> ignorable Bool {
  reason = try_edit(done, () => copy change, copy (seen else store.notebook)) else return true
  if not refusal.is_shown { toasts.show(reason, kind: :error) }
  false
}

fn try_edit(done: Str, decide: fn() -> Edit fails Incomplete | Stop, seen: Notebook) -> Text? {
  changes = store.apply(decide, seen) catch failure {
    match failure {
      Incomplete(incomplete) => fail incomplete
      Refusal(refused) => return refuse_edit(refused)
      Stop(stop) => return stop.reason()
    }
  }

  report(done, changes)
  none
}
