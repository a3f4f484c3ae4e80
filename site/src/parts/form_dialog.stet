import ./guarded_dialog { GuardedDialog }
import ./stoppable_button { StoppableButton }

// A dialog around a form's fields. While `is_changed`, only Cancel throws them away without asking.
pub view FormDialog(
  heading: Str,
  problem: Text?,
  is_changed: Bool,
  on.save,
  on.close,
  children: view(),
  ...form,
) {
  <GuardedDialog
    heading={heading}
    question="Discard what you've typed?"
    is_changed={is_changed}
    on.close={on.close()}
  >
    <form on.submit={on.save()} ...>
      children()
      if problem is some(text) { <p class="alert danger" role="alert">{text}</p> }
      <footer>
        <button type="button" on.click={on.close()}>"Cancel"</button>
        <StoppableButton class="primary">"Save"</StoppableButton>
      </footer>
    </form>
  </GuardedDialog>
}
