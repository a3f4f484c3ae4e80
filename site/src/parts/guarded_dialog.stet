import router
import widgets/dialog

// While `is_changed`, Escape, Back and a reload ask `question` before they close this dialog.
pub view GuardedDialog(heading: Str, question: Str, is_changed: Bool, on.close, children: view()) {
  task guard_the_changes {
    run while is_changed

    await router.ask_before_leaving(question)
  }

  action escape() {
    skip if running

    if not is_changed
        or await dialog.confirm(
          question,
          accept: "Discard it",
          decline: "Keep editing",
          is_destructive: true,
        ) {
      await on.close()
    }
  }

  <dialog.AlertDialog aria-label={heading} on.close={escape()}>
    <h2>{heading}</h2>
    children()
  </dialog.AlertDialog>
}
