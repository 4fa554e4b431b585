// The frame that the page's forms share.
import router
import widgets/dialog

const question = "Discard what you've entered?"

// So that nothing that's been typed is lost by a slip, a click outside doesn't close it, and Escape
// and leaving the page ask first.
pub view FormDialog(
  title: Str,
  is_changed: Bool,
  problem: Text?,
  accept: Str = "Save",
  can_save: Bool = true,
  children: view(),
  on.save,
  on.close,
) {
  // In a form that's taller than the window, the message could appear out of sight.
  task reveal_problem {
    run while problem is not none
    restart on problem

    Window.scroll_into_view("form-buttons")
  }

  task guard_entries {
    run while is_changed

    await router.ask_before_leaving(question)
  }

  action dismiss() {
    skip if running

    if not is_changed
        or await dialog.confirm(
          question,
          accept: "Discard",
          decline: "Keep editing",
          is_destructive: true,
        ) {
      await on.close()
    }
  }

  <dialog.AlertDialog role="dialog" class="form-dialog" aria-label={title} on.close={dismiss()}>
    <form on.submit={on.save()}>
      <h2>{title}</h2>
      children()
      if problem is some(message) { <p class="alert danger" role="alert">{message}</p> }
      <footer id="form-buttons">
        <button type="button" on.click={on.close()}>"Cancel"</button>
        <button class="primary" disabled={not can_save}>{accept}</button>
      </footer>
    </form>
  </dialog.AlertDialog>
}
