// The frame that the page's forms share.
import widgets/dialog

// A click outside doesn't close it, since that would lose what has been typed.
pub view FormDialog(title: Str, problem: Text?, children: view(), on.save, on.close) {
  // In a form that's taller than the window, the message could appear out of sight.
  task reveal_problem {
    run while problem is not none
    restart on problem

    Window.scroll_into_view("form-buttons")
  }

  <dialog.AlertDialog role="dialog" class="form-dialog" aria-label={title} on.close={on.close()}>
    <form on.submit={on.save()}>
      <h2>{title}</h2>
      children()
      if problem is some(message) { <p class="alert danger" role="alert">{message}</p> }
      <footer id="form-buttons">
        <button type="button" on.click={on.close()}>"Cancel"</button>
        <button class="primary">"Save"</button>
      </footer>
    </form>
  </dialog.AlertDialog>
}
