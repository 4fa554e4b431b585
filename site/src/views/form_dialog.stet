// The frame that the page's forms share.
import widgets/dialog

// A click outside doesn't close it, since that would lose what has been typed.
pub view FormDialog(title: Str, problem: Text?, children: view(), on.save, on.close) {
  <dialog.AlertDialog role="dialog" class="form-dialog" aria-label={title} on.close={on.close()}>
    <form on.submit={on.save()}>
      <h2>{title}</h2>
      children()
      if problem is some(message) { <p class="alert danger" role="alert">{message}</p> }
      <footer>
        <button type="button" on.click={on.close()}>"Cancel"</button>
        <button class="primary">"Save"</button>
      </footer>
    </form>
  </dialog.AlertDialog>
}
