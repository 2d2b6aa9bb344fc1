// The dialog that every form is in. A stray click outside it doesn't throw away what was typed.
import widgets/dialog
import ../desk/open_form

pub view FormDialog(title: Str, submit: Str, on.submit, children: view()) {
  <dialog.AlertDialog class="form-dialog" aria-label={title} on.close={open_form.close()}>
    <form on.submit={if not open_form.is_outdated { on.submit() }}>
      <h2>{title}</h2>
      children()
      if open_form.is_outdated {
        <Problem text="What this form was opened for has changed since, so it can't be saved. Cancel, and open it again."/>
      }
      <footer>
        <button type="button" on.click={open_form.close()}>"Cancel"</button>
        <button class="primary">{submit}</button>
      </footer>
    </form>
  </dialog.AlertDialog>
}

pub view Problem(text: Str) { <p class="alert danger" role="alert">{text}</p> }
