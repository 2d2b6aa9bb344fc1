// The dialog that every form is in. A stray click outside it doesn't throw away what was typed.
import widgets/dialog
import ../desk/changes
import ../desk/open_form

pub view FormDialog(title: Str, submit: Str, on.submit, children: view()) {
  live overtaken = changes.why_overtaken(open_form.premises)

  <dialog.AlertDialog class="form-dialog" aria-label={title} on.close={open_form.close()}>
    <form on.submit={if @overtaken is none { on.submit() }}>
      <h2>{title}</h2>
      children()
      if @overtaken is some(why) { <Problem text={why}/> }
      <footer>
        <button type="button" on.click={open_form.close()}>"Cancel"</button>
        <button class="primary">{submit}</button>
      </footer>
    </form>
  </dialog.AlertDialog>
}

pub view Problem(text: Str) { <p class="alert danger" role="alert">{text}</p> }
