// The two ways to replace all the books: starting afresh, and restoring a backup.
import browser
import unicode
import uploads
import widgets/dialog
import widgets/toasts
import ../desk
import ../desk/changes
import ../desk/clock
import ../desk/open_form
import ../desk/questions
import ../desk/store
import ../rules/account { Account, Party }
import ../rules/books { Books, read_backup }
import ../rules/spelling { is_blank }
import ../rules/tariff { standard_tariff }
import ../words/formats { counted }
import ../words/refusals { explain_flaw }
import ./frame { FormDialog, Problem }

pub view FreshStartForm() {
  var warehouse = ""
  var trader = ""
  var was_sent = false
  live is_complete = not is_blank(@warehouse) and not is_blank(@trader)

  fn start() {
    @was_sent = true
    if not @is_complete { return }
    books = Books {
      warehouse: Party { name: unicode.trim(@warehouse), address: "" },
      accounts: [Account(unicode.trim(@trader), standard_tariff)],
    }

    replace_books(books, "Your books are open. Check the tariff, then add an arrival.")
  }

  <FormDialog title="Start empty books" submit="Start" on.submit={start()}>
    <label>
      "Your warehouse" <input autofocus required maxlength="80" value={edit @warehouse}/>
    </label>
    <label>"Your first trader" <input required maxlength="80" value={edit @trader}/></label>
    if not store.is_sample {
      <p class="alert warning">
        "This replaces every trader and entry. Download a backup first if you want them."
      </p>
    }
    if @was_sent and not @is_complete { <Problem text="Both need a name."/> }
  </FormDialog>
}

pub view RestoreDialog() {
  var problem: Text? = none

  action restore(file: File) {
    restart if running

    text = await Files.read_text(file) else ""
    books = read_backup(text) catch flaw {
      @problem = "{explain_flaw(flaw)} Nothing was changed."
      return
    }

    replace_books(books, "Restored the books of {counted(books.accounts.size, "trader")}.")
  }

  <dialog.Dialog class="form-dialog" aria-label="Restore a backup" on.close={open_form.close()}>
    <uploads.DropZone class="stack" on.files={if value.first() is some(file) { restore(file) }}>
      <h2>"Restore a backup"</h2>
      <p>
        "Choose a backup, or drop one here. It replaces every trader and entry in this browser."
      </p>
      if @problem is some(text) { <Problem text={text}/> }
      <div class="row">
        <button class="end" on.click={open_form.close()}>"Cancel"</button>
        <uploads.FileButton
          class="primary"
          accept=".json"
          multiple={false}
          on.files={if value.first() is some(file) { restore(file) }}
        >
          "Choose a file"
        </uploads.FileButton>
      </div>
    </uploads.DropZone>
  </dialog.Dialog>
}

pub fn download_backup() {
  text = store.books_as_text()
  Files.download(File([text], "pallet-books-{clock.today}.json"))
  _ = read_backup(text) catch flaw {
    toasts.show(
      "The backup can't be restored as it is. {explain_flaw(flaw)}",
      kind: :warning,
      duration: 0s,
    )
  }
}

// There's more than one text only if the books have been unreadable more than once.
pub fn download_unreadable() {
  for i, text in store.unreadable_texts() {
    Files.download(File([text], "pallet-books-unreadable-{i + 1}.json"))
  }
}

action replace_books(replacement: Books, notice: Text) {
  skip if running

  if not await questions.may_replace_books(replacement) { return }
  changes.change_books(books => books = copy replacement)
  desk.show_trader(0)
  open_form.close()
  changes.offer_undo(notice)
}
