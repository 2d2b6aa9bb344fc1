import icons { Icon }
import widgets/menus
import ../desk/changes
import ../desk/open_form
import ../desk/store
import ../forms/books_forms { download_backup, download_unreadable }

pub view TopBar() {
  <header class="top-bar dark screen-only">
    <span class="brand"><Icon name={icons.boxes}/>"Pallet Storage Invoice"</span>
    <button
      class="ghost icon"
      aria-label="Undo last change"
      data-tip="Undo"
      disabled={not changes.can_undo}
      on.click={changes.undo_change()}
    >
      <Icon name={icons.undo_2}/>
    </button>
    <button
      class="ghost icon"
      aria-label="Redo"
      data-tip="Redo"
      disabled={not changes.can_redo}
      on.click={changes.redo_change()}
    >
      <Icon name={icons.redo_2}/>
    </button>
    <menus.Menu class="ghost">
      view label() { "Books" <Icon name={icons.chevron_down}/> }
      <menus.MenuItem on.click={open_form.show(:warehouse)}>
        "Warehouse name and address…"
      </menus.MenuItem>
      <menus.MenuItem on.click={download_backup()}>"Download a backup"</menus.MenuItem>
      <UnreadableItem/>
      <menus.MenuItem on.click={open_form.show(:restore)}>"Restore a backup…"</menus.MenuItem>
      <menus.MenuItem on.click={open_form.show(:fresh_start)}>"Start empty books…"</menus.MenuItem>
      <hr/>
      <menus.MenuItem on.click={open_form.show(:keys)}>"Keyboard shortcuts"</menus.MenuItem>
    </menus.Menu>
  </header>
  if store.has_save_failed {
    <p class="notice screen-only" role="alert">
      "This browser couldn't save your last change, so it will be gone when the page is closed. "
      <button class="link" on.click={download_backup()}>"Download the books now"</button>
    </p>
  } else if store.is_sample {
    <p class="notice screen-only">
      if store.is_unreadable {
        "The books saved in this browser couldn't be read, so this is a sample. Restore a backup if you have one. "
      } else {
        "This is a sample warehouse, so try anything. What you enter stays in this browser. "
      }
      <button class="link" on.click={open_form.show(:fresh_start)}>"Start your own books"</button>
    </p>
  }
}

// It's drawn afresh each time that the menu opens, and looks in the browser then.
view UnreadableItem() {
  var is_offered = not store.unreadable_texts().is_empty()

  if @is_offered {
    <menus.MenuItem on.click={download_unreadable()}>
      "Download the unreadable books"
    </menus.MenuItem>
  }
}
