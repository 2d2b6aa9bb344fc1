import icons { Icon }
import widgets/menus
import ../desk

pub view TopBar() {
  <header class="top-bar dark screen-only">
    <span class="brand"><Icon name={icons.boxes}/>"Pallet Storage Invoice"</span>
    <button
      class="ghost icon"
      aria-label="Undo last change"
      data-tip="Undo"
      disabled={not desk.can_undo}
      on.click={desk.undo_change()}
    >
      <Icon name={icons.undo_2}/>
    </button>
    <button
      class="ghost icon"
      aria-label="Redo"
      data-tip="Redo"
      disabled={not desk.can_redo}
      on.click={desk.redo_change()}
    >
      <Icon name={icons.redo_2}/>
    </button>
    <menus.Menu class="ghost">
      view label() { "Books" <Icon name={icons.chevron_down}/> }
      <menus.MenuItem on.click={desk.open_form(:warehouse)}>
        "Warehouse name and address…"
      </menus.MenuItem>
    </menus.Menu>
  </header>
}
