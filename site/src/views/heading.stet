// Whose account and which month are open, and the buttons that add to it.
import icons { Icon }
import widgets/menus
import ../desk
import ../desk/open_form
import ../desk/store
import ../words/formats { month_title }

pub view Heading() {
  <div class="heading screen-only">
    <div class="trader"><h1>{desk.account.name}</h1><TraderMenu/></div>
    <MonthPicker/>
    <button class="ghost" on.click={open_form.show(:tariff)}>
      <Icon name={icons.sliders_horizontal}/>"Tariff"
    </button>
    <AddButtons/>
  </div>
}

view TraderMenu() {
  <menus.Menu class="ghost icon" aria-label="Traders" data-tip="Traders">
    view label() { <Icon name={icons.chevrons_up_down}/> }
    for i, account in store.books.accounts key i {
      <menus.RadioItem checked={i == desk.position} on.click={desk.show_trader(i)}>
        {account.name}
      </menus.RadioItem>
    }
    <hr/>
    <menus.MenuItem on.click={open_form.show(:trader)}>"Edit name and address…"</menus.MenuItem>
    <menus.MenuItem on.click={open_form.show(:new_trader)}>"New trader…"</menus.MenuItem>
  </menus.Menu>
}

view AddButtons() {
  <div class="add-buttons">
    <button
      aria-label="Add arrival"
      data-tip="Goods coming in"
      data-tip-keys="A"
      on.click={open_form.show(:new_arrival)}
    >
      <Icon name={icons.package_plus}/>"Arrival"
    </button>
    <button
      aria-label="Add withdrawal"
      data-tip="Cartons going out"
      data-tip-keys="W"
      on.click={open_form.show(:new_withdrawal)}
    >
      <Icon name={icons.truck}/>"Withdrawal"
    </button>
    <button
      aria-label="Add service"
      data-tip="Work such as relabeling"
      data-tip-keys="S"
      on.click={open_form.show(:new_service)}
    >
      <Icon name={icons.tag}/>"Service"
    </button>
  </div>
}

view MonthPicker() {
  <div class="month-picker" role="group" aria-label="Month">
    <button class="ghost icon" aria-label="Previous month" on.click={desk.turn_month(-1)}>
      <Icon name={icons.chevron_left}/>
    </button>
    <strong aria-live="polite">{month_title(desk.month)}</strong>
    <button class="ghost icon" aria-label="Next month" on.click={desk.turn_month(1)}>
      <Icon name={icons.chevron_right}/>
    </button>
  </div>
}
