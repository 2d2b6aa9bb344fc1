// Which form is open, and what it was opened for.
import ../desk
import ../rules/entries { Entry }
import ../rules/premise { Premise }
import ./store

pub type Form =
  | new_arrival
  | new_withdrawal
  | new_service
  | entry(Entry)
  | rename_goods
  | notes
  | tariff
  | new_trader
  | trader
  | warehouse
  | fresh_start
  | restore
  | keys

pub var current: Form? = none

// The form's frame refuses to save it, and says why, while any of these doesn't hold.
pub var premises: List<Premise> = []

// Whom a form is for, and what saving it would write over. A premise that depends on the form's
// fields is the form's own, and it passes that to `trial_of` and `changes.try_change`.
fn premises_of(form: Form) -> List<Premise> {
  trader = Premise.trader(desk.position, desk.account.name)
  match form {
    :new_arrival | :new_withdrawal | :new_service | :entry(_) | :rename_goods => [trader]
    :notes => [trader, :correction_count(desk.account.corrections.size), :drafts(desk.waiting)]
    :tariff => [trader, :tariff(desk.account.tariff)]
    :trader => [trader, :address(desk.account.address)]
    :warehouse => [:warehouse(store.books.warehouse)]
    :new_trader | :fresh_start | :restore | :keys => []
  }
}

pub fn show(take form: Form) {
  @premises = premises_of(form)
  @current = form
}

pub fn close() { @current = none }
