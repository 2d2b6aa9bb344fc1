// Which form is open, and what it was opened for.
import ../desk
import ../rules/account { DraftNote, Party }
import ../rules/entries { Entry }
import ../rules/tariff { Tariff }
import ./store

pub type Form =
  | new_arrival
  | new_withdrawal
  | new_service
  | entry(Entry)
  | rename_goods
  | notes
  | tariff
  | new_trader
  | trader
  | warehouse
  | fresh_start
  | restore
  | keys

pub var current: Form? = none

// Whom a form is for, and what saving it would write over. A form for entries checks those itself.
type Basis =
  | nothing
  | entries(position: Int, name: Text)
  | notes(position: Int, name: Text, correction_count: Int, List<DraftNote>)
  | tariff(position: Int, name: Text, Tariff)
  | trader(position: Int, name: Text, address: Text)
  | warehouse(Party)

fn basis_of(chosen: Form) -> Basis {
  match chosen {
    :new_arrival | :new_withdrawal | :new_service | :entry(_) | :rename_goods =>
      :entries(desk.position, desk.account.name)
    :notes => :notes(desk.position, desk.account.name, desk.account.corrections.size, desk.waiting)
    :tariff => :tariff(desk.position, desk.account.name, desk.account.tariff)
    :trader => :trader(desk.position, desk.account.name, desk.account.address)
    :warehouse => :warehouse(store.books.warehouse)
    :new_trader | :fresh_start | :restore | :keys => :nothing
  }
}

var opened_on = Basis.nothing

pub live is_outdated = @current is some(chosen) and basis_of(chosen) != @opened_on

pub fn show(take chosen: Form) {
  @opened_on = basis_of(chosen)
  @current = chosen
}

pub fn close() { @current = none }
