// Draws whichever form is open.
import widgets/dialog
import widgets/shortcuts
import ../desk
import ../desk/open_form
import ../keys
import ./arrival_form { ArrivalForm }
import ./books_forms { FreshStartForm, RestoreDialog }
import ./notes_form { NotesForm }
import ./party_forms { NewTraderForm, TraderForm, WarehouseForm }
import ./rename_form { RenameForm }
import ./service_form { ServiceForm }
import ./tariff_form { TariffForm }
import ./withdrawal_form { WithdrawalForm }

pub view OpenForm() {
  form = open_form.current else return

  match form {
    :new_arrival => <ArrivalForm editing={none} arrival={none}/>
    :new_withdrawal => <WithdrawalForm editing={none} withdrawal={none}/>
    :new_service => <ServiceForm editing={none} service={none}/>
    :rename_goods => <RenameForm/>
    :notes => <NotesForm/>
    :tariff => <TariffForm tariff={desk.account.tariff}/>
    :new_trader => <NewTraderForm/>
    :trader => <TraderForm/>
    :warehouse => <WarehouseForm/>
    :fresh_start => <FreshStartForm/>
    :restore => <RestoreDialog/>
    :keys => <KeysDialog/>
    :entry(entry) => match entry.movement {
      :arrival(arrival) => <ArrivalForm editing={entry} arrival={arrival}/>
      :withdrawal(withdrawal) => <WithdrawalForm editing={entry} withdrawal={withdrawal}/>
      :service(service) => <ServiceForm editing={entry} service={service}/>
    }
  }
}

view KeysDialog() {
  <dialog.Dialog class="form-dialog" aria-label="Keyboard shortcuts" on.close={open_form.close()}>
    <h2>"Keyboard shortcuts"</h2>
    <shortcuts.Sheet commands={keys.commands}/>
    <footer><button on.click={open_form.close()}>"Close"</button></footer>
  </dialog.Dialog>
}
