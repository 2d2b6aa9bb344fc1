// Draws whichever form is open.
import ../desk
import ./arrival_form { ArrivalForm }
import ./books_forms { FreshStartForm, RestoreDialog }
import ./party_forms { NewTraderForm, TraderForm, WarehouseForm }
import ./service_form { ServiceForm }
import ./tariff_form { TariffForm }
import ./withdrawal_form { WithdrawalForm }

pub view OpenForm() {
  form = desk.form else return

  match form {
    :new_arrival => <ArrivalForm editing={none} arrival={none}/>
    :new_withdrawal => <WithdrawalForm editing={none} withdrawal={none}/>
    :new_service => <ServiceForm editing={none} service={none}/>
    :tariff => <TariffForm tariff={desk.account.tariff}/>
    :new_trader => <NewTraderForm/>
    :trader => <TraderForm/>
    :warehouse => <WarehouseForm/>
    :fresh_start => <FreshStartForm/>
    :restore => <RestoreDialog/>
    :entry(entry) => match entry.movement {
      :arrival(arrival) => <ArrivalForm editing={entry} arrival={arrival}/>
      :withdrawal(withdrawal) => <WithdrawalForm editing={entry} withdrawal={withdrawal}/>
      :service(service) => <ServiceForm editing={entry} service={service}/>
    }
  }
}
