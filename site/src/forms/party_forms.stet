// The names and addresses at the top of an invoice.
import unicode
import ../desk
import ../desk/changes
import ../desk/open_form
import ../desk/store
import ../rules/account { Account, Party }
import ../rules/spelling { is_blank }
import ./frame { FormDialog, Problem }

pub view NewTraderForm() {
  fn add(name: Text, address: Text) {
    var account = Account(name, desk.account.tariff)
    account.address = address
    changes.change_books(books => books.accounts.push(account))
    desk.show_trader(store.books.accounts.size - 1)
  }

  <PartyForm title="New trader" name="" address="" on.save={add(value.0, value.1)}>
    <p class="muted">"They start with a copy of {desk.account.name}'s tariff."</p>
  </PartyForm>
}

pub view TraderForm() {
  fn rename(name: Text, address: Text) {
    changes.change_account(account => (account.name, account.address) = (copy name, copy address))
  }

  <PartyForm
    title="Trader"
    name={desk.account.name}
    address={desk.account.address}
    on.save={rename(value.0, value.1)}
  />
}

pub view WarehouseForm() {
  live warehouse = store.books.warehouse

  fn rename(name: Text, address: Text) {
    changes.change_books(books => books.warehouse = Party { name, address })
  }

  <PartyForm
    title="Warehouse"
    name={@warehouse.name}
    address={@warehouse.address}
    on.save={rename(value.0, value.1)}
  />
}

view PartyForm(title: Str, name: Text, address: Text, on.save: (Text, Text), children: view()) {
  var typed_name = name
  var typed_address = address
  var was_sent = false
  live trimmed = unicode.trim(@typed_name)

  fn save() {
    @was_sent = true
    if is_blank(@trimmed) { return }
    on.save((@trimmed, unicode.trim(@typed_address)))
    open_form.close()
  }

  <FormDialog title={title} submit="Save" on.submit={save()}>
    <label>"Name" <input autofocus required maxlength="80" value={edit @typed_name}/></label>
    <label>
      "Address and tax number"
      <textarea rows="3" maxlength="400" value={edit @typed_address}></textarea>
    </label>
    children()
    if @was_sent and is_blank(@trimmed) { <Problem text="The name is blank."/> }
  </FormDialog>
}
