import time { Date }
import unicode
import ../desk
import ../rules/entries { Count, Entry, Movement, Service }
import ../rules/spelling { is_blank }
import ../rules/tariff { Price }
import ./entry_form { EntryForm }
import ./suggest { SuggestingField }

const usual_services: List<Text> = [
  "Relabeling", "Repacking", "Shrink-wrapping", "Inspection", "Stock count",
]

pub view ServiceForm(editing: Entry?, service: Service?) {
  var date: Date? = editing?.date else desk.suggested_date()
  var name: Text = service?.name else ""
  var quantity: Count? = service?.quantity
  var price: Price? = service?.price

  live past = desk.account.journal.entries.filter_map(entry => {
    if entry.movement is :service(done) { some(done) } else { none }
  })

  live names = @past.map(done => done.name) + usual_services

  // A service that has been done before is offered at its last price.
  fn recall(chosen: Str) {
    if @past.last_where(done => done.name == chosen) is some(done) { @price = done.price }
  }

  <EntryForm
    noun="service"
    editing={editing}
    date={edit @date}
    movement={movement_of(@name, @quantity, @price)}
  >
    <SuggestingField label="Service" text={edit @name} known={@names} on.pick={recall(value)}/>
    <label>"Quantity" <input inputmode="numeric" required value={edit @quantity}/></label>
    <label>"Price each, AED" <input inputmode="decimal" required value={edit @price}/></label>
  </EntryForm>
}

fn movement_of(typed: Str, quantity: Count?, price: Price?) -> Movement? {
  name = unicode.trim(typed)
  if is_blank(name) { return none }
  :service(Service { name, quantity: try quantity, price: try price })
}
