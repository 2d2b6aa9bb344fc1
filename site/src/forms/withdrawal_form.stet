import time { Date }
import unicode
import ../desk
import ../desk/clock
import ../rules/account { Account }
import ../rules/entries { Count, Entry, Movement, Source, Withdrawal }
import ../rules/lot { Lot }
import ../rules/stock { Stock, is_source }
import ../words/formats { day_seen_from }
import ./entry_form { EntryForm }

pub view WithdrawalForm(editing: Entry?, withdrawal: Withdrawal?) {
  live stock = stock_without(desk.account, editing?.id)

  var date: Date? = editing?.date else desk.suggested_date()
  var goods_key = goods_key_of(withdrawal?.source, @stock)
  var lot_id: Int? = if withdrawal?.source is some(:lot(id)) { id } else { none }
  var cartons: Count? = withdrawal?.cartons
  var reference: Text = withdrawal?.reference else ""

  live day = (@date else clock.today).day_number()
  live matching = @stock.lots.filter(lot => lot.goods_key == @goods_key)
  live movement = movement_of(@matching, @lot_id, @cartons, @reference)

  // Whatever is chosen stays on its list, even on a date when there's none of it.
  live goods = @stock.goods_after(@day).filter(it => it.cartons > 0 or it.key == @goods_key)
  live lots = @matching.filter(lot => lot.cartons_after(@day) > 0 or lot.id == @lot_id)

  <EntryForm noun="withdrawal" editing={editing} date={edit @date} movement={@movement}>
    <label>
      "Goods"
      <select autofocus required value={edit @goods_key} on.change={@lot_id = none}>
        <option value="">
          if @goods.is_empty() { "Nothing is here on that day" } else { "Choose…" }
        </option>
        for it in @goods key it.key {
          <option value={it.key}>"{it.name} ({it.cartons.with_commas()})"</option>
        }
      </select>
    </label>
    <label>"Cartons" <input inputmode="numeric" required value={edit @cartons}/></label>
    <label>
      "From"
      <select value={edit @lot_id}>
        <option value="">"Oldest first"</option>
        for lot in @lots key lot.id {
          <option value={lot.id}>
            "{lot.arrival.lot}, in {day_seen_from(lot.arrived, @day)} ({lot.cartons_after(@day).with_commas()})"
          </option>
        }
      </select>
    </label>
    <label class="across">
      "Reference"
      <input
        maxlength="80"
        placeholder="Optional, such as a vessel or an order"
        value={edit @reference}
      />
    </label>
  </EntryForm>
}

// The cartons of a withdrawal that's being edited are on offer again.
fn stock_without(account: Account, withdrawal: Int?) -> Stock {
  var others = copy account

  // If another tab has given its id to a lot, the form says that the entry has gone.
  if withdrawal is some(id) {
    others.remove(id) catch _ {}
  }

  others.journal.stock
}

fn goods_key_of(source: Source?, stock: Stock) -> Text {
  match source {
    some(:oldest(goods)) => unicode.name_key(goods)
    some(:lot(id)) => stock.lot(id)?.goods_key else ""
    none => ""
  }
}

fn movement_of(matching: [Lot], lot_id: Int?, cartons: Count?, reference: Str) -> Movement? {
  // It draws only on lots of the goods that were chosen.
  claim if result is some(:withdrawal(it)) {
    any lot in matching { is_source(it.source, lot.id, lot.arrival) }
  }

  source: Source = if lot_id is some(id) {
    :lot((try matching.first_where(lot => lot.id == id)).id)
  } else {
    :oldest((try matching.first()).arrival.goods)
  }

  :withdrawal(Withdrawal { source, cartons: try cartons, reference: unicode.trim(reference) })
}
