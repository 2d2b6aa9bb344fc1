import time { Date }
import unicode
import ../desk
import ../rules/entries { Arrival, Count, Entry }
import ../rules/lot { Lot, pallets_for }
import ../rules/spelling { is_blank }
import ../rules/tariff { FreeDays }
import ../words/formats { counted, day_seen_from }
import ./entry_form { EntryForm }
import ./rates_editor { RatesEditor, rows_of, rates_of }
import ./suggest { SuggestingField }

pub view ArrivalForm(editing: Entry?, arrival: Arrival?) {
  live lots = desk.account.journal.stock.lots
  live known_goods = @lots.map(lot => lot.arrival.goods)

  var date: Date? = editing?.date else desk.suggested_date()
  var goods: Text = arrival?.goods else ""
  var code: Text = arrival?.lot else unused_code(@lots)
  var cartons: Count? = arrival?.cartons
  var per_pallet: Count? = arrival?.per_pallet
  var free_days: FreeDays? = arrival?.free_days else desk.account.tariff.free_days
  var has_own_rates = arrival?.own_rates is not none
  var steps = rows_of(arrival?.own_rates else desk.account.tariff.rates)

  fn proposed() -> Arrival? {
    (lot, name) = (unicode.trim(@code), unicode.trim(@goods))
    if is_blank(lot) or is_blank(name) { return none }
    Arrival {
      lot,
      goods: name,
      cartons: try @cartons,
      per_pallet: try @per_pallet,
      free_days: try @free_days,
      own_rates: if @has_own_rates { try rates_of(@steps) } else { none },
    }
  }

  // Goods that have come before are probably stacked in the same way.
  fn recall(chosen: Str) {
    if @lots.last_where(lot => lot.arrival.goods == chosen) is some(lot) {
      @per_pallet = lot.arrival.per_pallet
    }
  }

  <EntryForm
    noun="arrival"
    editing={editing}
    date={edit @date}
    movement={proposed().map(it => :arrival(it))}
  >
    <SuggestingField label="Goods" text={edit @goods} known={@known_goods} on.pick={recall(value)}/>
    <label>"Cartons" <input inputmode="numeric" required value={edit @cartons}/></label>
    <label>
      "Cartons on a full pallet" <input inputmode="numeric" required value={edit @per_pallet}/>
    </label>
    <label>"Lot" <input required maxlength="24" value={edit @code}/></label>
    <label>"Free days" <input inputmode="numeric" required value={edit @free_days}/></label>
    if proposed() is some(it) and @date is some(day) {
      <p class="across muted stacking">{stacking(it, day)}</p>
    }
    <label class="across">
      <input type="checkbox" role="switch" checked={edit @has_own_rates}/>
      "This lot has its own rates"
    </label>
    if @has_own_rates { <RatesEditor rows={edit @steps}/> }
  </EntryForm>
}

fn stacking(arrival: Arrival, date: Date) -> Text {
  pallets = counted(pallets_for(arrival.cartons, arrival.per_pallet), "pallet")
  first_paid = date.plus_days(arrival.free_days) else return "That's {pallets}."
  "That's {pallets}, charged from {day_seen_from(first_paid.day_number(), date.day_number())}."
}

// Counts on from the newest lot's code, so that L-109 is followed by L-110.
fn unused_code(lots: [Lot]) -> Text {
  latest = lots.last()?.arrival.lot else "L-100"
  split = (latest.bytes.find_last_where(byte => not byte.is_digit()) else -1) + 1
  (prefix, digits) = (latest[..split], latest[split..])
  last = digits.to_int() else 0

  var number = last.checked_add(1) else 1
  taken = Set.of(lots.map(lot => unicode.name_key(lot.arrival.lot)))
  while taken.has(unicode.name_key("{prefix}{number.zero_pad(digits.size)}")) {
    number = number.checked_add(1) else 1
  }

  "{prefix}{number.zero_pad(digits.size)}"
}
