// Giving goods another name, which has to leave every withdrawal with the lots that it had.
import time { YearMonth }
import unicode
import ./calendar { Day, Period, period_of }
import ./entries { Arrival, Entry, Withdrawal, key_of }
import ./holding { Holding, drawn_on, held_after, holding_of, is_covered, share_of, spare_in }
import ./invoice { busy_months_have_lines, invoice_for }
import ./journal {
  Journal, cartons_gained, have_own_ids, is_in_order, there_is_one_order, goes_before,
}
import ./line { worth_of }
import ./lot { Lot }
import ./spelling { is_blank }
import ./stock { Shortage, is_source }
import ./storage { storage_line, storage_lines }
import ./tariff { Rates, Tariff }
import ./work { fils_for_work }

part proofs/renaming

// The last two come of joining other goods, whose lots are then drawn on oldest first too.
pub type Obstacle = blank_name | short(Shortage) | redrawn(Day)

// The lots and withdrawals of the goods with that key, including withdrawals from a named lot.
pub fn entries_of(journal: Journal, key: Str) -> List<Entry> {
  lots = Set.of(journal.stock.lots.filter(lot => lot.goods_key == key).map(lot => lot.id))
  journal.entries.filter(entry => match entry.movement {
    :arrival(it) => unicode.name_key(it.goods) == key
    :withdrawal(it) => match it.source {
      :oldest(goods) => unicode.name_key(goods) == key
      :lot(id) => lots.has(id)
    }
    :service(_) => false
  })
}

// A withdrawal from a named lot has no name of its own, and follows its lot's.
spec fn goods_named_by(entry: Entry) -> Text? {
  match entry.movement {
    :arrival(it) => it.goods
    :withdrawal(it) => if it.source is :oldest(goods) { goods } else { none }
    :service(_) => none
  }
}

spec fn with_name(entry: Entry, name: Str) -> Entry {
  match entry.movement {
    :arrival(it) => Entry { ..entry, movement: :arrival(Arrival { ..it, goods: name }) }
    :withdrawal(it) => Entry {
      ..entry,
      movement: :withdrawal(Withdrawal { ..it, source: :oldest(name) }),
    }
    :service(_) => entry
  }
}

// What an entry should be once the goods with that key have that name.
pub spec fn after_renaming(entry: Entry, key: Str, name: Str) -> Entry {
  is_named = goods_named_by(entry) is some(goods) and key_of(goods) == key
  if is_named { with_name(entry, name) } else { entry }
}

pub fn renamed(entry: Entry, key: Str, name: Str) -> Entry {
  claim identical(result, after_renaming(entry, key, name))

  match entry.movement {
    :arrival(it) if unicode.name_key(it.goods) == key => Entry {
      ..entry,
      movement: :arrival(Arrival { ..it, goods: name }),
    }
    :withdrawal(it) if it.source is :oldest(goods) and unicode.name_key(goods) == key => Entry {
      ..entry,
      movement: :withdrawal(Withdrawal { ..it, source: :oldest(name) }),
    }
    else => entry
  }
}

// They're the same lots, with the same cartons leaving on the same days, whatever they're called.
pub spec fn are_same_lots(then: [Holding], now: [Holding]) -> Bool {
  now.size == then.size and every i, it in now {
    identical(then[i], Holding {
      ..it,
      arrival: Arrival { ..it.arrival, goods: then[i].arrival.goods },
    })
  }
}

// Played under the new name, every withdrawal would come from the lots that it does now.
pub spec fn keeps_draws(entries: [Entry], key: Str, name: Str) -> Bool {
  proposed = entries.map(entry => after_renaming(entry, key, name))
  is_covered(proposed) and are_same_lots(held_after(entries), held_after(proposed))
}

pub fn with_goods_renamed(journal: Journal, key: Str, name: Str) -> Journal {
  claim succeeds == (not is_blank(name) and keeps_draws(journal.entries, key, name))
  claim if succeeds {
    identical(result.entries, journal.entries.map(entry => after_renaming(entry, key, name)))
      and are_same_lots(journal.stock.lots.map(holding_of), result.stock.lots.map(holding_of))
      and result.stock.left() == journal.stock.left()
  }

  if is_blank(name) { fail Obstacle.blank_name }

  entries = journal.entries.map(entry => renamed(entry, key, name))
  spec proposed = entries
  prove identical(proposed, journal.entries.map(entry => after_renaming(entry, key, name)))
  proof the_order_is_kept(journal, entries, key, name)
  proof there_is_one_order(entries, entries)
  replayed = Journal.of(entries) catch shortage { fail Obstacle.short(shortage) }
  proof permutation_sorted(replayed.entries, proposed, goes_before)
  proof lots_take_the_name(journal.entries, key, name)
  (before, after) = (journal.stock.lots, replayed.stock.lots)
  if before.map(lot => lot.picks) != after.map(lot => lot.picks) {
    fail Obstacle.redrawn(first_redrawn(before, after))
  }

  replayed
}

// So only the name of other goods is ever refused. A new one, or new capitals, will always do.
pub proof fn an_unused_name_keeps_draws(journal: Journal, key: Str, name: Str) {
  require every lot in journal.stock.lots { lot.goods_key == key or lot.goods_key != key_of(name) }
  claim keeps_draws(journal.entries, key, name)

  draws_follow_the_name(journal.entries, key, name)
}

pub proof fn a_renaming_changes_no_total(
  journal: Journal,
  key: Str,
  name: Str,
  tariff: Tariff,
  month: YearMonth,
) {
  require with_goods_renamed(journal, key, name) returns _

  spec after = with_goods_renamed(journal, key, name)

  require invoice_for(journal, tariff, month) returns _
    and invoice_for(after, tariff, month) returns _

  spec (then, now) = (invoice_for(journal, tariff, month), invoice_for(after, tariff, month))

  require then.total() returns _ and now.total() returns _

  claim now.storage == then.storage and now.total() == then.total()

  storage_ignores_names(journal.stock.lots, after.stock.lots, tariff.rates, period_of(month))
  work_ignores_names(journal.entries, key, name, tariff, month)
  prove worth_of(now.work) == worth_of(then.work)
  busy_months_have_lines(journal, tariff, month)
  busy_months_have_lines(after, tariff, month)
  prove after.is_busy_in(month) == journal.is_busy_in(month)
  prove now.subtotal() == then.subtotal()
}

// The day of the earliest withdrawal whose lots differ.
fn first_redrawn(before: [Lot], after: [Lot]) -> Day {
  var days = List<Day>()
  for i, lot in before {
    for at, pick in lot.picks {
      if after[i].picks.get(at) != pick { days.push(pick.day) }
    }
  }

  days.min() else panic("a carton that leaves another lot no longer leaves its own")
}
