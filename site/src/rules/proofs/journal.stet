part of journal

// What the lots could give toward an order is what their holdings have to spare.
proof fn offers_are_spare(lots: [Lot], order: Order) {
  require every lot in lots { lot.arrived <= order.day }
  claim every count in 0..=lots.size {
    spare_in(lots.map(holding_of)[..count], order.source)
      == lots[..count].sum(lot => could_give(lot, order))
  }

  claim spare_in(lots.map(holding_of), order.source) == lots.sum(lot => could_give(lot, order))
}

// What `Stock.withdraw` claims leaves just one outcome, which is the plain version's.
proof fn withdrawing_is_drawing(
  before: [Lot],
  after: [Lot],
  entry: Entry,
  withdrawal: Withdrawal,
  order: Order,
) {
  require (order.id, order.day, order.cartons) == (entry.id, entry.day(), withdrawal.cartons)
  require order.source == withdrawal.source
  require every lot in before { lot.arrived <= order.day }
  require after.size == before.size
  require every i in 0..before.size { gave_to(order, before[i], after[i]) }
  require every i in 0..before.size { before[i].left - after[i].left == due_from(before, i, order) }
  claim identical(after.map(holding_of), drawn_on(before.map(holding_of), entry, withdrawal))

  offers_are_spare(before, order)
  spec held = before.map(holding_of)
  prove every i in 0..before.size { share_of(held, i, withdrawal) == due_from(before, i, order) }
  prove every i in 0..before.size {
    identical(holding_of(after[i]), drawn_on(held, entry, withdrawal)[i])
  }
}

proof fn lots_follow_arrivals(entries: [Entry]) {
  claim held_after(entries).map(it => (it.id, it.arrived, it.arrival))
    == entries.flat_map(lots_brought_by)

  if entries.size > 0 { lots_follow_arrivals(entries[..entries.size - 1]) }
}

proof fn picks_follow_withdrawals(entries: [Entry], at: Int, pick: Pick) {
  require 0 <= at < held_after(entries).size and held_after(entries)[at].picks.has(pick)
  claim any entry in entries { calls_for(entry, pick, held_after(entries)[at]) }

  if entries.size == 0 { return }
  spec earlier = entries[..entries.size - 1]
  if at < held_after(earlier).size and held_after(earlier)[at].picks.has(pick) {
    picks_follow_withdrawals(earlier, at, pick)
    entry = earlier.first_where(it => calls_for(it, pick, held_after(earlier)[at])) else return
    prove calls_for(entry, pick, held_after(entries)[at])
  } else {
    prove calls_for(entries[entries.size - 1], pick, held_after(entries)[at])
  }
}

proof fn nothing_is_overdrawn(entries: [Entry]) {
  claim every it in held_after(entries) { it.picks.sum(pick => pick.cartons) <= it.arrival.cartons }

  if entries.size > 0 { nothing_is_overdrawn(entries[..entries.size - 1]) }
}

proof fn shares_add_up(held: [Holding], count: Int, entry: Entry, withdrawal: Withdrawal, id: Int) {
  require 0 <= count <= held.size
  require every it in held { it.spare(withdrawal.source) >= 0 }
  claim drawn_on(held, entry, withdrawal)[..count].sum(it => picked_for(id, it.picks))
    == held[..count].sum(it => picked_for(id, it.picks))
      + if entry.id == id {
        min(withdrawal.cartons, spare_in(held[..count], withdrawal.source))
      } else {
        0
      }

  if count > 0 {
    shares_add_up(held, count - 1, entry, withdrawal, id)
    prove picked_for(id, drawn_on(held, entry, withdrawal)[count - 1].picks)
      == picked_for(id, held[count - 1].picks)
        + if entry.id == id { share_of(held, count - 1, withdrawal) } else { 0 }
  }
}

proof fn withdrawals_are_met(entries: [Entry], id: Int) {
  require is_covered(entries)
  claim held_after(entries).sum(it => picked_for(id, it.picks))
    == entries.sum(entry => asked_by(id, entry))

  entry = entries.last() else return
  spec earlier = entries[..entries.size - 1]
  withdrawals_are_met(earlier, id)
  if entry.movement is :withdrawal(withdrawal) {
    nothing_is_overdrawn(earlier)
    shares_add_up(held_after(earlier), held_after(earlier).size, entry, withdrawal, id)
  }
}

proof fn nothing_is_dated_later(entries: [Entry], last: Day) {
  require every entry in entries { entry.day() <= last }
  claim every it in held_after(entries) {
    every pick in it.picks { pick.day <= last }
  }

  if entries.size > 0 { nothing_is_dated_later(entries[..entries.size - 1], last) }
}

proof fn later_entries_only_add(entries: [Entry], last: Day) {
  require is_in_order(entries)
  claim grew_from(
    held_after(entries.filter(entry => entry.day() <= last)),
    held_after(entries),
    last,
  )

  latest = entries.last() else return
  if latest.day() <= last {
    prove every entry in entries { entry.day() <= last }
    filter_all(entries, entry => entry.day() <= last)
    nothing_is_dated_later(entries, last)
    prove every it in held_after(entries) {
      identical(it.picks.filter(pick => pick.day <= last), it.picks)
    } by {
      filter_all(it.picks, pick => pick.day <= last)
    }

    return
  }

  spec earlier = entries[..entries.size - 1]
  later_entries_only_add(earlier, last)
  prove identical(
    entries.filter(entry => entry.day() <= last),
    earlier.filter(entry => entry.day() <= last),
  )
  prove every i, it in held_after(earlier) {
    identical(
      held_after(entries)[i].picks.filter(pick => pick.day <= last),
      it.picks.filter(pick => pick.day <= last),
    )
  }
}

pub proof fn each_lot_arrived(journal: Journal) {
  claim every lot in journal.stock.lots {
    any entry in journal.entries { entry.day() == lot.arrived }
  }

  holdings_arrived(journal.entries)
}

proof fn holdings_arrived(entries: [Entry]) {
  claim every it in held_after(entries) {
    any entry in entries { entry.day() == it.arrived }
  }

  if entries.size > 0 { holdings_arrived(entries[..entries.size - 1]) }
}

pub proof fn goods_are_there_when_they_move(journal: Journal, entry: Entry) {
  require journal.entries.has(entry) and entry.movement is not :service(_)
  claim any lot in journal.stock.lots { lot.pallets_on(entry.day()) > 0 }

  if entry.movement is :arrival(arrival) {
    each_arrival_is_a_lot(journal)
    prove lots_brought_by(entry).has((entry.id, entry.day(), arrival))
    prove journal.entries.flat_map(lots_brought_by).has((entry.id, entry.day(), arrival))
  } else {
    each_withdrawal_is_met(journal, entry.id)
    at = journal.stock.lots.find_where(it => picked_for(entry.id, it.picks) > 0) else return
    pick = journal.stock.lots[at].picks.first_where(it => it.withdrawal == entry.id) else return
    each_pick_was_ordered(journal, at, pick)

    // No other entry has its id, so this is the withdrawal that ordered the pick.
    prove pick.day == entry.day()
  }
}

pub proof fn there_is_one_order(ordered: [Entry], entries: [Entry]) {
  require is_permutation(ordered, entries) and is_in_order(ordered) and have_own_ids(ordered)
  claim overdraws(entries) == not is_covered(ordered)

  prove every other: List<Entry> {
    if is_permutation(other, entries) and is_in_order(other) { identical(other[..], ordered) }
  } by {
    permutation_sorted(other, ordered, goes_before)
  }
}

// Up to a day, the stock depends only on the entries up to that day.
pub proof fn the_past_is_settled(journal: Journal, last: Day) {
  claim grew_from(
    held_after(journal.entries_through(last)),
    journal.stock.lots.map(holding_of),
    last,
  )

  later_entries_only_add(journal.entries, last)
}

// Any lot or pick that `now` has besides those of `then` is dated after the `last` day.
pub spec fn grew_from(then: [Holding], now: [Holding], last: Day) -> Bool {
  then.size <= now.size and every i, it in now {
    if i >= then.size {
      it.arrived > last
    } else {
      identical(then[i], Holding { ..it, picks: it.picks.filter(pick => pick.day <= last) })
    }
  }
}

// In any order, a journal's entries up to some day can be played again.
pub proof fn the_past_can_be_replayed(journal: Journal, entries: [Entry], last: Day) {
  require have_own_ids(entries)
  require every entry: Entry {
    entries.has(entry) == (journal.entries.has(entry) and entry.day() <= last)
  }

  claim not overdraws(entries)

  spec count = journal.entries.find_where(entry => entry.day() > last) else journal.entries.size
  spec early = journal.entries[..count]
  prove every entry: Entry { early.has(entry) == entries.has(entry) }
  prove is_covered(early)
  prove every ordered: List<Entry> {
    if is_permutation(ordered, entries) and is_in_order(ordered) { identical(ordered[..], early) }
  } by {
    same_members_sorted(ordered, early, goes_before)
  }
}
