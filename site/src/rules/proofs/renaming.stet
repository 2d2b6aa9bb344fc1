part of renaming

proof fn the_order_is_kept(journal: Journal, entries: [Entry], key: Str, name: Str) {
  require identical(entries, journal.entries.map(entry => after_renaming(entry, key, name))[..])
  claim have_own_ids(entries) and is_in_order(entries)
  claim entries.sum(cartons_gained) == journal.entries.sum(cartons_gained)
}

// The same lots arrive, even if they're then drawn on differently.
proof fn lots_take_the_name(entries: [Entry], key: Str, name: Str) {
  spec then = held_after(entries)
  spec now = held_after(entries.map(entry => after_renaming(entry, key, name)))
  claim now.size == then.size
  claim every i, it in then {
    goods = if key_of(it.arrival.goods) == key { name } else { it.arrival.goods }
    identical(now[i], Holding {
      ..it,
      arrival: Arrival { ..it.arrival, goods },
      picks: now[i].picks,
    })
  }

  if entries.size > 0 { lots_take_the_name(entries[..entries.size - 1], key, name) }
}

// The withdrawal matches the same lots on both sides.
proof fn spares_agree(then: [Holding], now: [Holding], was: Withdrawal, withdrawal: Withdrawal) {
  require then.size == now.size
  require every i, it in then { now[i].spare(withdrawal.source) == it.spare(was.source) }
  claim spare_in(now, withdrawal.source) == spare_in(then, was.source)
  claim every count in 0..=then.size {
    spare_in(now[..count], withdrawal.source) == spare_in(then[..count], was.source)
  }

  if then.size > 0 {
    spares_agree(then[..then.size - 1], now[..now.size - 1], was, withdrawal)
  }
}

proof fn draws_follow_the_name(entries: [Entry], key: Str, name: Str) {
  require is_covered(entries)
  require every it in held_after(entries) {
    key_of(it.arrival.goods) == key or key_of(it.arrival.goods) != key_of(name)
  }

  claim keeps_draws(entries, key, name)

  entry = entries.last() else return
  spec earlier = entries[..entries.size - 1]
  spec proposed = entries.map(it => after_renaming(it, key, name))
  spec (then, now) =
    (held_after(earlier), held_after(earlier.map(it => after_renaming(it, key, name))))
  prove identical(proposed[..earlier.size], earlier.map(it => after_renaming(it, key, name))[..])
  prove every i, it in then { identical(held_after(entries)[i].arrival, it.arrival) }
  draws_follow_the_name(earlier, key, name)
  lots_take_the_name(earlier, key, name)
  lots_take_the_name(entries, key, name)

  :withdrawal(was) = entry.movement else return
  :withdrawal(withdrawal) = proposed[earlier.size].movement else return

  // It was covered, so it's for goods that the trader has.
  prove spare_in(then, was.source) > 0
  prove any it in then { is_source(was.source, it.id, it.arrival) }
  prove every i, it in then { now[i].spare(withdrawal.source) == it.spare(was.source) }
  spares_agree(then, now, was, withdrawal)
  prove every i in 0..then.size { share_of(now, i, withdrawal) == share_of(then, i, was) }
  prove every i in 0..then.size {
    identical(
      drawn_on(now, proposed[earlier.size], withdrawal)[i].picks,
      drawn_on(then, entry, was)[i].picks,
    )
  }
}

proof fn storage_ignores_names(then: [Lot], now: [Lot], usual: Rates, period: Period) {
  require are_same_lots(then.map(holding_of), now.map(holding_of))
  claim storage_lines(now, usual, period) == storage_lines(then, usual, period)

  prove every i, lot in then {
    storage_line(now[i], usual, period) == storage_line(lot, usual, period)
  }
}

proof fn work_ignores_names(
  entries: [Entry],
  key: Str,
  name: Str,
  tariff: Tariff,
  month: YearMonth,
) {
  claim entries.map(it => after_renaming(it, key, name)).sum(entry => {
    if entry.date.year_month() == month { fils_for_work(entry, tariff) } else { 0 }
  })
    == entries.sum(entry => {
      if entry.date.year_month() == month { fils_for_work(entry, tariff) } else { 0 }
    })

  if entries.size > 0 {
    work_ignores_names(entries[..entries.size - 1], key, name, tariff, month)
  }
}
