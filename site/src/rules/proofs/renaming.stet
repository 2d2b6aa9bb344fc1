part of renaming

proof fn the_order_is_kept(journal: Journal, entries: [Entry], key: Str, name: Str) {
  require identical(entries, journal.entries.map(entry => after_renaming(entry, key, name))[..])
  claim have_own_ids(entries) and is_in_order(entries)
  claim entries.sum(cartons_gained) == journal.entries.sum(cartons_gained)
}

// The same lots arrive, even if they're then drawn on differently.
proof fn lots_take_the_name(entries: [Entry], key: Str, name: Str) {
  spec then = held_after(entries)
  spec now = held_after(entries.map(entry => after_renaming(entry, key, name)))
  claim now.size == then.size
  claim every i, it in then {
    goods = if key_of(it.arrival.goods) == key { name } else { it.arrival.goods }
    identical(now[i], Holding {
      ..it,
      arrival: Arrival { ..it.arrival, goods },
      picks: now[i].picks,
    })
  }

  if entries.size > 0 { lots_take_the_name(entries[..entries.size - 1], key, name) }
}
