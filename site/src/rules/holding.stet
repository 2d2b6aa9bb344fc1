// What a list of entries should leave in stock, worked out in the plainest way. It's only for the
// claims, and is never built.
import ./calendar { Day }
import ./entries { Arrival, Entry, Source, Withdrawal }
import ./lot { Lot, Pick }
import ./stock { is_source }

// A lot, without the fields that only save the code some work.
pub spec data Holding { id: Int, arrived: Day, arrival: Arrival, picks: List<Pick> }

pub spec fn holding_of(lot: Lot) -> Holding {
  Holding { id: lot.id, arrived: lot.arrived, arrival: lot.arrival, picks: lot.picks }
}

// Each arrival adds a lot of its own, and each withdrawal draws on the lots that came before it.
pub spec fn held_after(entries: [Entry]) -> List<Holding> {
  entry = entries.last() else return []
  held = held_after(entries[..entries.size - 1])
  match entry.movement {
    :arrival(arrival) => held + [Holding { id: entry.id, arrived: entry.day(), arrival, picks: [] }]
    :withdrawal(withdrawal) => drawn_on(held, entry, withdrawal)
    :service(_) => held
  }
}

pub spec fn Holding.spare(self, source: Source) -> Int {
  if not is_source(source, @id, @arrival) { return 0 }
  @arrival.cartons - @picks.sum(pick => pick.cartons)
}

pub spec fn spare_in(held: [Holding], source: Source) -> Int { held.sum(it => it.spare(source)) }

// A lot gives all that it can of what the older lots couldn't.
pub spec fn share_of(held: [Holding], at: Int, withdrawal: Withdrawal) -> Int {
  still_needed = withdrawal.cartons - max(0, spare_in(held[..at], withdrawal.source))
  max(0, min(still_needed, held[at].spare(withdrawal.source)))
}

pub spec fn drawn_on(held: [Holding], entry: Entry, withdrawal: Withdrawal) -> List<Holding> {
  opaque

  claim result.size == held.size

  range_list(0, held.size).map(at => {
    cartons = share_of(held, at, withdrawal)
    if cartons == 0 { return held[at] }
    pick = Pick { withdrawal: entry.id, day: entry.day(), cartons }
    Holding { ..held[at], picks: held[at].picks + [pick] }
  })
}

// No withdrawal asks for more than the entries before it leave.
pub spec fn is_covered(entries: [Entry]) -> Bool {
  every at, entry in entries {
    if entry.movement is :withdrawal(withdrawal) {
      withdrawal.cartons <= spare_in(held_after(entries[..at]), withdrawal.source)
    }
  }
}
