// Giving goods another name, which has to leave every withdrawal with the lots that it had.
import unicode
import ./calendar { Day }
import ./entries { Arrival, Entry, Withdrawal }
import ./journal { Journal }
import ./lot { Lot }
import ./stock { Shortage }

// The last two come of joining other goods, whose lots are then drawn on oldest first too.
pub type Obstacle = blank_name | short(Shortage) | redrawn(Day)

// The lots and withdrawals of the goods with that key, including withdrawals from a named lot.
pub fn entries_of(journal: Journal, key: Str) -> List<Entry> {
  lots = Set.of(journal.stock.lots.filter(lot => lot.goods_key == key).map(lot => lot.id))
  journal.entries.filter(entry => match entry.movement {
    :arrival(it) => unicode.name_key(it.goods) == key
    :withdrawal(it) => match it.source {
      :oldest(goods) => unicode.name_key(goods) == key
      :lot(id) => lots.has(id)
    }
    :service(_) => false
  })
}

// A withdrawal from a named lot has no name of its own, and follows its lot's.
pub fn renamed(entry: Entry, key: Str, name: Str) -> Entry {
  match entry.movement {
    :arrival(it) if unicode.name_key(it.goods) == key => Entry {
      ..entry,
      movement: :arrival(Arrival { ..it, goods: name }),
    }
    :withdrawal(it) if it.source is :oldest(goods) and unicode.name_key(goods) == key => Entry {
      ..entry,
      movement: :withdrawal(Withdrawal { ..it, source: :oldest(name) }),
    }
    else => entry
  }
}

pub fn with_goods_renamed(journal: Journal, key: Str, name: Str) -> Journal {
  if name.is_empty() { fail Obstacle.blank_name }

  entries = journal.entries.map(entry => renamed(entry, key, name))
  replayed = Journal.of(entries) catch shortage { fail Obstacle.short(shortage) }
  (before, after) = (journal.stock.lots, replayed.stock.lots)
  if before.map(lot => lot.picks) != after.map(lot => lot.picks) {
    fail Obstacle.redrawn(first_redrawn(before, after))
  }

  replayed
}

// The day of the earliest withdrawal whose lots differ.
fn first_redrawn(before: [Lot], after: [Lot]) -> Day {
  var days = List<Day>()
  for i, lot in before {
    for at, pick in lot.picks {
      if after[i].picks.get(at) != pick { days.push(pick.day) }
    }
  }

  days.min() else panic("a carton that leaves another lot no longer leaves its own")
}
