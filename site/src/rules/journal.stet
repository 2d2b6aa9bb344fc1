// A trader's entries in the order that they happened, with the stock that they leave.
import ./entries { Entry }
import ./lot { Lot }
import ./stock { Order, Shortage, Stock }

pub type Journal { pub readonly entries: List<Entry>, pub readonly stock: Stock }
  // Every carton that came in has either been withdrawn or is still there.
  claim @stock.left() == @entries.sum(cartons_gained)

pub fn cartons_gained(entry: Entry) -> Int {
  match entry.movement {
    :arrival(arrival) => arrival.cartons
    :withdrawal(withdrawal) => -withdrawal.cartons
    :service(_) => 0
  }
}

pub fn Journal.empty() -> Journal { Journal { entries: [], stock: Stock() } }

// Plays the entries from the first day, so a backdated one can't use goods that hadn't come yet,
// or leave a later withdrawal short. It fails with the first Shortage.
pub fn Journal.of(take entries: List<Entry>) -> Journal {
  claim if succeeds { is_permutation(result.entries, old entries) }

  // Goods can leave on the day that they come, so a day's arrivals go first.
  entries.sort_by(
    entry => (entry.day(), if entry.movement is :arrival(_) { 0 } else { 1 }, entry.id)
  )

  var stock = Stock()
  for at, entry in entries {
    invariant stock.left() == entries[..at].sum(cartons_gained)
    invariant every lot in stock.lots { at > 0 and lot.arrived <= entries[at - 1].day() }

    match entry.movement {
      :arrival(arrival) => stock.receive(Lot(entry.id, entry.day(), arrival))
      :withdrawal(withdrawal) => stock.withdraw(Order {
        id: entry.id,
        day: entry.day(),
        source: withdrawal.source,
        cartons: withdrawal.cartons,
      })
      :service(_) => {}
    }
  }

  Journal { entries, stock }
}

pub fn Journal.entry(self, id: Int) -> read Entry? { @entries.first_where(entry => entry.id == id) }

pub data Share { lot: Text, cartons: Int }

// The lots that a withdrawal came from, with the oldest first.
pub fn Journal.shares_of(self, withdrawal: Int) -> List<Share> {
  @stock.lots.filter_map(lot => {
    pick = try lot.picks.first_where(it => it.withdrawal == withdrawal)
    Share { lot: lot.arrival.lot, cartons: pick.cartons }
  })
}

const max_id = 1_000_000_000

pub fn Journal.next_id(self) -> Int { (@entries.map(entry => entry.id).max() else 0) + 1 }

// Only the entries are saved. Loading plays them again, so it rejects any that overdraw the stock.
pub Journal is StandIn {
  fn stand_in(self) -> List<Entry> { @entries }

  fn from_stand_in(take entries: List<Entry>) -> Journal? {
    ids = entries.map(entry => entry.id)
    if Set.of(ids).size != ids.size or ids.any(id => id > max_id) { return none }
    Journal.of(entries) catch Shortage(_) { return none }
  }
}
