// A trader's lots, and the rule for which of them a withdrawal comes from.
import unicode
import ./calendar { Day }
import ./entries { Arrival, Count, Source, key_of }
import ./lot { Lot, Pick }

// A withdrawal's source, with its goods spelled in the way that lots are compared by.
pub type Wanted = goods(key: Text) | lot(id: Int)

pub fn wanted_from(source: Source) -> Wanted {
  match source {
    :oldest(goods) => :goods(unicode.name_key(goods))
    :lot(id) => :lot(id)
  }
}

pub data Order { id: Int, day: Day, source: Source, cartons: Count }

pub data Shortage { order: Order, available: Int }

// Which lots match, for the claims. It reads what the clerk wrote, and none of the code's keys.
pub spec fn is_source(source: Source, lot_id: Int, arrival: Arrival) -> Bool {
  match source {
    :oldest(goods) => key_of(goods) == key_of(arrival.goods)
    :lot(named) => named == lot_id
  }
}

pub spec fn could_give(lot: Lot, order: Order) -> Int {
  if is_source(order.source, lot.id, lot.arrival) and lot.arrived <= order.day {
    lot.left
  } else {
    0
  }
}

// The cartons that a lot could give on a day.
fn offer(lot: Lot, wanted: Wanted, day: Day) -> Int {
  is_match = match wanted {
    :goods(key) => lot.goods_key == key
    :lot(id) => lot.id == id
  }

  if is_match and lot.arrived <= day { lot.left } else { 0 }
}

pub type Stock { pub readonly lots: List<Lot> = [] }
  // The oldest lot is first.
  claim every later in 0..@lots.size {
    every earlier in 0..later { @lots[earlier].arrived <= @lots[later].arrived }
  }

pub fn Stock.new() -> Stock { Stock {} }

pub spec fn Stock.left(self) -> Int { @lots.sum(lot => lot.left) }

pub fn Stock.lot(self, id: Int) -> read Lot? { @lots.first_where(lot => lot.id == id) }

pub data Goods { key: Text, name: Text, cartons: Int }

// Each kind of goods, as its oldest lot spells it, with what's left of it at the end of a day.
pub fn Stock.goods_after(self, day: Day) -> List<Goods> {
  var by_key = Map<Text, Goods>()
  for lot in @lots {
    edit goods = by_key.get_or_insert(lot.goods_key, Goods {
      key: lot.goods_key,
      name: lot.arrival.goods,
      cartons: 0,
    })

    goods.cartons += lot.cartons_after(day)
  }

  by_key.values()
}

pub fn Stock.receive(edit self, take lot: Lot) {
  proved require every other in @lots { other.arrived <= lot.arrived }

  @lots.push(lot)
}

pub fn Stock.withdraw(edit self, order: Order) {
  spec before = old @lots

  // It's refused exactly when the matching lots hold too little, and then nothing is taken.
  claim succeeds == (before.sum(lot => could_give(lot, order)) >= order.cartons)
  claim if fails { identical(self, old self) } else { @left() == old @left() - order.cartons }

  // Only matching lots give anything, and none gives while an older match has a carton left.
  claim @lots.size == before.size
  claim every i in 0..before.size { gave_to(order, before[i], @lots[i]) }
  claim every newer in 0..before.size {
    @lots[newer].left == before[newer].left
      or every older in 0..newer { could_give(@lots[older], order) == 0 }
  }

  // So each lot gives all that it can of what the older lots couldn't.
  claim if succeeds {
    every i in 0..before.size { before[i].left - @lots[i].left == due_from(before, i, order) }
  }

  wanted = wanted_from(order.source)
  available = @lots.sum(lot => offer(lot, wanted, order.day))
  if available < order.cartons { fail Shortage { order, available } }

  var needed: Int = order.cartons
  for i in 0..@lots.size {
    invariant needed == max(0, order.cartons - before[..i].sum(lot => could_give(lot, order)))
    invariant @lots.sum(lot => lot.left) == old @left() - order.cartons + needed
    invariant every j in 0..i { before[j].left - @lots[j].left == due_from(before, j, order) }
    invariant every older in 0..i {
      could_give(@lots[older], order) == 0
        or (needed == 0 and every newer in older + 1..i { @lots[newer].left == before[newer].left })
    }

    cartons = min(needed, offer(@lots[i], wanted, order.day))
    if cartons > 0 {
      @lots[i].pick(Pick { withdrawal: order.id, day: order.day, cartons })
      needed -= cartons
    }
  }
}

pub spec fn due_from(lots: [Lot], at: Int, order: Order) -> Int {
  still_needed = order.cartons - lots[..at].sum(lot => could_give(lot, order))
  max(0, min(still_needed, could_give(lots[at], order)))
}

// The lot is as it was, apart from at most one pick, which is for this order and on its day.
pub spec fn gave_to(order: Order, before: Lot, after: Lot) -> Bool {
  if identical(after, before) { return true }
  pick = after.picks.last() else return false

  (after.id, after.arrived, after.goods_key) == (before.id, before.arrived, before.goods_key)
    and after.arrival == before.arrival
    and after.picks == before.picks + [pick]
    and (pick.withdrawal, pick.day) == (order.id, order.day)
    and pick.cartons <= could_give(before, order)
}
