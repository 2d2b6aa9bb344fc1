// A trader's lots, and the rule for which of them a withdrawal comes from.
import unicode
import ./calendar { Day }
import ./entries { Count, Source }
import ./lot { Lot, Pick }

// A withdrawal's source, with its goods spelled in the way that lots are compared by.
pub type Wanted = goods(key: Text) | lot(id: Int)

pub fn wanted_from(source: Source) -> Wanted {
  match source {
    :oldest(goods) => :goods(unicode.name_key(goods))
    :lot(id) => :lot(id)
  }
}

pub data Order { id: Int, day: Day, wanted: Wanted, cartons: Count }

pub data Shortage { order: Order, available: Int }

// The cartons that a lot could give toward an order.
fn offer(lot: Lot, order: Order) -> Int {
  is_match = match order.wanted {
    :goods(key) => lot.goods_key == key
    :lot(id) => lot.id == id
  }

  if is_match and lot.arrived <= order.day { lot.left } else { 0 }
}

pub type Stock { pub readonly lots: List<Lot> = [] }
  // The oldest lot is first.
  claim every later in 0..@lots.size {
    every earlier in 0..later { @lots[earlier].arrived <= @lots[later].arrived }
  }

pub fn Stock.new() -> Stock { Stock {} }

pub spec fn Stock.left(self) -> Int { @lots.sum(lot => lot.left) }

pub fn Stock.lot(self, id: Int) -> read Lot? { @lots.first_where(lot => lot.id == id) }

pub data Goods { key: Text, name: Text, cartons: Int }

// Each kind of goods, as its oldest lot spells it, with what's left of it at the end of a day.
pub fn Stock.goods_after(self, day: Day) -> List<Goods> {
  var by_key = Map<Text, Goods>()
  for lot in @lots {
    edit goods = by_key.get_or_insert(lot.goods_key, Goods {
      key: lot.goods_key,
      name: lot.arrival.goods,
      cartons: 0,
    })

    goods.cartons += lot.cartons_after(day)
  }

  by_key.values()
}

pub fn Stock.receive(edit self, take lot: Lot) {
  proved require every other in @lots { other.arrived <= lot.arrived }

  @lots.push(lot)
}

pub fn Stock.withdraw(edit self, order: Order) {
  spec before = old @lots

  // It's refused exactly when the matching lots hold too little, and then nothing is taken.
  claim succeeds == (before.sum(lot => offer(lot, order)) >= order.cartons)
  claim if fails { identical(self, old self) } else { @left() == old @left() - order.cartons }

  // Only matching lots give anything, and none gives while an older match has a carton left.
  claim @lots.size == before.size
  claim every i in 0..before.size { gave_to(order, before[i], @lots[i]) }
  claim every newer in 0..before.size {
    @lots[newer].left == before[newer].left
      or every older in 0..newer { offer(@lots[older], order) == 0 }
  }

  available = @lots.sum(lot => offer(lot, order))
  if available < order.cartons { fail Shortage { order, available } }

  var needed: Int = order.cartons
  for i in 0..@lots.size {
    invariant needed == max(0, order.cartons - before[..i].sum(lot => offer(lot, order)))
    invariant @lots.sum(lot => lot.left) == old @left() - order.cartons + needed
    invariant every older in 0..i {
      offer(@lots[older], order) == 0
        or (needed == 0 and every newer in older + 1..i { @lots[newer].left == before[newer].left })
    }

    cartons = min(needed, offer(@lots[i], order))
    if cartons > 0 {
      @lots[i].pick(Pick { withdrawal: order.id, day: order.day, cartons })
      needed -= cartons
    }
  }
}

// The lot is as it was, apart from at most one pick, which is for this order and on its day.
spec fn gave_to(order: Order, before: Lot, after: Lot) -> Bool {
  if identical(after, before) { return true }
  pick = after.picks.last() else return false

  (after.id, after.arrived, after.goods_key) == (before.id, before.arrived, before.goods_key)
    and after.arrival == before.arrival
    and after.picks == before.picks + [pick]
    and (pick.withdrawal, pick.day) == (order.id, order.day)
    and pick.cartons <= offer(before, order)
}
