// One arrival's cartons, and the pallets that they stand on from day to day.
import unicode
import ./calendar { Day }
import ./entries { Arrival, Count, key_of }

// The cartons that one withdrawal took from one lot.
pub data Pick { withdrawal: Int, day: Day, cartons: Count }

pub type Lot {
  pub readonly id: Int,
  pub readonly arrived: Day,
  pub readonly arrival: Arrival,
  pub readonly goods_key: Text,
  pub readonly picks: List<Pick>,
  pub readonly left: Int,
}
  // No more cartons leave than came in, and none leaves before it has come.
  claim @left >= 0 and @left == @arrival.cartons - @picks.sum(pick => pick.cartons)
  claim every pick in @picks { pick.day >= @arrived }
  claim key_of(@arrival.goods) == @goods_key

pub fn Lot.new(id: Int, arrived: Day, arrival: Arrival) -> Lot {
  goods_key = unicode.name_key(arrival.goods)
  Lot { id, arrived, arrival, goods_key, picks: [], left: arrival.cartons }
}

pub fn Lot.pick(edit self, pick: Pick) {
  proved require pick.cartons <= @left and pick.day >= @arrived

  @picks.push(pick)
  @left -= pick.cartons
}

pub fn Lot.age_on(self, day: Day) -> Int { day - @arrived + 1 }

// The cartons that are in the warehouse for any part of a day, which includes those that leave on
// it.
pub fn Lot.cartons_on(self, day: Int) -> Int {
  spec yet_to_leave = @picks.sum(pick => if pick.day >= day { pick.cartons } else { 0 })
  claim result == if day < @arrived { 0 } else { @left + yet_to_leave }
  claim 0 <= result <= @arrival.cartons

  if day < @arrived { return 0 }
  @arrival.cartons - @picks.sum(pick => if pick.day < day { pick.cartons } else { 0 })
}

// The cartons that are still there once the day's withdrawals have gone.
pub fn Lot.cartons_after(self, day: Int) -> Int { @cartons_on(day) - @withdrawn_on(day) }

pub fn Lot.withdrawn_on(self, day: Int) -> Int {
  @picks.sum(pick => if pick.day == day { pick.cartons } else { 0 })
}

// Pickers finish an opened pallet before they open another, so at most one is partly empty.
pub fn pallets_for(cartons: Int, per_pallet: Count) -> Int {
  require cartons >= 0
  claim (result - 1) * per_pallet < cartons <= result * per_pallet

  cartons.ceil_div(per_pallet)
}

pub fn Lot.pallets_on(self, day: Int) -> Int {
  // A lot takes up room from the day that it arrives until the day that its last carton leaves.
  spec has_cartons = @left > 0 or @picks.any(pick => pick.day >= day)
  claim (result > 0) == (day >= @arrived and has_cartons)

  // There are just enough pallets to hold those cartons.
  claim (result - 1) * @arrival.per_pallet < @cartons_on(day) <= result * @arrival.per_pallet

  pallets_for(@cartons_on(day), @arrival.per_pallet)
}

// The cartons on the partly filled pallet, or 0 if every pallet is full.
pub fn Lot.loose_cartons_on(self, day: Int) -> Int { @cartons_on(day) % @arrival.per_pallet }

// Taking cartons out never adds a pallet.
pub proof fn pallets_never_grow(lot: Lot, earlier: Int, later: Int) {
  require lot.arrived <= earlier <= later
  claim lot.pallets_on(later) <= lot.pallets_on(earlier)
}

// Up to the `last` day, a lot's pallets don't depend on what's picked after it.
pub proof fn pallets_are_settled(then: Lot, now: Lot, day: Int, last: Day) {
  require day <= last and then.arrived == now.arrived and identical(then.arrival, now.arrival)
  require identical(
    then.picks.filter(pick => pick.day <= last),
    now.picks.filter(pick => pick.day <= last),
  )
  claim then.pallets_on(day) == now.pallets_on(day)

  prove then.picks.sum(pick => if pick.day < day { pick.cartons } else { 0 })
    == then.picks
      .filter(pick => pick.day <= last)
      .sum(pick => if pick.day < day { pick.cartons } else { 0 })
  prove now.picks.sum(pick => if pick.day < day { pick.cartons } else { 0 })
    == now.picks
      .filter(pick => pick.day <= last)
      .sum(pick => if pick.day < day { pick.cartons } else { 0 })
}

test "a pallet is occupied through the day that its last carton leaves" {
  arrival = Arrival { lot: "A", goods: "Tea", cartons: 25, per_pallet: 10, free_days: 0 }
  var lot = Lot(1, 100, arrival)
  lot.pick(Pick { withdrawal: 2, day: 101, cartons: 4 })
  lot.pick(Pick { withdrawal: 3, day: 102, cartons: 1 })
  lot.pick(Pick { withdrawal: 4, day: 104, cartons: 20 })

  days = [99, 100, 101, 102, 103, 104, 105]
  expect days.map(day => lot.cartons_on(day)) == [0, 25, 25, 21, 20, 20, 0]
  expect days.map(day => lot.pallets_on(day)) == [0, 3, 3, 3, 2, 2, 0]
  expect days.map(day => lot.loose_cartons_on(day)) == [0, 5, 5, 1, 0, 0, 0]
}
