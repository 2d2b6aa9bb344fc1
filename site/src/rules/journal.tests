import ./fixtures { arrive, withdraw }
import ./stock { Shortage }

fn shares(journal: Journal, id: Int) -> List<Text> {
  journal.shares_of(id).map(share => "{share.cartons} from {share.lot}")
}

// The lots are entered out of order, and the oldest of all holds other goods.
fn three_lots() -> List<Entry> {
  [
    arrive(1, "2026-03-05", "Tea", 30),
    arrive(2, "2026-03-02", "tea", 20),
    arrive(3, "2026-03-01", "Rice", 50),
  ]
}

test "a withdrawal empties the oldest matching lot first" {
  journal = Journal.of(three_lots() + [withdraw(4, "2026-03-09", :oldest("TEA"), 25)])
  expect shares(journal, 4) == ["20 from L2", "5 from L1"]
}

test "a named lot is used even if there's an older one, and is never made up from another" {
  journal = Journal.of(three_lots() + [withdraw(4, "2026-03-09", :lot(1), 30)])
  expect shares(journal, 4) == ["30 from L1"]
  expect Journal.of(three_lots() + [withdraw(4, "2026-03-09", :lot(1), 31)]) fails Shortage {
    available: 30,
    ..,
  }
}

test "goods can leave on the day that they come, and no sooner" {
  journal = Journal.of([withdraw(0, "2026-03-05", :oldest("Tea"), 50)] + three_lots())
  expect shares(journal, 0) == ["20 from L2", "30 from L1"]
  expect Journal.of(three_lots() + [withdraw(4, "2026-03-04", :oldest("Tea"), 21)]) fails Shortage {
    available: 20,
    ..,
  }
}

test "a backdated withdrawal can't leave a later one short" {
  later = withdraw(4, "2026-03-20", :oldest("Rice"), 45)
  expect Journal.of(
    three_lots() + [later, withdraw(5, "2026-03-10", :oldest("Rice"), 6)]
  ) fails Shortage { order: Order { id: 4, .. }, available: 44 }
}

test "of two lots that came on one day, the one entered first is the older" {
  lots = [arrive(2, "2026-03-01", "Tea", 5), arrive(1, "2026-03-01", "Tea", 5)]
  journal = Journal.of(lots + [withdraw(3, "2026-03-01", :oldest("Tea"), 6)])
  expect shares(journal, 3) == ["5 from L1", "1 from L2"]
}
