// An account as version 1 of the books saved it, when an issued invoice didn't keep its names.
part of account

data IssuedV1 { month: YearMonth, on: Date, tariff: Tariff } where is_bookable(month.first_day())

pub type AccountV1 {
  name: Text,
  address: Text = "",
  tariff: Tariff,
  journal: Journal,
  issued: List<IssuedV1>,
}
  claim every i in 1..@issued.size { @issued[i - 1].month < @issued[i].month }

pub AccountV1 is Json

// Its invoices take the names that its books hold.
pub fn AccountV1.upgraded(self, warehouse: Party) -> Account {
  claim identical((result.name, result.address, result.tariff), (@name, @address, @tariff))
  claim every it in result.issued { it.parties == result.parties_today(warehouse) }
  claim result.reopened.is_empty()

  // An invoice's amounts come from these alone.
  claim identical(result.journal, @journal)
  claim result.issued.map(it => (it.month, it.on, it.tariff))
    == @issued.map(it => (it.month, it.on, it.tariff))

  parties = Parties { from: warehouse, to: Party { name: @name, address: @address } }
  issued = @issued.map(it => Issued { month: it.month, on: it.on, tariff: it.tariff, parties })
  Account { name: @name, address: @address, tariff: @tariff, journal: @journal, issued }
}
