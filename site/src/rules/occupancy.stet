// The floor on one day. It's read off the month's priced lines, so it shows just what's charged.
import ./invoice { Invoice }
import ./line { Band }
import ./tariff { Aed, max_steps }

pub data Layer { band: Band, pallets: Int }

pub data Occupancy { pallets: Int, cost: Aed, layers: List<Layer> }

// An Occupancy for each day of the month, whose layers have the oldest and dearest stock first.
pub fn daily_occupancy(invoice: Invoice) -> List<Occupancy> {
  var bands = List<Band>()
  for step in reverse 0..max_steps { bands.push(:step(step)) }
  bands.push(:free)

  List.filled_by(invoice.period().size(), i => {
    charges = invoice.storage.map(line => line.days[i])
    layers = bands.map(band => {
      Layer { band, pallets: charges.sum(it => if it.band == band { it.quantity } else { 0 }) }
    })

    Occupancy {
      pallets: charges.sum(it => it.quantity),
      cost: charges.sum(it => it.amount()),
      layers: layers.filter(layer => layer.pallets > 0),
    }
  })
}
