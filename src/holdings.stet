// Lists the unsold stock on a day, which is the evidence for that day's claims.
import csv { Csv }
import time { Date }
import ./records { Lot, Price, Records, Units }
import ./replay { replay }
import ./stock { Place }
import ./timeline { timelines }
import ./validation { is_consistent, validate }

pub type Location = store | supplier_truck | transfer_truck

// `name` is the store's name, or the id of the lot or the transfer that the truck carries.
pub data Holding is Csv {
  supplier: Text,
  lot: Text,
  item: Text,
  bought: Date,
  location: Location,
  name: Text,
  units: Units,
  unit_cost: Price,
}

// Returns what's unsold at the start of `day`, by supplier, lot and location. Costs are as that
// day's cuts left them. It fails with a `Problem` if the records contradict each other.
pub fn find_holdings(records: Records, day: Date) -> List<Holding> {
  claim if succeeds { is_consistent(records) }

  validate(records)
  var holdings = List<Holding>()
  for item, events in timelines(records) {
    stock = replay(item, events, day)
    for place, pile in stock.piles {
      (location, name) = locate(place) else continue

      // A cut can bring two parcels of a lot to the same cost.
      for alike in pile.parcels.chunks_by(parcel => (parcel.lot, parcel.cost)) {
        Lot { id, supplier, bought, .. } = stock.lots[alike[0].lot]
        units = alike.sum(parcel => parcel.units)
        holdings.push(Holding {
          supplier,
          lot: id,
          item,
          bought,
          location,
          name,
          units,
          unit_cost: alike[0].cost,
        })
      }
    }
  }

  holdings.sort_by(each => (each.supplier[..], each.lot[..], Int(each.location), each.name[..]))
  holdings
}

fn locate(place: Place) -> (Location, Text)? {
  claim (result is not none) == place.is_unsold()

  match place {
    :store(name) => (:store, name)
    :supplier_truck(lot) => (:supplier_truck, lot)
    :transfer_truck(transfer) => (:transfer_truck, transfer)
    :customer(_) | :gone => none
  }
}
