// Works out which stores a lot could have reached, from stores and dates alone.
import time { Date }
import ./records { CustomerReturn, Lot, Records, Sale, Transfer }

// Some of an item went from one store to another, on a truck or with a customer.
data Leg { item: Text, from: Text, left: Date, to: Text, arrived: Date }

spec fn Leg.is_by_truck(self, transfer: Transfer) -> Bool {
  (transfer.item, transfer.from, transfer.shipped, transfer.to) == (@item, @from, @left, @to)
    and transfer.arrived == @arrived
}

spec fn Leg.is_by_customer(self, sale: Sale, brought: CustomerReturn) -> Bool {
  brought.sale == sale.id
    and brought.store != sale.store
    and (sale.item, sale.store, sale.sold) == (@item, @from, @left)
    and (brought.store, brought.returned) == (@to, @arrived)
}

spec fn Leg.is_recorded(self, records: Records) -> Bool {
  (any transfer in records.transfers { @is_by_truck(transfer) }) or any sale in records.sales {
    any brought in records.customer_returns { @is_by_customer(sale, brought) }
  }
}

// The legs take the lot from its own store to this one by `day`, and none leaves before it's there.
spec fn leads_to(legs: [Leg], lot: Lot, store: Str, day: Date, records: Records) -> Bool {
  last = legs.last() else return store == lot.store and lot.arrived is some(since) and since <= day
  last.is_recorded(records)
    and last.item == lot.item
    and last.to == store
    and last.arrived <= day
    and leads_to(legs[..legs.size - 1], lot, last.from, last.left, records)
}

spec data Route { legs: List<Leg> }

pub spec fn could_reach(lot: Lot, store: Str, day: Date, records: Records) -> Bool {
  any route: Route { leads_to(route.legs, lot, store, day, records) }
}
