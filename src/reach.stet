// The rule for where a lot could have been, which goes by stores and dates alone. It's written for
// claims, and tracer.stet answers the same questions for the program.
import time { Date }
import ./records { CustomerReturn, Lot, Records, Sale, Transfer }
import ./stock { Place }

// Some of an item went from one store to another, on a truck or with a customer.
pub data Leg { item: Text, from: Text, left: Date, to: Text, arrived: Date } where left <= arrived

pub spec fn Leg.is_by_truck(self, transfer: Transfer) -> Bool {
  (transfer.item, transfer.from, transfer.shipped, transfer.to) == (@item, @from, @left, @to)
    and transfer.arrived == @arrived
}

pub spec fn Leg.is_by_customer(self, sale: Sale, brought: CustomerReturn) -> Bool {
  brought.sale == sale.id
    and brought.store != sale.store
    and (sale.item, sale.store, sale.sold) == (@item, @from, @left)
    and (brought.store, brought.returned) == (@to, @arrived)
}

pub spec fn Leg.is_recorded(self, records: Records) -> Bool {
  opaque
  (any transfer in records.transfers { @is_by_truck(transfer) }) or any sale in records.sales {
    any brought in records.customer_returns { @is_by_customer(sale, brought) }
  }
}

// Where and when a lot arrived, which is all that its routes depend on.
pub data Origin { item: Text, store: Text, day: Date }

// The legs take a lot from its origin to this store by `day`, and none leaves before it's there.
pub spec fn leads_to(legs: [Leg], origin: Origin, store: Str, day: Date, records: Records) -> Bool {
  last = legs.last() else return store == origin.store and origin.day <= day
  last.is_recorded(records)
    and last.item == origin.item
    and last.to == store
    and last.arrived <= day
    and leads_to(legs[..legs.size - 1], origin, last.from, last.left, records)
}

// A route may have any number of legs.
pub spec data Route { legs: List<Leg> }

pub spec fn Origin.reaches(self, store: Str, day: Date, records: Records) -> Bool {
  opaque
  any route: Route { leads_to(route.legs, self, store, day, records) }
}

pub spec fn could_reach(lot: Lot, store: Str, day: Date, records: Records) -> Bool {
  opaque
  arrived = lot.arrived else return false
  Origin { item: lot.item, store: lot.store, day: arrived }.reaches(store, day, records)
}

// Whether the lot could be in this place on `day`. A truck or a customer can only have a lot that
// could have been in the store that its units came from, on the day that they left it.
pub spec fn could_hold(place: Place, lot: Lot, day: Date, records: Records) -> Bool {
  opaque
  if place is :store(store) | :missing(store) { return could_reach(lot, store, day, records) }
  any start: Departure {
    start.is_of(place, records) and could_reach(lot, start.store, start.day, records)
  }
}

pub data Departure { store: Text, day: Date }

pub spec fn Departure.is_of(self, place: Place, records: Records) -> Bool {
  match place {
    :transfer_truck(id) => any each in records.transfers {
      (each.id, each.from, each.shipped) == (id, @store, @day)
    }
    :customer(_, id) => any brought in records.customer_returns {
      brought.id == id and any sale in records.sales {
        (sale.id, sale.store, sale.sold) == (brought.sale, @store, @day)
      }
    }
    else => false
  }
}

pub proof fn starts_at_its_store(origin: Origin, records: Records) {
  claim origin.reaches(origin.store, origin.day, records)

  prove leads_to(Route { legs: [] }.legs, origin, origin.store, origin.day, records)
}

pub proof fn stays(origin: Origin, store: Str, day: Date, records: Records) {
  claim every since: Date {
    if since <= day and origin.reaches(store, since, records) {
      origin.reaches(store, day, records)
    }
  }
}

pub proof fn takes_leg(origin: Origin, leg: Leg, since: Date, day: Date, records: Records) {
  require origin.reaches(leg.from, since, records)
  require leg.is_recorded(records)
    and leg.item == origin.item
    and since <= leg.left
    and leg.arrived <= day
  claim origin.reaches(leg.to, day, records)

  prove every route: Route {
    if leads_to(route.legs, origin, leg.from, since, records) {
      origin.reaches(leg.to, day, records)
    }
  } by {
    longer = Route { legs: route.legs + [leg] }
    prove leads_to(route.legs, origin, leg.from, leg.left, records)
    prove leads_to(longer.legs, origin, leg.to, day, records)
  }
}
