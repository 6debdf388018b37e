// Works out which stores a lot could have reached, from stores and dates alone.
import time { Date }
import ./records { CustomerReturn, Lot, Records, Sale, Transfer }
import ./stock { Place }

// Some of an item went from one store to another, on a truck or with a customer.
data Leg { item: Text, from: Text, left: Date, to: Text, arrived: Date } where left <= arrived

spec fn Leg.is_by_truck(self, transfer: Transfer) -> Bool {
  (transfer.item, transfer.from, transfer.shipped, transfer.to) == (@item, @from, @left, @to)
    and transfer.arrived == @arrived
}

spec fn Leg.is_by_customer(self, sale: Sale, brought: CustomerReturn) -> Bool {
  brought.sale == sale.id
    and brought.store != sale.store
    and (sale.item, sale.store, sale.sold) == (@item, @from, @left)
    and (brought.store, brought.returned) == (@to, @arrived)
}

spec fn Leg.is_recorded(self, records: Records) -> Bool {
  opaque
  (any transfer in records.transfers { @is_by_truck(transfer) }) or any sale in records.sales {
    any brought in records.customer_returns { @is_by_customer(sale, brought) }
  }
}

// The legs take the lot from its own store to this one by `day`, and none leaves before it's there.
spec fn leads_to(legs: [Leg], lot: Lot, store: Str, day: Date, records: Records) -> Bool {
  claim if result { lot.arrived is some(since) and since <= day }

  last = legs.last() else return store == lot.store and lot.arrived is some(since) and since <= day
  last.is_recorded(records)
    and last.item == lot.item
    and last.to == store
    and last.arrived <= day
    and leads_to(legs[..legs.size - 1], lot, last.from, last.left, records)
}

// A route may have any number of legs.
spec data Route { legs: List<Leg> }

pub spec fn could_reach(lot: Lot, store: Str, day: Date, records: Records) -> Bool {
  opaque
  any route: Route { leads_to(route.legs, lot, store, day, records) }
}

// Whether the lot could be in this place on `day`. A truck or a customer can only have a lot that
// could have been in the store that its units came from, on the day that they left it.
pub spec fn could_hold(place: Place, lot: Lot, day: Date, records: Records) -> Bool {
  opaque
  if place is :store(store) | :missing(store) { return could_reach(lot, store, day, records) }
  any start: Departure {
    start.is_of(place, records) and could_reach(lot, start.store, start.day, records)
  }
}

data Departure { store: Text, day: Date }

spec fn Departure.is_of(self, place: Place, records: Records) -> Bool {
  match place {
    :transfer_truck(id) => any each in records.transfers {
      (each.id, each.from, each.shipped) == (id, @store, @day)
    }
    :customer(_, id) => any brought in records.customer_returns {
      brought.id == id and any sale in records.sales {
        (sale.id, sale.store, sale.sold) == (brought.sale, @store, @day)
      }
    }
    else => false
  }
}

// The legs that leave each store, and those between each pair of stores, by item. Only a return to
// a supplier needs a route, so `items` has just those that have one, and the others are left out.
pub type Routes {
  items: Set<Text>,
  by_start: Map<(Text, Text), List<Leg>>,
  by_ends: Map<(Text, Text, Text), List<Leg>>,
  departures: Map<Place, Departure>,
  pub readonly records: ProofOnly<Records>,
}
  claim every place, start in @departures { start.is_of(place, @records) }
  claim every leg: Leg {
    if @items.has(leg.item) and leg.is_recorded(@records) {
      @by_start.get((leg.item, leg.from)) is some(legs) and legs.has(leg)
    }
  }
  claim every key, legs in @by_start {
    every leg in legs { leg.is_recorded(@records) and key == (leg.item, leg.from) }
  }
  claim every key, legs in @by_ends {
    every leg in legs {
      leg.is_recorded(@records) and key == (leg.item, leg.from, leg.to)
    }
  }

// The records' transfers and customers' returns have to be valid.
pub fn Routes.new(records: Records) -> Routes {
  claim result.records == records

  sent_back = Set.of(records.supplier_returns.map(each => each.lot))
  items: Set<Text> = Set.of(records.lots.filter(lot => sent_back.has(lot.id)).map(lot => lot.item))

  // In this order, a search finds the best leg to each store first.
  var legs = find_legs(records, items)
  legs.sort_by(leg => leg.arrived)
  prove every leg: Leg {
    legs.has(leg) == (items.has(leg.item) and leg.is_recorded(records))
  }

  Routes {
    items,
    by_start: legs.group_by(leg => (leg.item, leg.from)),
    by_ends: legs.group_by(leg => (leg.item, leg.from, leg.to)),
    departures: find_departures(records, items),
    records: proof_only(records),
  }
}

fn find_departures(records: Records, items: Set<Text>) -> Map<Place, Departure> {
  claim every place, start in result { start.is_of(place, records) }

  var departures = Map<Place, Departure>()
  for Transfer { id, item, from, shipped, .. } in records.transfers {
    if items.has(item) {
      departures[:transfer_truck(id)] = Departure { store: from, day: shipped }
    }
  }

  by_sale = records.customer_returns.group_by(each => each.sale)
  for sale in records.sales {
    if not items.has(sale.item) { continue }
    for CustomerReturn { id, returned, .. } in by_sale.get(sale.id) else [] {
      departures[:customer(returned, id)] = Departure { store: sale.store, day: sale.sold }
    }
  }

  departures
}

fn find_legs(records: Records, items: Set<Text>) -> List<Leg> {
  claim every leg: Leg {
    result.has(leg) == (items.has(leg.item) and leg.is_recorded(records))
  }

  var legs = List<Leg>()
  for at, Transfer { item, from, to, shipped, arrived, .. } in records.transfers {
    invariant every leg: Leg {
      legs.has(leg)
        == (items.has(leg.item) and any each in records.transfers[..at] { leg.is_by_truck(each) })
    }

    if items.has(item) and arrived is some(day) {
      legs.push(Leg { item, from, left: shipped, to, arrived: day })
    }
  }

  spec by_truck = legs
  by_sale = records.customer_returns.group_by(each => each.sale)
  for at, sale in records.sales {
    invariant every leg: Leg {
      legs.has(leg)
        == (by_truck.has(leg)
          or (items.has(leg.item) and any each in records.sales[..at] {
            any brought in records.customer_returns { leg.is_by_customer(each, brought) }
          }))
    }

    if not items.has(sale.item) { continue }
    brought_back = by_sale.get(sale.id) else continue
    add_legs(edit legs, sale, brought_back)
  }

  legs
}

fn add_legs(edit legs: List<Leg>, sale: Sale, brought_back: [CustomerReturn]) {
  proved require every each in brought_back { each.sale == sale.id }
  claim every leg: Leg {
    legs.has(leg)
      == ((old legs).has(leg) or any each in brought_back { leg.is_by_customer(sale, each) })
  }

  for CustomerReturn { store, returned, .. } in brought_back {
    if store == sale.store { continue }
    legs.push(Leg {
      item: sale.item,
      from: sale.store,
      left: sale.sold,
      to: store,
      arrived: returned,
    })
  }
}

pub fn Routes.can_hold(self, place: Place, lot: Lot, day: Date) -> Bool {
  claim if result { could_hold(place, lot, day, @records) }

  if place is :store(store) | :missing(store) { return @can_bring(lot, store, day) }
  start = @departures.get(place) else panic("any other units are on a transfer or with a customer")
  @can_bring(lot, start.store, start.day)
}

// Whether the lot could be in the store by `day`. This visits stores in the order that the lot
// could first get to them, as Dijkstra's algorithm does.
pub fn Routes.can_bring(self, lot: Lot, store: Str, day: Date) -> Bool {
  require @items.has(lot.item)
  claim result == could_reach(lot, store, day, @records)

  proof arrives_first(lot, store, day, @records)
  arrived = lot.arrived else return false
  if arrived > day { return false }

  proof starts_at_its_store(lot, arrived, @records)
  if @is_near(lot, lot.store, arrived, store, day) { return true }

  var earliest = Map<Text, Date>(), to_visit = Heap<(Date, Text)>()
  earliest[lot.store] = arrived
  to_visit.push((arrived, lot.store), (a, b) => a < b)
  while to_visit.pop((a, b) => a < b) is some(next) {
    invariant not earliest.has(store)
      and earliest.get(lot.store) is some(first)
      and first <= arrived
    invariant every visit in to_visit.items() {
      visit.0 <= day and could_reach(lot, visit.1, visit.0, @records)
    }

    invariant every other, first in earliest {
      to_visit.items().has((first, other)) or @are_followed(lot.item, other, first, day, earliest)
    }

    (since, from) = (next.0, next.1[..])
    if earliest[from] < since { continue }
    legs = @by_start.get((lot.item, from)) else []
    for at, leg in legs {
      invariant not earliest.has(store)
        and earliest.get(lot.store) is some(first)
        and first <= arrived
      invariant every visit in to_visit.items() {
        visit.0 <= day and could_reach(lot, visit.1, visit.0, @records)
      }

      invariant every other, first in earliest {
        to_visit.items().has((first, other))
          or (first, other) == next
          or @are_followed(lot.item, other, first, day, earliest)
      }

      invariant every each in legs[..at] { each.is_followed(since, day, earliest) }

      if leg.left < since or leg.arrived > day { continue }
      if earliest.get(leg.to) is some(known) and known <= leg.arrived { continue }
      proof goes_on(lot, leg, since, leg.arrived, @records)
      if @is_near(lot, leg.to, leg.arrived, store, day) { return true }
      earliest[leg.to] = leg.arrived
      to_visit.push((leg.arrived, leg.to), (a, b) => a < b)
    }
  }

  prove every route: Route { not leads_to(route.legs, lot, store, day, @records) } by {
    if leads_to(route.legs, lot, store, day, @records) {
      no_other_way(self, lot, route.legs, store, day, day, earliest)
    }
  }

  false
}

// If the leg can be taken between these days, its store is known to be reached as early as that.
spec fn Leg.is_followed(self, since: Date, day: Date, earliest: Map<Text, Date>) -> Bool {
  @left < since or @arrived > day or (earliest.get(@to) is some(known) and known <= @arrived)
}

spec fn Routes.are_followed(
  self,
  item: Str,
  from: Str,
  since: Date,
  day: Date,
  earliest: Map<Text, Date>,
) -> Bool {
  every leg in @by_start.get((item, from)) else [] { leg.is_followed(since, day, earliest) }
}

// Whether a lot that's in `from` since one day needs at most one leg to be in `to` by another.
// Looking that far ahead saves going through all of a warehouse's legs for each store's return.
fn Routes.is_near(self, lot: Lot, from: Str, since: Date, to: Str, day: Date) -> Bool {
  proved require since <= day and could_reach(lot, from, since, @records)
  claim if from == to { result }
  claim if result { could_reach(lot, to, day, @records) }

  if from == to { return true }
  legs = @by_ends.get((lot.item, from, to)) else return false
  leg = legs.first_where(each => since <= each.left and each.arrived <= day) else return false
  proof goes_on(lot, leg, since, day, @records)
  true
}

proof fn arrives_first(lot: Lot, store: Str, day: Date, records: Records) {
  claim if could_reach(lot, store, day, records) { lot.arrived is some(since) and since <= day }

  prove every route: Route {
    if leads_to(route.legs, lot, store, day, records) {
      lot.arrived is some(since) and since <= day
    }
  }
}

proof fn starts_at_its_store(lot: Lot, day: Date, records: Records) {
  require lot.arrived is some(since) and since <= day
  claim could_reach(lot, lot.store, day, records)

  prove leads_to(Route { legs: [] }.legs, lot, lot.store, day, records)
}

proof fn goes_on(lot: Lot, leg: Leg, since: Date, day: Date, records: Records) {
  require could_reach(lot, leg.from, since, records)
  require leg.is_recorded(records)
    and leg.item == lot.item
    and since <= leg.left
    and leg.arrived <= day
  claim could_reach(lot, leg.to, day, records)

  prove every route: Route {
    if leads_to(route.legs, lot, leg.from, since, records) {
      could_reach(lot, leg.to, day, records)
    }
  } by {
    longer = Route { legs: route.legs + [leg] }
    prove leads_to(route.legs, lot, leg.from, leg.left, records)
    prove leads_to(longer.legs, lot, leg.to, day, records)
  }
}

// Once every leg from the stores that were found has been followed, no route leads anywhere else.
proof fn no_other_way(
  routes: Routes,
  lot: Lot,
  legs: [Leg],
  store: Str,
  until: Date,
  day: Date,
  earliest: Map<Text, Date>,
) {
  require earliest.get(lot.store) is some(first) and first <= (lot.arrived else first)
  require every from, since in earliest {
    routes.are_followed(lot.item, from, since, day, earliest)
  }

  require routes.items.has(lot.item)
    and until <= day
    and leads_to(legs, lot, store, until, routes.records)
  claim earliest.get(store) is some(known) and known <= until

  if legs.last() is some(last) {
    no_other_way(routes, lot, legs[..legs.size - 1], last.from, last.left, day, earliest)
  }
}
