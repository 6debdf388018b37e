// Works out which stores a lot could have reached, from stores and dates alone.
import time { Date }
import ./records { CustomerReturn, Lot, Records, Sale, Transfer }
import ./stock { Place }

// Some of an item went from one store to another, on a truck or with a customer.
data Leg { item: Text, from: Text, left: Date, to: Text, arrived: Date } where left <= arrived

spec fn Leg.is_by_truck(self, transfer: Transfer) -> Bool {
  (transfer.item, transfer.from, transfer.shipped, transfer.to) == (@item, @from, @left, @to)
    and transfer.arrived == @arrived
}

spec fn Leg.is_by_customer(self, sale: Sale, brought: CustomerReturn) -> Bool {
  brought.sale == sale.id
    and brought.store != sale.store
    and (sale.item, sale.store, sale.sold) == (@item, @from, @left)
    and (brought.store, brought.returned) == (@to, @arrived)
}

spec fn Leg.is_recorded(self, records: Records) -> Bool {
  opaque
  (any transfer in records.transfers { @is_by_truck(transfer) }) or any sale in records.sales {
    any brought in records.customer_returns { @is_by_customer(sale, brought) }
  }
}

// Where and when a lot arrived, which is all that its routes depend on.
data Origin { item: Text, store: Text, day: Date }

// The legs take a lot from its origin to this store by `day`, and none leaves before it's there.
spec fn leads_to(legs: [Leg], origin: Origin, store: Str, day: Date, records: Records) -> Bool {
  last = legs.last() else return store == origin.store and origin.day <= day
  last.is_recorded(records)
    and last.item == origin.item
    and last.to == store
    and last.arrived <= day
    and leads_to(legs[..legs.size - 1], origin, last.from, last.left, records)
}

// A route may have any number of legs.
spec data Route { legs: List<Leg> }

spec fn Origin.reaches(self, store: Str, day: Date, records: Records) -> Bool {
  opaque
  any route: Route { leads_to(route.legs, self, store, day, records) }
}

pub spec fn could_reach(lot: Lot, store: Str, day: Date, records: Records) -> Bool {
  opaque
  arrived = lot.arrived else return false
  Origin { item: lot.item, store: lot.store, day: arrived }.reaches(store, day, records)
}

// Whether the lot could be in this place on `day`. A truck or a customer can only have a lot that
// could have been in the store that its units came from, on the day that they left it.
pub spec fn could_hold(place: Place, lot: Lot, day: Date, records: Records) -> Bool {
  opaque
  if place is :store(store) | :missing(store) { return could_reach(lot, store, day, records) }
  any start: Departure {
    start.is_of(place, records) and could_reach(lot, start.store, start.day, records)
  }
}

data Departure { store: Text, day: Date }

spec fn Departure.is_of(self, place: Place, records: Records) -> Bool {
  match place {
    :transfer_truck(id) => any each in records.transfers {
      (each.id, each.from, each.shipped) == (id, @store, @day)
    }
    :customer(_, id) => any brought in records.customer_returns {
      brought.id == id and any sale in records.sales {
        (sale.id, sale.store, sale.sold) == (brought.sale, @store, @day)
      }
    }
    else => false
  }
}

// The legs that leave one store, by where they go, and in the order that they arrive.
type Roads = Map<Text, List<Leg>>

// `roads` goes by item and store. Only a return to a supplier needs a route, so `items` has just
// those that have one, and the others are left out.
pub type Routes {
  items: Set<Text>,
  roads: Map<(Text, Text), Roads>,
  departures: Map<Place, Departure>,
  pub readonly records: ProofOnly<Records>,
}
  claim every place, start in @departures { start.is_of(place, @records) }
  claim every item: Text, from: Text, to: Text {
    are_by_arrival(legs_between(@roads, item, from, to)) and every leg: Leg {
      legs_between(@roads, item, from, to).has(leg)
        == ((leg.item, leg.from, leg.to) == (item, from, to)
          and @items.has(item)
          and leg.is_recorded(@records))
    }
  }

spec fn legs_between(roads: Map<(Text, Text), Roads>, item: Text, from: Text, to: Text) -> [Leg] {
  from_here = roads.get((item, from)) else return []
  from_here.get(to) else []
}

spec fn are_by_arrival(legs: [Leg]) -> Bool {
  every later in 0..legs.size {
    every earlier in 0..later { legs[earlier].arrived <= legs[later].arrived }
  }
}

// The records' transfers and customers' returns have to be valid.
pub fn Routes.new(records: Records) -> Routes {
  claim result.records == records

  sent_back = Set.of(records.supplier_returns.map(each => each.lot))
  items: Set<Text> = Set.of(records.lots.filter(lot => sent_back.has(lot.id)).map(lot => lot.item))

  Routes {
    items,
    roads: group_by_road(find_legs(records, items)),
    departures: find_departures(records, items),
    records: proof_only(records),
  }
}

fn group_by_road(take legs: List<Leg>) -> Map<(Text, Text), Roads> {
  legs.sort_by(leg => leg.arrived)
  var roads = Map<(Text, Text), Roads>()
  for leg in legs {
    roads.get_or_insert((leg.item, leg.from), Map()).get_or_insert(leg.to, []).push(leg)
  }

  roads
}

fn find_departures(records: Records, items: Set<Text>) -> Map<Place, Departure> {
  claim every place, start in result { start.is_of(place, records) }

  var departures = Map<Place, Departure>()
  for Transfer { id, item, from, shipped, .. } in records.transfers {
    if items.has(item) {
      departures[:transfer_truck(id)] = Departure { store: from, day: shipped }
    }
  }

  by_sale = records.customer_returns.group_by(each => each.sale)
  for sale in records.sales {
    if not items.has(sale.item) { continue }
    for CustomerReturn { id, returned, .. } in by_sale.get(sale.id) else [] {
      departures[:customer(returned, id)] = Departure { store: sale.store, day: sale.sold }
    }
  }

  departures
}

fn find_legs(records: Records, items: Set<Text>) -> List<Leg> {
  claim every leg: Leg {
    result.has(leg) == (items.has(leg.item) and leg.is_recorded(records))
  }

  var legs = List<Leg>()
  for at, Transfer { item, from, to, shipped, arrived, .. } in records.transfers {
    invariant every leg: Leg {
      legs.has(leg)
        == (items.has(leg.item) and any each in records.transfers[..at] { leg.is_by_truck(each) })
    }

    if items.has(item) and arrived is some(day) {
      legs.push(Leg { item, from, left: shipped, to, arrived: day })
    }
  }

  spec by_truck = legs
  by_sale = records.customer_returns.group_by(each => each.sale)
  for at, sale in records.sales {
    invariant every leg: Leg {
      legs.has(leg)
        == (by_truck.has(leg)
          or (items.has(leg.item) and any each in records.sales[..at] {
            any brought in records.customer_returns { leg.is_by_customer(each, brought) }
          }))
    }

    if not items.has(sale.item) { continue }
    brought_back = by_sale.get(sale.id) else continue
    add_legs(edit legs, sale, brought_back)
  }

  legs
}

fn add_legs(edit legs: List<Leg>, sale: Sale, brought_back: [CustomerReturn]) {
  proved require every each in brought_back { each.sale == sale.id }
  claim every leg: Leg {
    legs.has(leg)
      == ((old legs).has(leg) or any each in brought_back { leg.is_by_customer(sale, each) })
  }

  for CustomerReturn { store, returned, .. } in brought_back {
    if store == sale.store { continue }
    legs.push(Leg {
      item: sale.item,
      from: sale.store,
      left: sale.sold,
      to: store,
      arrived: returned,
    })
  }
}

// The first day that goods could arrive by these legs, if they're ready to leave on `since`.
fn first_arrival(legs: [Leg], since: Date) -> Date? {
  past = legs.partition_point(leg => leg.arrived < since)
  legs[past..].first_where(leg => since <= leg.left)?.arrived
}

// A lot could be in this store from this day on.
data Stop { store: Text, since: Date }

fn is_earlier(a: Stop, b: Stop) -> Bool { a.since < b.since }

// Whether one leg could take an item from a stop to the store by `day`.
fn Routes.is_near(self, item: Str, from: Stop, store: Str, day: Date) -> Bool {
  roads = @roads.get((item, from.store)) else return false
  legs = roads.get(store) else return false
  first_arrival(legs, from.since) is some(arrived) and arrived <= day
}

// This visits stores in the order that a lot could first get to them, as Dijkstra's algorithm does.
// It goes only as far as each question needs, and the next one takes it up from there.
type Search { origin: Origin, earliest: Map<Text, Date>, to_visit: Heap<Stop> }

fn Search.new(origin: Origin) -> Search {
  var earliest = Map<Text, Date>(), to_visit = Heap<Stop>()
  earliest[origin.store] = origin.day
  to_visit.push(Stop { store: origin.store, since: origin.day }, is_earlier)
  Search { origin, earliest, to_visit }
}

// Looking a leg ahead saves going through all of a warehouse's stores to find just one. But a
// question looks from only this many of the stops that others left, or it would never be cheap.
const max_looks_ahead = 64

fn Search.finds(edit self, store: Str, day: Date, routes: Routes) -> Bool {
  if @has_found(store, day) { return true }
  waiting = @to_visit.unordered().first_items(max_looks_ahead)
  if waiting.any(stop => routes.is_near(@origin.item, stop, store, day)) { return true }

  while @to_visit.peek() is some(next) and next.since <= day {
    added = @visit_next(routes)
    if @has_found(store, day) { return true }
    if added.any(stop => routes.is_near(@origin.item, stop, store, day)) { return true }
  }

  false
}

fn Search.has_found(self, store: Str, day: Date) -> Bool {
  @earliest.get(store) is some(first) and first <= day
}

// Follows the legs from the next stop, and returns the stops that they add.
fn Search.visit_next(edit self, routes: Routes) -> List<Stop> {
  from = @to_visit.pop(is_earlier) else panic("a stop is left")
  var found = List<Stop>()
  roads = routes.roads.get((@origin.item, from.store)) else return found
  for store, legs in roads {
    since = first_arrival(legs, from.since) else continue
    if @has_found(store, since) { continue }
    @earliest[store] = since
    @to_visit.push(Stop { store, since }, is_earlier)
    found.push(Stop { store, since })
  }

  found
}

// Searches are forgotten once they've found this many stores in all, which takes about 200 MB.
const max_stores_kept = 2_000_000

// Says where lots could have been. It keeps its searches, since a recall asks about the same lots
// again for each store.
pub type Tracer {
  pub readonly routes: read Routes,
  searches: Map<Origin, Search> = Map(),
  stores_kept: Int = 0,
}

pub fn Tracer.new(routes: Routes) -> Tracer { Tracer { routes } }

pub fn Tracer.can_hold(edit self, place: Place, lot: Lot, day: Date) -> Bool {
  claim if result { could_hold(place, lot, day, @routes.records) }

  if place is :store(store) | :missing(store) { return @can_bring(lot, store, day) }
  start =
    @routes.departures.get(place) else panic("any other units are on a transfer or with a customer")
  @can_bring(lot, start.store, start.day)
}

// Whether the lot could be in the store by `day`.
pub fn Tracer.can_bring(edit self, lot: Lot, store: Str, day: Date) -> Bool {
  require @routes.items.has(lot.item)
  claim result == could_reach(lot, store, day, @routes.records)

  origin = Origin { item: lot.item, store: lot.store, day: lot.arrived else return false }
  if store == origin.store and origin.day <= day { return true }
  if @stores_kept > max_stores_kept {
    @searches.clear()
    @stores_kept = 0
  }

  edit search = @searches.get_or_insert_by(origin, () => Search(origin))
  known = search.earliest.size
  is_found = search.finds(store, day, @routes)
  @stores_kept += search.earliest.size - known
  is_found
}
