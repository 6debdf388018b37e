// Works out which stores a lot could have reached, from stores and dates alone.
import time { Date }
import ./records { CustomerReturn, Lot, Records, Sale, Transfer }
import ./stock { Place }

// Some of an item went from one store to another, on a truck or with a customer.
data Leg { item: Text, from: Text, left: Date, to: Text, arrived: Date } where left <= arrived

spec fn Leg.is_by_truck(self, transfer: Transfer) -> Bool {
  (transfer.item, transfer.from, transfer.shipped, transfer.to) == (@item, @from, @left, @to)
    and transfer.arrived == @arrived
}

spec fn Leg.is_by_customer(self, sale: Sale, brought: CustomerReturn) -> Bool {
  brought.sale == sale.id
    and brought.store != sale.store
    and (sale.item, sale.store, sale.sold) == (@item, @from, @left)
    and (brought.store, brought.returned) == (@to, @arrived)
}

spec fn Leg.is_recorded(self, records: Records) -> Bool {
  opaque
  (any transfer in records.transfers { @is_by_truck(transfer) }) or any sale in records.sales {
    any brought in records.customer_returns { @is_by_customer(sale, brought) }
  }
}

// Where and when a lot arrived, which is all that its routes depend on.
data Origin { item: Text, store: Text, day: Date }

// The legs take a lot from its origin to this store by `day`, and none leaves before it's there.
spec fn leads_to(legs: [Leg], origin: Origin, store: Str, day: Date, records: Records) -> Bool {
  last = legs.last() else return store == origin.store and origin.day <= day
  last.is_recorded(records)
    and last.item == origin.item
    and last.to == store
    and last.arrived <= day
    and leads_to(legs[..legs.size - 1], origin, last.from, last.left, records)
}

// A route may have any number of legs.
spec data Route { legs: List<Leg> }

spec fn Origin.reaches(self, store: Str, day: Date, records: Records) -> Bool {
  opaque
  any route: Route { leads_to(route.legs, self, store, day, records) }
}

pub spec fn could_reach(lot: Lot, store: Str, day: Date, records: Records) -> Bool {
  opaque
  arrived = lot.arrived else return false
  Origin { item: lot.item, store: lot.store, day: arrived }.reaches(store, day, records)
}

// Whether the lot could be in this place on `day`. A truck or a customer can only have a lot that
// could have been in the store that its units came from, on the day that they left it.
pub spec fn could_hold(place: Place, lot: Lot, day: Date, records: Records) -> Bool {
  opaque
  if place is :store(store) | :missing(store) { return could_reach(lot, store, day, records) }
  any start: Departure {
    start.is_of(place, records) and could_reach(lot, start.store, start.day, records)
  }
}

data Departure { store: Text, day: Date }

spec fn Departure.is_of(self, place: Place, records: Records) -> Bool {
  match place {
    :transfer_truck(id) => any each in records.transfers {
      (each.id, each.from, each.shipped) == (id, @store, @day)
    }
    :customer(_, id) => any brought in records.customer_returns {
      brought.id == id and any sale in records.sales {
        (sale.id, sale.store, sale.sold) == (brought.sale, @store, @day)
      }
    }
    else => false
  }
}

// The legs that leave one store, by where they go, and in the order that they arrive.
type Roads = Map<Text, List<Leg>>

// `roads` goes by item and store. Only a return to a supplier needs a route, so `items` has just
// those that have one, and the others are left out.
pub type Routes {
  items: Set<Text>,
  roads: Map<(Text, Text), Roads>,
  departures: Map<Place, Departure>,
  pub readonly records: ProofOnly<Records>,
}
  claim every place, start in @departures { start.is_of(place, @records) }
  claim every item: Text, from: Text, to: Text {
    are_by_arrival(legs_between(@roads, item, from, to)) and every leg: Leg {
      legs_between(@roads, item, from, to).has(leg)
        == ((leg.item, leg.from, leg.to) == (item, from, to)
          and @items.has(item)
          and leg.is_recorded(@records))
    }
  }

spec fn legs_between(roads: Map<(Text, Text), Roads>, item: Text, from: Text, to: Text) -> [Leg] {
  from_here = roads.get((item, from)) else return []
  from_here.get(to) else []
}

spec fn are_by_arrival(legs: [Leg]) -> Bool {
  every later in 0..legs.size {
    every earlier in 0..later { legs[earlier].arrived <= legs[later].arrived }
  }
}

// The records' transfers and customers' returns have to be valid.
pub fn Routes.new(records: Records) -> Routes {
  claim result.records == records

  sent_back = Set.of(records.supplier_returns.map(each => each.lot))
  items: Set<Text> = Set.of(records.lots.filter(lot => sent_back.has(lot.id)).map(lot => lot.item))

  Routes {
    items,
    roads: group_by_road(find_legs(records, items)),
    departures: find_departures(records, items),
    records: proof_only(records),
  }
}

fn group_by_road(take legs: List<Leg>) -> Map<(Text, Text), Roads> {
  claim is_index_of(result, old legs)

  legs.sort_by(leg => leg.arrived)
  var roads = Map<(Text, Text), Roads>()
  for at, leg in legs {
    invariant is_index_of(roads, legs[..at])

    roads.get_or_insert((leg.item, leg.from), Map()).get_or_insert(leg.to, []).push(leg)
  }

  roads
}

spec fn is_index_of(roads: Map<(Text, Text), Roads>, legs: [Leg]) -> Bool {
  every item: Text, from: Text, to: Text {
    are_by_arrival(legs_between(roads, item, from, to)) and every leg: Leg {
      legs_between(roads, item, from, to).has(leg)
        == ((leg.item, leg.from, leg.to) == (item, from, to) and legs.has(leg))
    }
  }
}

fn find_departures(records: Records, items: Set<Text>) -> Map<Place, Departure> {
  claim every place, start in result { start.is_of(place, records) }

  var departures = Map<Place, Departure>()
  for Transfer { id, item, from, shipped, .. } in records.transfers {
    if items.has(item) {
      departures[:transfer_truck(id)] = Departure { store: from, day: shipped }
    }
  }

  by_sale = records.customer_returns.group_by(each => each.sale)
  for sale in records.sales {
    if not items.has(sale.item) { continue }
    for CustomerReturn { id, returned, .. } in by_sale.get(sale.id) else [] {
      departures[:customer(returned, id)] = Departure { store: sale.store, day: sale.sold }
    }
  }

  departures
}

fn find_legs(records: Records, items: Set<Text>) -> List<Leg> {
  claim every leg: Leg {
    result.has(leg) == (items.has(leg.item) and leg.is_recorded(records))
  }

  var legs = List<Leg>()
  for at, Transfer { item, from, to, shipped, arrived, .. } in records.transfers {
    invariant every leg: Leg {
      legs.has(leg)
        == (items.has(leg.item) and any each in records.transfers[..at] { leg.is_by_truck(each) })
    }

    if items.has(item) and arrived is some(day) {
      legs.push(Leg { item, from, left: shipped, to, arrived: day })
    }
  }

  spec by_truck = legs
  by_sale = records.customer_returns.group_by(each => each.sale)
  for at, sale in records.sales {
    invariant every leg: Leg {
      legs.has(leg)
        == (by_truck.has(leg)
          or (items.has(leg.item) and any each in records.sales[..at] {
            any brought in records.customer_returns { leg.is_by_customer(each, brought) }
          }))
    }

    if not items.has(sale.item) { continue }
    brought_back = by_sale.get(sale.id) else continue
    add_legs(edit legs, sale, brought_back)
  }

  legs
}

fn add_legs(edit legs: List<Leg>, sale: Sale, brought_back: [CustomerReturn]) {
  proved require every each in brought_back { each.sale == sale.id }
  claim every leg: Leg {
    legs.has(leg)
      == ((old legs).has(leg) or any each in brought_back { leg.is_by_customer(sale, each) })
  }

  for CustomerReturn { store, returned, .. } in brought_back {
    if store == sale.store { continue }
    legs.push(Leg {
      item: sale.item,
      from: sale.store,
      left: sale.sold,
      to: store,
      arrived: returned,
    })
  }
}

// The first day that goods could arrive by these legs, if they're ready to leave on `since`.
fn first_arrival(legs: [Leg], since: Date) -> Date? {
  proved require are_by_arrival(legs)
  claim if result is some(day) {
    any leg in legs { since <= leg.left and leg.arrived == day }
  }

  claim every leg in legs {
    if since <= leg.left { result is some(day) and day <= leg.arrived }
  }

  past = legs.partition_point(leg => leg.arrived < since)
  legs[past..].first_where(leg => since <= leg.left)?.arrived
}

// A lot could be in this store from this day on.
data Stop { store: Text, since: Date }

fn is_earlier(a: Stop, b: Stop) -> Bool { a.since < b.since }

// Whether one leg could take a lot from a stop to the store by `day`.
fn Routes.is_near(self, origin: Origin, from: Stop, store: Str, day: Date) -> Bool {
  claim if result and origin.reaches(from.store, from.since, @records) {
    origin.reaches(store, day, @records)
  }

  proof goes_on(self, origin, from, store, day)
  roads = @roads.get((origin.item, from.store)) else return false
  legs = roads.get(store) else return false
  first_arrival(legs, from.since) is some(arrived) and arrived <= day
}

// This visits stores in the order that a lot could first get to them, as Dijkstra's algorithm does.
// It goes only as far as each question needs, and the next one takes it up from there.
type Search { origin: Origin, earliest: Map<Text, Date>, to_visit: Heap<Stop> }
  claim is_heap(@to_visit.items(), is_earlier)
  claim is_reached(@earliest, @origin.store, @origin.day)

// The lot could be at each stop, and the earliest one in each store is visited or still to be.
spec fn Search.is_right(self, routes: Routes) -> Bool {
  (every stop in @to_visit.items() { @origin.reaches(stop.store, stop.since, routes.records) })
    and every store, since in @earliest {
      @origin.reaches(store, since, routes.records)
        and (@to_visit.items().has(Stop { store, since })
          or is_visited(Stop { store, since }, @origin.item, @earliest, routes))
    }
}

spec fn is_visited(stop: Stop, item: Text, earliest: Map<Text, Date>, routes: Routes) -> Bool {
  every to: Text {
    every leg in legs_between(routes.roads, item, stop.store, to) {
      leg.left < stop.since or is_reached(earliest, to, leg.arrived)
    }
  }
}

fn Search.new(origin: Origin) -> Search {
  var earliest = Map<Text, Date>(), to_visit = Heap<Stop>()
  earliest[origin.store] = origin.day
  to_visit.push(Stop { store: origin.store, since: origin.day }, is_earlier)
  Search { origin, earliest, to_visit }
}

// Looking a leg ahead saves going through all of a warehouse's stores to find just one. But a
// question looks from only this many of the stops that others left, or it would never be cheap.
const max_looks_ahead = 64

fn Search.finds(edit self, store: Str, day: Date, routes: Routes) -> Bool {
  proved require @is_right(routes) and routes.items.has(@origin.item)
  claim @is_right(routes) and @origin == old @origin
  claim result == @origin.reaches(store, day, routes.records)

  proof stays(@origin, store, day, routes.records)
  if is_reached(@earliest, store, day) { return true }
  waiting = @to_visit.unordered().first_items(max_looks_ahead)
  if waiting.any(stop => routes.is_near(@origin, stop, store, day)) { return true }

  while @to_visit.peek() is some(next) and next.since <= day {
    invariant @is_right(routes) and @origin == old @origin and not is_reached(@earliest, store, day)

    added = @visit_next(routes)
    if is_reached(@earliest, store, day) { return true }
    if added.any(stop => routes.is_near(@origin, stop, store, day)) { return true }
  }

  proof heap_root_is_minimum(@to_visit.items(), is_earlier)
  prove every route: Route {
    not leads_to(route.legs, @origin, store, day, routes.records)
  } by {
    if leads_to(route.legs, @origin, store, day, routes.records) {
      no_other_way(self, routes, route.legs, store, day)
    }
  }

  false
}

fn is_reached(earliest: Map<Text, Date>, store: Str, day: Date) -> Bool {
  earliest.get(store) is some(first) and first <= day
}

// Follows the legs from the next stop, and returns the stops that they add.
fn Search.visit_next(edit self, routes: Routes) -> List<Stop> {
  proved require @is_right(routes)
  claim @is_right(routes) and @origin == old @origin
  claim every stop in result { @origin.reaches(stop.store, stop.since, routes.records) }

  from = @to_visit.pop(is_earlier) else panic("a stop is left")
  var found = List<Stop>()
  roads = routes.roads.get((@origin.item, copy from.store)) else return found
  for store, legs in roads {
    invariant is_heap(@to_visit.items(), is_earlier)
      and is_reached(@earliest, @origin.store, @origin.day)
    invariant every stop in @to_visit.items() {
      @origin.reaches(stop.store, stop.since, routes.records)
    }

    invariant every other, first in @earliest {
      stop = Stop { store: other, since: first }
      @origin.reaches(other, first, routes.records)
        and (stop == from
          or @to_visit.items().has(stop)
          or is_visited(stop, @origin.item, @earliest, routes))
    }

    invariant every to: Text {
      _rest.has(to) or every leg in legs_between(routes.roads, @origin.item, from.store, to) {
        leg.left < from.since or is_reached(@earliest, to, leg.arrived)
      }
    }

    prove legs == legs_between(routes.roads, @origin.item, from.store, store)
    since = first_arrival(legs, from.since) else continue
    if is_reached(@earliest, store, since) { continue }
    proof goes_on(routes, @origin, from, store, since)
    @earliest[store] = since
    @to_visit.push(Stop { store, since }, is_earlier)
    found.push(Stop { store, since })
  }

  found
}

// Searches are forgotten once they've found this many stores in all, to bound their memory.
const max_stores_kept = 2_000_000

// Says where lots could have been. It keeps its searches, since a recall asks about the same lots
// again for each store.
pub type Tracer {
  pub readonly routes: read Routes,
  searches: Map<Origin, Search> = Map(),
  stores_kept: Int = 0,
}
  claim every origin, search in @searches { search.origin == origin and search.is_right(@routes) }

pub fn Tracer.new(routes: Routes) -> Tracer { Tracer { routes } }

pub fn Tracer.can_hold(edit self, place: Place, lot: Lot, day: Date) -> Bool {
  claim if result { could_hold(place, lot, day, @routes.records) }
  claim identical(@routes, old @routes)

  if place is :store(store) | :missing(store) { return @can_bring(lot, store, day) }
  start =
    @routes.departures.get(place) else panic("any other units are on a transfer or with a customer")
  @can_bring(lot, start.store, start.day)
}

// Whether the lot could be in the store by `day`.
pub fn Tracer.can_bring(edit self, lot: Lot, store: Str, day: Date) -> Bool {
  require @routes.items.has(lot.item)
  claim result == could_reach(lot, store, day, @routes.records)
  claim identical(@routes, old @routes)

  origin = Origin { item: lot.item, store: lot.store, day: lot.arrived else return false }
  proof starts_at_its_store(origin, @routes.records)
  proof stays(origin, store, day, @routes.records)
  if store == origin.store and origin.day <= day { return true }
  if @stores_kept > max_stores_kept {
    @searches.clear()
    @stores_kept = 0
  }

  edit search = @searches.get_or_insert_by(origin, () => Search(origin))
  known = search.earliest.size
  is_found = search.finds(store, day, @routes)
  @stores_kept += search.earliest.size - known
  is_found
}

proof fn starts_at_its_store(origin: Origin, records: Records) {
  claim origin.reaches(origin.store, origin.day, records)

  prove leads_to(Route { legs: [] }.legs, origin, origin.store, origin.day, records)
}

proof fn stays(origin: Origin, store: Str, day: Date, records: Records) {
  claim every since: Date {
    if since <= day and origin.reaches(store, since, records) {
      origin.reaches(store, day, records)
    }
  }
}

proof fn goes_on(routes: Routes, origin: Origin, from: Stop, to: Str, day: Date) {
  claim every leg in legs_between(routes.roads, origin.item, from.store, to) {
    if origin.reaches(from.store, from.since, routes.records)
        and from.since <= leg.left
        and leg.arrived <= day {
      origin.reaches(to, day, routes.records)
    }
  } by {
    if origin.reaches(from.store, from.since, routes.records)
        and from.since <= leg.left
        and leg.arrived <= day {
      takes_leg(origin, leg, from.since, day, routes.records)
    }
  }
}

proof fn takes_leg(origin: Origin, leg: Leg, since: Date, day: Date, records: Records) {
  require origin.reaches(leg.from, since, records)
  require leg.is_recorded(records)
    and leg.item == origin.item
    and since <= leg.left
    and leg.arrived <= day
  claim origin.reaches(leg.to, day, records)

  prove every route: Route {
    if leads_to(route.legs, origin, leg.from, since, records) {
      origin.reaches(leg.to, day, records)
    }
  } by {
    longer = Route { legs: route.legs + [leg] }
    prove leads_to(route.legs, origin, leg.from, leg.left, records)
    prove leads_to(longer.legs, origin, leg.to, day, records)
  }
}

// Once every stop up to `day` has been visited, no route leads anywhere else by then.
proof fn no_other_way(search: Search, routes: Routes, legs: [Leg], store: Str, day: Date) {
  require search.is_right(routes) and routes.items.has(search.origin.item)
  require every stop in search.to_visit.items() { day < stop.since }
  require leads_to(legs, search.origin, store, day, routes.records)
  claim is_reached(search.earliest, store, day)

  if legs.last() is some(last) {
    no_other_way(search, routes, legs[..legs.size - 1], last.from, last.left)
    prove legs_between(routes.roads, last.item, last.from, last.to).has(last)
  }
}
