// Searches the routes for the stores that a lot could have reached from where it arrived.
import time { Date }
import ./reach { Leg, Origin, Route, leads_to, stays, takes_leg }
import ./routes { Routes, are_by_arrival, legs_between }

// The first day that goods could arrive by these legs, if they're ready to leave on `since`.
fn first_arrival(legs: [Leg], since: Date) -> Date? {
  proved require are_by_arrival(legs)
  claim if result is some(day) {
    any leg in legs { since <= leg.left and leg.arrived == day }
  }

  claim every leg in legs {
    if since <= leg.left { result is some(day) and day <= leg.arrived }
  }

  past = legs.partition_point(leg => leg.arrived < since)
  legs[past..].first_where(leg => since <= leg.left)?.arrived
}

// A lot could be in this store from this day on.
data Stop { store: Text, since: Date }

fn is_earlier(a: Stop, b: Stop) -> Bool { a.since < b.since }

// Whether one leg could take a lot from a stop to the store by `day`.
fn is_near(routes: Routes, origin: Origin, from: Stop, store: Str, day: Date) -> Bool {
  claim if result and origin.reaches(from.store, from.since, routes.records) {
    origin.reaches(store, day, routes.records)
  }

  proof goes_on(routes, origin, from, store, day)
  roads = routes.roads.get((origin.item, from.store)) else return false
  legs = roads.get(store) else return false
  first_arrival(legs, from.since) is some(arrived) and arrived <= day
}

// This visits stores in the order that a lot could first get to them, as Dijkstra's algorithm does.
// It goes only as far as each question needs, and the next one takes it up from there.
pub type Search {
  pub readonly origin: Origin,
  pub readonly earliest: Map<Text, Date>,
  to_visit: Heap<Stop>,
}
  claim is_heap(@to_visit.items(), is_earlier)
  claim is_reached(@earliest, @origin.store, @origin.day)

// The lot could be at each stop, and the earliest one in each store is visited or still to be.
pub spec fn Search.is_right(self, routes: Routes) -> Bool {
  (every stop in @to_visit.items() { @origin.reaches(stop.store, stop.since, routes.records) })
    and every store, since in @earliest {
      @origin.reaches(store, since, routes.records)
        and (@to_visit.items().has(Stop { store, since })
          or is_visited(Stop { store, since }, @origin.item, @earliest, routes))
    }
}

spec fn is_visited(stop: Stop, item: Text, earliest: Map<Text, Date>, routes: Routes) -> Bool {
  every to: Text {
    every leg in legs_between(routes.roads, item, stop.store, to) {
      leg.left < stop.since or is_reached(earliest, to, leg.arrived)
    }
  }
}

pub fn Search.new(origin: Origin) -> Search {
  var earliest = Map<Text, Date>(), to_visit = Heap<Stop>()
  earliest[origin.store] = origin.day
  to_visit.push(Stop { store: origin.store, since: origin.day }, is_earlier)
  Search { origin, earliest, to_visit }
}

// Visiting a stop follows every road from it, and a warehouse has thousands. So `finds` first tries
// a shortcut: a stop that's still to be visited may have a leg straight to the wanted store.
// Earlier calls can leave thousands of such stops, so it tries only this many. That changes no
// answer.
const max_shortcuts_tried = 64

pub fn Search.finds(edit self, store: Str, day: Date, routes: Routes) -> Bool {
  proved require @is_right(routes) and routes.items.has(@origin.item)
  claim @is_right(routes) and @origin == old @origin
  claim result == @origin.reaches(store, day, routes.records)

  proof stays(@origin, store, day, routes.records)
  if is_reached(@earliest, store, day) { return true }
  waiting = @to_visit.unordered().first_items(max_shortcuts_tried)
  if waiting.any(stop => is_near(routes, @origin, stop, store, day)) { return true }

  while @to_visit.peek() is some(next) and next.since <= day {
    invariant @is_right(routes) and @origin == old @origin and not is_reached(@earliest, store, day)

    added = @visit_next(routes)
    if is_reached(@earliest, store, day) { return true }
    if added.any(stop => is_near(routes, @origin, stop, store, day)) { return true }
  }

  proof heap_root_is_minimum(@to_visit.items(), is_earlier)
  prove every route: Route {
    not leads_to(route.legs, @origin, store, day, routes.records)
  } by {
    if leads_to(route.legs, @origin, store, day, routes.records) {
      no_other_way(self, routes, route.legs, store, day)
    }
  }

  false
}

fn is_reached(earliest: Map<Text, Date>, store: Str, day: Date) -> Bool {
  earliest.get(store) is some(first) and first <= day
}

// Follows the legs from the next stop, and returns the stops that they add.
fn Search.visit_next(edit self, routes: Routes) -> List<Stop> {
  proved require @is_right(routes)
  claim @is_right(routes) and @origin == old @origin
  claim every stop in result { @origin.reaches(stop.store, stop.since, routes.records) }

  from = @to_visit.pop(is_earlier) else panic("a stop is left")
  var found = List<Stop>()
  roads = routes.roads.get((@origin.item, copy from.store)) else return found
  for store, legs in roads {
    invariant is_heap(@to_visit.items(), is_earlier)
      and is_reached(@earliest, @origin.store, @origin.day)
    invariant every stop in @to_visit.items() {
      @origin.reaches(stop.store, stop.since, routes.records)
    }

    invariant every other, first in @earliest {
      stop = Stop { store: other, since: first }
      @origin.reaches(other, first, routes.records)
        and (stop == from
          or @to_visit.items().has(stop)
          or is_visited(stop, @origin.item, @earliest, routes))
    }

    invariant every to: Text {
      _rest.has(to) or every leg in legs_between(routes.roads, @origin.item, from.store, to) {
        leg.left < from.since or is_reached(@earliest, to, leg.arrived)
      }
    }

    prove legs == legs_between(routes.roads, @origin.item, from.store, store)
    since = first_arrival(legs, from.since) else continue
    if is_reached(@earliest, store, since) { continue }
    proof goes_on(routes, @origin, from, store, since)
    @earliest[store] = since
    @to_visit.push(Stop { store, since }, is_earlier)
    found.push(Stop { store, since })
  }

  found
}

proof fn goes_on(routes: Routes, origin: Origin, from: Stop, to: Str, day: Date) {
  claim every leg in legs_between(routes.roads, origin.item, from.store, to) {
    if origin.reaches(from.store, from.since, routes.records)
        and from.since <= leg.left
        and leg.arrived <= day {
      origin.reaches(to, day, routes.records)
    }
  } by {
    if origin.reaches(from.store, from.since, routes.records)
        and from.since <= leg.left
        and leg.arrived <= day {
      takes_leg(origin, leg, from.since, day, routes.records)
    }
  }
}

// Once every stop up to `day` has been visited, no route leads anywhere else by then.
proof fn no_other_way(search: Search, routes: Routes, legs: [Leg], store: Str, day: Date) {
  require search.is_right(routes) and routes.items.has(search.origin.item)
  require every stop in search.to_visit.items() { day < stop.since }
  require leads_to(legs, search.origin, store, day, routes.records)
  claim is_reached(search.earliest, store, day)

  if legs.last() is some(last) {
    no_other_way(search, routes, legs[..legs.size - 1], last.from, last.left)
    prove legs_between(routes.roads, last.item, last.from, last.to).has(last)
  }
}
