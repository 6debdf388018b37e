// Says where lots could have been. It keeps its searches, since a recall asks about the same lots
// again for each store.
import time { Date }
import ./reach { Origin, could_hold, could_reach, starts_at_its_store, stays }
import ./records { Lot }
import ./route_search { Search }
import ./routes { Routes }
import ./stock { Place }

// Searches are forgotten once they've found this many stores in all, to bound their memory.
const max_stores_kept = 2_000_000

pub type Tracer {
  pub readonly routes: read Routes,
  searches: Map<Origin, Search> = Map(),
  stores_kept: Int = 0,
}
  claim every origin, search in @searches { search.origin == origin and search.is_right(@routes) }

pub fn Tracer.new(routes: Routes) -> Tracer { Tracer { routes } }

pub fn Tracer.can_hold(edit self, place: Place, lot: Lot, day: Date) -> Bool {
  claim if result { could_hold(place, lot, day, @routes.records) }
  claim identical(@routes, old @routes)

  if place is :store(store) | :missing(store) { return @can_bring(lot, store, day) }
  start =
    @routes.departures.get(place) else panic("any other units are on a transfer or with a customer")
  @can_bring(lot, start.store, start.day)
}

// Whether the lot could be in the store by `day`.
pub fn Tracer.can_bring(edit self, lot: Lot, store: Str, day: Date) -> Bool {
  require @routes.items.has(lot.item)
  claim result == could_reach(lot, store, day, @routes.records)
  claim identical(@routes, old @routes)

  origin = Origin { item: lot.item, store: lot.store, day: lot.arrived else return false }
  proof starts_at_its_store(origin, @routes.records)
  proof stays(origin, store, day, @routes.records)
  if store == origin.store and origin.day <= day { return true }
  if @stores_kept > max_stores_kept {
    @searches.clear()
    @stores_kept = 0
  }

  edit search = @searches.get_or_insert_by(origin, () => Search(origin))
  known = search.earliest.size
  is_found = search.finds(store, day, @routes)
  @stores_kept += search.earliest.size - known
  is_found
}
