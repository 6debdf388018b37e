// The places that have had units of a lot, in the order that a return to its supplier takes them.
import ./stock { Place }

pub type Holders { places: Heap<Place> = Heap() }
  claim is_heap(@places.items(), (a, b) => is_taken_before(a, b))

pub fn Holders.new() -> Holders { Holders {} }

pub spec fn Holders.has(self, place: Place) -> Bool { @places.items().has(place) }

pub fn Holders.add(edit self, place: Place) {
  claim every other: Place { @has(other) == (other == place or (old self).has(other)) }

  @places.push(place, (a, b) => is_taken_before(a, b))
}

pub fn Holders.first(self) -> Place {
  claim every other: Place {
    if @has(other) { swap_turn(result) <= swap_turn(other) }
  }

  @places.peek() else panic("some place has the lot")
}

pub fn Holders.remove_first(edit self) {
  claim every other: Place {
    if (old self).has(other) { @has(other) or other == (old self).first() }
  }

  @places.pop((a, b) => is_taken_before(a, b))
}

// Sold units are swapped first, then missing ones, and then unsold ones.
pub spec fn swap_turn(place: Place) -> Int {
  if place.is_unsold() { 2 } else if place is :missing(_) { 1 } else { 0 }
}

// Customers come first, and the last to come back is the first of those. So whether a sale will
// come back makes no difference to anything before it does. Other places follow, in `swap_order`.
fn is_taken_before(a: Place, b: Place) -> Bool {
  if is_sold(a) or is_sold(b) {
    swap_order(a) > swap_order(b)
  } else {
    swap_order(a) < swap_order(b)
  }
}

fn is_sold(place: Place) -> Bool { place is :till(_) | :customer(_, _) | :gone }

// Missing units go by their store's name. Then come stores and trucks by name, which they may
// share, and then customers as they come back.
pub fn swap_order(place: Place) -> (Int, Int, Str, Int) {
  match place {
    :missing(store) => (0, 0, store, 0)
    :store(name) => (1, 0, name, 0)
    :supplier_truck(lot) => (1, 0, lot, 1)
    :transfer_truck(transfer) => (1, 0, transfer, 2)
    :customer(returned, id) => (2, returned.day_number(), id, 0)
    :till(_) | :gone => (3, 0, "", 0)
  }
}
