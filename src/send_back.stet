// Takes a return to the supplier out of stock. It names its lot, so it's the one record that can
// show that "earliest first" was the wrong guess about which units went where.
import ./records { Units }
import ./stock { Place, Stock, gain, lot_units_in, none_left }

// Removes `units` from the store, and leaves no more than `kept` of the lot anywhere that a cut
// could ever find them. If the store has too few units, it returns false.
pub fn send_back(edit stock: Stock, store: Place, lot: Size, units: Units, kept: Int) -> Bool {
  spec here = lot_units_in(old stock.piles, store, lot)
  claim result == ((old stock).units_at(store) >= units)
  claim if not result { identical(stock, old stock) }
  claim stock.lots == old stock.lots and stock.refunds == old stock.refunds
  claim stock.cuts == old stock.cuts

  // The store has that many fewer units, and every other place has as many as it had.
  claim if result {
    every place: Place {
      stock.units_at(place) == (old stock).units_at(place) + gain(place, store, :gone, units)
    }
  }

  // The lot loses its units in the store, and others only as far as it takes to get down to `kept`.
  claim if result and store != :gone and 0 <= kept and (old stock).units_left(lot) <= kept + units {
    stock.units_left(lot) == min((old stock).units_left(lot) - min(units, here), kept)
  }

  // Sold units never push unsold ones out: the lot loses units in another store or on a truck only
  // if no customer is left with any.
  claim if store != :gone and (old stock).units_left(lot) <= kept + units {
    every other: Place, sold: Place {
      if other.is_unsold()
          and other != store
          and lot_units_in(stock.piles, other, lot) < lot_units_in(old stock.piles, other, lot)
          and not sold.is_unsold()
          and sold != :gone {
        lot_units_in(stock.piles, sold, lot) == 0
      }
    }
  }

  // Nothing that was gone comes back.
  claim if store != :gone {
    every any_lot: Int { stock.units_left(any_lot) <= (old stock).units_left(any_lot) }
  }

  if stock.units_at(store) < units { return false }
  own = min(units, stock.lot_units_at(store, lot))
  shift(edit stock, store, :gone, own, lot)

  // Units of the lot that were taken to be elsewhere must really have been here, and the store's
  // earliest units must have gone there in their place.
  var left = units - own
  var misplaced = stock.lots[lot].units - stock.lot_units_at(:gone, lot) - kept
  if misplaced > 0 {
    spec at_first = misplaced
    places = places_holding(stock, lot)
    for at, place in places {
      invariant every other: Place {
        stock.units_at(other)
          == (old stock).units_at(other) + gain(other, store, :gone, units - left)
      }

      invariant if store != :gone {
        every any_lot: Int { stock.units_left(any_lot) <= (old stock).units_left(any_lot) }
      }

      invariant 0 <= misplaced and left - misplaced == units - own - at_first
      invariant if store != :gone and own < units {
        lot_units_in(stock.piles, store, lot) == 0
          and stock.units_left(lot) == kept + misplaced
          and (misplaced == 0 or every other: Place {
            other == :gone or places[at..].has(other) or lot_units_in(stock.piles, other, lot) == 0
          })
      }

      swapped = min(misplaced, stock.lot_units_at(place, lot))
      shift(edit stock, place, :gone, swapped, lot)
      shift(edit stock, store, place, swapped)
      misplaced -= swapped
      left -= swapped
    }

    prove if store != :gone and own < units and misplaced > 0 { stock.units_left(lot) == 0 } by {
      none_left(stock, lot)
    }
  }

  // The rest of the lot was taken to be sold, so these must have been sold in its place.
  shift(edit stock, store, :gone, left)
  true
}

fn places_holding(stock: Stock, lot: Size) -> List<Place> {
  claim every place: Place {
    result.has(place) == (place != :gone and lot_units_in(stock.piles, place, lot) > 0)
  }

  var places =
    stock.piles.keys().filter(place => place != :gone and stock.lot_units_at(place, lot) > 0)
  places.sort_by(place => swap_order(place))
  places
}

// Ids are only unique within a file, so a store, a truck and a customer may share a name.
fn swap_order(place: Place) -> (Str, Int) {
  match place {
    :store(name) => (name, 0)
    :supplier_truck(lot) => (lot, 1)
    :transfer_truck(transfer) => (transfer, 2)
    :customer(sale) => (sale, 3)
    :gone => ("", 4)
  }
}

fn shift(edit stock: Stock, from: Place, to: Place, units: Int, lot: Size? = none) {
  if units != 0 and not stock.move(from, to, units, lot) { panic("the units were counted first") }
}
