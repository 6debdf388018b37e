// Takes a return to the supplier out of stock. It names its lot, so it's the one record that can
// show that "earliest first" was the wrong guess about which units went where.
import ./records { Units }
import ./stock { Place, Stock }

// Removes `units` from the store, and leaves no more than `kept` of the lot anywhere that a cut
// could ever find them. If the store has too few units, it returns false.
pub fn send_back(edit stock: Stock, store: Place, lot: Size, units: Units, kept: Int) -> Bool {
  if stock.units_at(store) < units { return false }
  own = min(units, stock.lot_units_at(store, lot))
  shift(edit stock, store, :gone, own, lot)

  // Units of the lot that were taken to be elsewhere must really have been here, and the store's
  // earliest units must have gone there in their place.
  var left = units - own
  var misplaced = stock.lots[lot].units - stock.lot_units_at(:gone, lot) - kept
  if misplaced > 0 {
    for place in places_holding(stock, lot) {
      swapped = min(misplaced, stock.lot_units_at(place, lot))
      shift(edit stock, place, :gone, swapped, lot)
      shift(edit stock, store, place, swapped)
      misplaced -= swapped
      left -= swapped
    }
  }

  // The rest of the lot was taken to be sold, so these must have been sold in its place.
  shift(edit stock, store, :gone, left)
  true
}

fn places_holding(stock: Stock, lot: Size) -> List<Place> {
  var places =
    stock.piles.keys().filter(place => place != :gone and stock.lot_units_at(place, lot) > 0)
  places.sort_by(place => swap_order(place))
  places
}

// Ids are only unique within a file, so a store, a truck and a customer may share a name.
fn swap_order(place: Place) -> (Str, Int) {
  match place {
    :store(name) => (name, 0)
    :supplier_truck(lot) => (lot, 1)
    :transfer_truck(transfer) => (transfer, 2)
    :customer(sale) => (sale, 3)
    :gone => ("", 4)
  }
}

fn shift(edit stock: Stock, from: Place, to: Place, units: Int, lot: Size? = none) {
  if units != 0 and not stock.move(from, to, units, lot) { panic("the units were counted first") }
}
