// Brings back the units that a count overlooked, when a day's records can't do without them.
import ./stock { Place, Stock }
import ./timeline { Event }

// Gives each store just enough of its missing units for these events, all taken together, not to
// leave it below zero. A store that has too few gets them all.
pub fn cover_shortfalls(edit stock: Stock, events: [Event]) {
  for store, change in store_changes(events) {
    shortfall = -(change + stock.units_at(:store(store)))
    if shortfall > 0 { _ = stock.bring_back(store, shortfall) }
  }
}

// A day's moves may add up to more than an Int holds, since a round trip can be of any size.
fn store_changes(events: [Event]) -> Map<Text, i128> {
  var changes = Map<Text, i128>()
  for event in events {
    match event.action {
      :move(move) => {
        if move.from is :store(store) { changes.get_or_insert(store, 0) -= move.units }
        if move.to is :store(store) { changes.get_or_insert(store, 0) += move.units }
      }
      :send_back(sent) => changes.get_or_insert(sent.store, 0) -= sent.units
      :cut(_) | :buy(_) | :count(_) => {}
    }
  }

  changes
}
