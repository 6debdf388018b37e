// Reconstructs an item's stock by playing its events in order.
import time { Date }
import ./problem { Problem }
import ./stock { Stock }
import ./timeline { Event, Move }

// Returns the stock at the start of `day`, just after any cuts on that day.
pub fn replay(item: Str, events: [Event], day: Date) -> Stock {
  var stock = Stock()
  for event in events {
    if event.day > day or (event.day == day and event.phase != :cut) { break }
    match event.action {
      :cut(cut) => stock.apply(cut)
      :buy(lot) => stock.buy(lot)
      :move(move) => if not stock.move(move.from, move.to, move.units) {
        fail shortage(stock, item, event.day, move)
      }
    }
  }

  stock
}

fn shortage(stock: Stock, item: Str, day: Date, move: Move) -> Problem {
  :store(store) =
    move.from else panic("valid records take no more from a truck or a customer than it has")
  Problem {
    kind: move.kind,
    id: move.id,
    reason: :too_few(store, item, day, stock.units_at(move.from)),
  }
}
