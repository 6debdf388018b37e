// Reconstructs an item's stock by playing its events in order.
import time { Date }
import ./problem { Problem }
import ./stock { Stock }
import ./timeline { Event, Move }

// Returns the stock at the start of `day`, just after any cuts on that day.
pub fn replay(item: Str, events: [Event], day: Date) -> Stock {
  var stock = Stock()
  for batch in events.chunks_by(event => (event.day, event.phase)) {
    if batch[0].day > day or (batch[0].day == day and batch[0].phase != :cut) { break }
    play(edit stock, item, batch)
  }

  stock
}

// Plays the events of one phase of a day. A move that's short of units waits for the others, since
// goods may pass through several stores in a day.
fn play(edit stock: Stock, item: Str, batch: [Event]) {
  var waiting = List<Move>()
  for event in batch {
    match event.action {
      :cut(cut) => stock.apply(cut)
      :buy(lot) => stock.buy(lot)
      :move(move) => if not try_move(edit stock, move) { waiting.push(move) }
    }
  }

  while not waiting.is_empty() {
    before = waiting.size
    waiting.retain(move => not try_move(edit stock, move))
    if waiting.size == before { fail shortage(stock, item, batch[0].day, waiting[0]) }
  }
}

fn try_move(edit stock: Stock, move: Move) -> Bool { stock.move(move.from, move.to, move.units) }

fn shortage(stock: Stock, item: Str, day: Date, move: Move) -> Problem {
  :store(store) =
    move.from else panic("valid records take no more from a truck or a customer than it has")
  Problem {
    kind: move.kind,
    id: move.id,
    reason: :too_few(store, item, day, stock.units_at(move.from)),
  }
}
