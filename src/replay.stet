// Reconstructs an item's stock by playing its events in order.
import time { Date }
import ./problem { Problem }
import ./records { Lot }
import ./stock { Stock }
import ./timeline { Event, Move }

// `lot_numbers` has each lot's position in the stock, by its id.
type Replay { item: Str, stock: Stock, lot_numbers: Map<Text, Size> = Map() }

// Returns the stock at the start of `day`, just after any cuts on that day.
pub fn replay(item: Str, events: [Event], day: Date) -> Stock {
  var state = Replay { item, stock: Stock() }
  for batch in events.chunks_by(event => (event.day, event.phase)) {
    if batch[0].day > day or (batch[0].day == day and batch[0].phase != :cut) { break }
    state.play(batch)
  }

  take state.stock
}

// Plays the events of one phase of a day. A move that's short of units waits for the others, since
// goods may pass through several stores in a day.
fn Replay.play(edit self, batch: [Event]) {
  var waiting = List<Move>()
  for event in batch {
    match event.action {
      :cut(cut) => @stock.apply(cut)
      :buy(lot) => @buy(lot)
      :move(move) => if not @try_move(move) { waiting.push(move) }
    }
  }

  while not waiting.is_empty() {
    before = waiting.size
    waiting.retain(move => not @try_move(move))
    if waiting.size == before { fail @shortage(waiting[0], batch[0].day) }
  }
}

fn Replay.buy(edit self, lot: Lot) {
  @lot_numbers[lot.id] = @stock.lots.size
  @stock.buy(lot)
}

fn Replay.try_move(edit self, move: Move) -> Bool {
  @stock.move(move.from, move.to, move.units, move.preferred_lot.map(id => @lot_numbers[id]))
}

fn Replay.shortage(self, move: Move, day: Date) -> Problem {
  :store(store) = move.from else panic("valid records never overdraw a truck or a customer")
  Problem {
    kind: move.kind,
    id: move.id,
    reason: :too_few(store, @item, day, @stock.units_at(move.from)),
  }
}
