// Reconstructs an item's stock by playing its events in order.
import time { Date }
import ./problem { Kind, Problem }
import ./records { Lot, SupplierReturn }
import ./send_back { send_back }
import ./stock { Place, Stock }
import ./timeline { Event, Move }

type Replay { item: Str, stock: Stock, lots: Map<Text, BoughtLot> = Map() }

// A lot's position in the stock, and how many of its units haven't gone back to the supplier.
type BoughtLot { number: Size, kept: Int }

// Returns the stock at the start of `day`, just after any cuts on that day.
pub fn replay(item: Str, events: [Event], day: Date) -> Stock {
  var state = Replay { item, stock: Stock() }
  for batch in events.chunks_by(event => (event.day, event.phase)) {
    if batch[0].day > day or (batch[0].day == day and batch[0].phase != :cut) { break }
    state.play(batch)
  }

  take state.stock
}

// Plays the events of one phase of a day. A move that's short of units waits for the others, since
// goods may pass through several stores in a day.
fn Replay.play(edit self, batch: [Event]) {
  var waiting = List<Move>()
  for event in batch {
    match event.action {
      :cut(cut) => @stock.apply(cut)
      :buy(lot) => @buy(lot)
      :move(move) => if not @try_move(move) { waiting.push(move) }
      :send_back(sent) => @send_back(sent)
    }
  }

  while not waiting.is_empty() {
    before = waiting.size
    waiting.retain(move => not @try_move(move))
    if waiting.size == before {
      fail @shortage(waiting[0].kind, waiting[0].id, waiting[0].from, batch[0].day)
    }
  }
}

fn Replay.buy(edit self, lot: Lot) {
  @lots[lot.id] = BoughtLot { number: @stock.lots.size, kept: lot.units }
  @stock.buy(lot)
}

fn Replay.try_move(edit self, move: Move) -> Bool { @stock.move(move.from, move.to, move.units) }

fn Replay.send_back(edit self, sent: SupplierReturn) {
  edit lot = @lots.get(sent.lot) else panic("valid records return only lots that were bought")
  lot.kept -= sent.units
  if not send_back(edit @stock, :store(sent.store), lot.number, sent.units, lot.kept) {
    fail @shortage(:supplier_return, sent.id, :store(sent.store), sent.shipped)
  }
}

fn Replay.shortage(self, kind: Kind, id: Str, place: Place, day: Date) -> Problem {
  :store(store) = place else panic("valid records never overdraw a truck or a customer")
  Problem { kind, id, reason: :too_few(store, @item, day, @stock.units_at(place)) }
}
