// Makes the moves that lacked their units at first. Goods may pass through several stores in a day,
// or leave one and come back, so such a move waits for the others in its phase.
import ./round_trips { changes, without_round_trips }
import ./stock { Place, Stock }
import ./timeline { Move }

// Makes all the moves, or else returns one whose place they'd leave below zero.
pub fn make_waiting_moves(edit stock: Stock, take moves: List<Move>) -> Move? {
  proved require every move in moves { move.from != :gone }
  claim stock.lots == old stock.lots and stock.cuts == old stock.cuts
  claim every lot: Int { stock.units_left(lot) <= (old stock).units_left(lot) }
  claim if result is some(short) {
    (old stock).units_at(short.from) + changes(old moves, short.from) < 0
  } else {
    every place: Place {
      stock.units_at(place) == (old stock).units_at(place) + changes(old moves, place)
    }
  }

  var waiting = settle(edit stock, moves)
  waiting = settle(edit stock, without_round_trips(waiting))
  if waiting.is_empty() { return none }

  // A store that's still waiting for goods may only be short because another one is.
  awaiting = Set.of(waiting.map(move => move.to))
  short = waiting.first_where(move => not awaiting.has(move.from)) else panic("no loop is left")
  prove changes(waiting, short.from) <= -short.units
  short
}

// Retries the moves until none of the rest can be made, and returns those.
fn settle(edit stock: Stock, take moves: List<Move>) -> List<Move> {
  proved require every move in moves { move.from != :gone }
  claim every move in result {
    move.from != :gone and stock.units_at(move.from) < move.units
  }

  claim stock.lots == old stock.lots and stock.cuts == old stock.cuts
  claim every lot: Int { stock.units_left(lot) <= (old stock).units_left(lot) }
  claim every place: Place {
    stock.units_at(place) + changes(result, place)
      == (old stock).units_at(place) + changes(old moves, place)
  }

  var waiting = take moves
  loop {
    before = waiting.size
    waiting = retry(edit stock, waiting)
    if waiting.size == before { return waiting }
  }
}

// Makes the moves that it can, and returns the others.
fn retry(edit stock: Stock, take moves: List<Move>) -> List<Move> {
  proved require every move in moves { move.from != :gone }
  claim every move in result { move.from != :gone }
  claim result.size <= (old moves).size
  claim if result.size == (old moves).size {
    every move in result { stock.units_at(move.from) < move.units }
  }

  claim stock.lots == old stock.lots and stock.cuts == old stock.cuts
  claim every lot: Int { stock.units_left(lot) <= (old stock).units_left(lot) }
  claim every place: Place {
    stock.units_at(place) + changes(result, place)
      == (old stock).units_at(place) + changes(old moves, place)
  }

  var waiting = List<Move>()
  for move in take moves {
    if not stock.move(move.from, move.to, move.units) { waiting.push(move) }
  }

  waiting
}
