// Decides which units move on a day whose moves wait for each other.
import ./stock { Place, gain }
import ./timeline { Move }

pub spec fn changes(moves: [Move], place: Place) -> Int {
  moves.sum(move => gain(place, move.from, move.to, move.units))
}

// Units that would go all the way round a loop of these moves are taken to have stayed where they
// were. Returns what's left of the moves, in the same order and with no loop among them.
pub fn without_round_trips(moves: [Move]) -> List<Move> {
  claim every place: Place { changes(result, place) == changes(moves, place) }
  claim every rest in result {
    any move in moves { rest.from == move.from and rest.to == move.to }
  }

  var left: List<Int> = moves.map(move => Int(move.units))
  var untried = Map<Place, List<Int>>()  // The moves that leave each place, with the first on top.
  for at, move in reverse moves {
    invariant are_by_start(untried, moves)

    untried.get_or_insert(move.from, []).push(at)
  }

  for move in moves { cancel_loops(moves, move.from, edit untried, edit left) }

  var rest = List<Move>()
  for at, move in moves {
    invariant every place: Place { changes(rest, place) == changes_by(moves, left, place, at) }

    if left[at] != 0 { rest.push(Move { ..move, units: left[at] }) }
  }

  rest
}

// What the first `count` moves do to a place, if they have just the units that are `left`.
spec fn changes_by(moves: [Move], left: [Int], place: Place, count: Int) -> Int {
  range_list(0, count).sum(at => if moves.get(at) is some(move) and left.get(at) is some(units) {
    gain(place, move.from, move.to, units)
  } else {
    0
  })
}

spec fn amount_to(left: [Int], moves: [Move]) -> Bool {
  left.size == moves.size and every place: Place {
    changes_by(moves, left, place, moves.size) == changes(moves, place)
  }
}

spec fn are_by_start(untried: Map<Place, List<Int>>, moves: [Move]) -> Bool {
  every place, positions in untried {
    every at in positions { moves.get(at) is some(move) and move.from == place }
  }
}

// Each of these moves starts where the one before it ends.
spec fn is_path(path: [Int], moves: [Move]) -> Bool {
  (every at in path { 0 <= at < moves.size })
    and every step in 1..path.size { moves[path[step - 1]].to == moves[path[step]].from }
}

// Follows the moves from `start`, depth first, and cancels each loop that it comes to.
fn cancel_loops(
  moves: [Move],
  start: Place,
  edit untried: Map<Place, List<Int>>,
  edit left: List<Int>,
) {
  proved require amount_to(left, moves) and are_by_start(untried, moves)
  claim amount_to(left, moves) and are_by_start(untried, moves)

  var path = List<Int>(), passed = Map<Place, Int>()  // The step at which the path left each place.
  loop {
    invariant amount_to(left, moves) and are_by_start(untried, moves) and is_path(path, moves)
    invariant every place, step in passed {
      0 <= step < path.size and moves[path[step]].from == place
    }

    here = if path.last() is some(at) { moves[at].to } else { start }
    if passed.get(here) is some(step) {
      round_trip = path.split_off(step)
      cancel(moves, round_trip, edit left)
      for done, at in round_trip {
        invariant are_by_start(untried, moves)
        invariant every place, other in passed {
          (0 <= other < path.size and moves[path[other]].from == place)
            or any each in round_trip[done..] { moves[each].from == place }
        }

        passed.swap_remove(moves[at].from)
        if left[at] > 0 { untried[moves[at].from].push(at) }
      }
    } else if edit untried.get(here) is some(leaving) and leaving.pop() is some(next) {
      passed[here] = path.size
      path.push(next)
    } else {
      // No loop is left beyond here, so the move that led here isn't in one.
      last = path.pop() else return
      passed.swap_remove(moves[last].from)
    }
  }
}

// Takes as many units off each move of a loop as the smallest of them has left.
fn cancel(moves: [Move], round_trip: [Int], edit left: List<Int>) {
  proved require amount_to(left, moves) and is_path(round_trip, moves)
  proved require round_trip.last() is some(last) and moves[last].to == moves[round_trip[0]].from
  claim amount_to(left, moves)

  units = round_trip.map(at => left[at]).min() else panic("a loop has a move")
  spec start = moves[round_trip[0]].from
  for step, at in round_trip {
    invariant left.size == moves.size
    invariant every place: Place {
      changes_by(moves, left, place, moves.size)
        == changes(moves, place)
          - if step == 0 { 0 } else { gain(place, start, moves[round_trip[step - 1]].to, units) }
    }

    spec before = left
    left[at] -= units
    prove every place: Place {
      changes_by(moves, left, place, moves.size)
        == changes_by(moves, before, place, moves.size)
          - gain(place, moves[at].from, moves[at].to, units)
    } by {
      one_has_fewer(moves, before, at, units, place, moves.size)
    }
  }
}

proof fn one_has_fewer(moves: [Move], left: [Int], at: Int, units: Int, place: Place, count: Int) {
  require 0 <= at < moves.size and left.size == moves.size and 0 <= count <= moves.size
  claim changes_by(moves, left.with_item_at(at, left[at] - units), place, count)
    == changes_by(moves, left, place, count)
      - if at < count { gain(place, moves[at].from, moves[at].to, units) } else { 0 }

  if count > 0 { one_has_fewer(moves, left, at, units, place, count - 1) }
}
