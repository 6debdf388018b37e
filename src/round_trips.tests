import ./records { Units }

fn trip(id: Str, from: Str, to: Str, units: Units) -> Move {
  Move { kind: :transfer, id, from: :store(from), to: :store(to), units }
}

fn units_left(moves: [Move]) -> List<Text> {
  without_round_trips(moves).map(move => "{move.id}: {move.units}")
}

test "a loop loses the units that go all the way round it" {
  moves = [
    trip("1", "A", "B", 5),
    trip("2", "C", "A", 3),
    trip("3", "B", "C", 4),
    trip("4", "C", "D", 1),
  ]
  expect units_left(moves) == ["1: 2", "3: 1", "4: 1"]
}

test "loops that share a move are found by following the moves in order" {
  moves = [
    trip("1", "A", "B", 3),
    trip("2", "B", "D", 1),
    trip("3", "B", "C", 2),
    trip("4", "B", "A", 2),
    trip("5", "C", "A", 2),
  ]
  expect units_left(moves) == ["2: 1", "4: 1"]
}

test "round trips can add up to more than a number holds" {
  most = Int.max_value()
  moves = [
    trip("1", "A", "B", most),
    trip("2", "A", "B", most),
    trip("3", "B", "A", most),
    trip("4", "B", "A", most - 1),
  ]
  expect units_left(moves) == ["2: 1"]
}

type Store = north | south | east | west | depot

test "no loop is left, and no move grows" (trips: List<(Store, Store, u8)>) {
  moves = List.filled_by(
    trips.size,
    at => trip("{at}", trips[at].0.name, trips[at].1.name, 1 + Int(trips[at].2)),
  )
  var rest = without_round_trips(moves)
  expect rest.all(each => moves.any(move => move.id == each.id and move.units >= each.units))

  for _ in Store.all {
    fed = rest.map(move => move.to)
    rest.retain(move => fed.has(move.from))
  }

  expect rest == []
}
