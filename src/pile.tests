fn parcel(lot: Size, cost: Price, units: Units) -> Parcel { Parcel { lot, cost, units } }

fn pile_of(parcels: [Parcel]) -> Pile {
  var pile = Pile {}
  for each_parcel in parcels { pile.add(each_parcel) }
  pile
}

test "parcels are kept earliest and dearest first, and those that are alike are joined" {
  pile = pile_of([parcel(2, 9, 1), parcel(1, 8, 2), parcel(1, 10, 3), parcel(1, 8, 4)])
  expect pile.parcels == [parcel(1, 10, 3), parcel(1, 8, 6), parcel(2, 9, 1)]
  expect pile.units == 10
}

test "the earliest lot leaves first, a parcel at a time" {
  var pile = pile_of([parcel(2, 9, 5), parcel(1, 8, 3)])
  expect pile.remove_next(2) == parcel(1, 8, 2)
  expect pile.remove_next(4) == parcel(1, 8, 1)
  expect pile.parcels == [parcel(2, 9, 5)]
}

test "a preferred lot leaves first while there's any of it" {
  var pile = pile_of([parcel(1, 8, 3), parcel(2, 9, 1), parcel(3, 7, 1)])
  expect pile.remove_next(2, :lot_first(2)) == parcel(2, 9, 1)
  expect pile.remove_next(2, :lot_first(2)) == parcel(1, 8, 2)
}

test "in reverse, the latest lot leaves first, and within it the cheapest units" {
  var pile = pile_of([parcel(1, 7, 3), parcel(2, 8, 1), parcel(2, 9, 4)])
  expect pile.remove_next(2, :latest_first) == parcel(2, 8, 1)
  expect pile.remove_next(3, :latest_first) == parcel(2, 9, 3)
  expect pile.parcels == [parcel(1, 7, 3), parcel(2, 9, 1)]
}
