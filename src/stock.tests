import ./samples { count, cut_on, day, lot }

const north: Place = :store("North")

// Each lot is delivered to North.
fn stock_of(lots: [Lot]) -> Stock {
  var stock = Stock {}
  for bought in lots {
    stock.buy(bought)
    expect stock.move(:supplier_truck(bought.id), north, bought.units)
  }

  stock
}

test "a move takes the earliest lots, with their costs" {
  var stock = stock_of([lot("L1", 1, 3, 10), lot("L2", 2, 5, 9)])
  expect stock.move(north, :transfer_truck("T1"), 4)
  expect stock.piles[:transfer_truck("T1")].parcels
    == [Parcel { lot: 0, cost: 10, units: 3 }, Parcel { lot: 1, cost: 9, units: 1 }]
  expect stock.piles[north].parcels == [Parcel { lot: 1, cost: 9, units: 4 }]
}

test "a move of more units than there are is refused" {
  var stock = stock_of([lot("L1", 1, 3, 10)])
  expect not stock.move(north, :gone, 4)
  expect not stock.move(:store("South"), :gone, 1)
  expect stock.units_at(north) == 3
}

test "a place that's emptied is forgotten" {
  var stock = stock_of([lot("L1", 1, 3, 10)])
  expect stock.move(north, :gone, 3)
  expect stock.piles.keys() == [:gone]
}

test "a cut refunds the units in stores and on trucks, and not those that were sold" {
  var stock = stock_of([lot("L1", 1, 15, 10)])
  expect stock.move(north, :transfer_truck("T1"), 1)
  expect stock.move(north, :customer(day(20), "C1"), 2)
  expect stock.move(north, :gone, 4)
  stock.buy(lot("L2", 2, 16, 10))
  stock.apply(cut_on(10, 9))
  expect stock.refunds.map(refund => refund.parcel.units).sorted() == [1, 8, 16]
}

test "a second cut is claimed from the reduced cost" {
  var stock = stock_of([lot("L1", 1, 3, 10)])
  for cut in [cut_on(10, 9), cut_on(11, 9), cut_on(12, 6.50)] { stock.apply(cut) }
  expect stock.refunds == [
    Refund { day: day(10), parcel: Parcel { lot: 0, cost: 10, units: 3 }, drop: 1 },
    Refund { day: day(12), parcel: Parcel { lot: 0, cost: 9, units: 3 }, drop: 2.50 },
  ]
}

test "the earliest units go missing, and the latest of those are found first" {
  var stock = stock_of([lot("L1", 1, 3, 10), lot("L2", 2, 5, 9)])
  stock.correct(count("K1", 3, 3))
  expect stock.piles[north].parcels == [Parcel { lot: 1, cost: 9, units: 3 }]
  stock.correct(count("K2", 4, 6))
  expect stock.piles[:missing("North")].parcels == [Parcel { lot: 0, cost: 10, units: 2 }]
}

test "extra units go missing before any lot's, and are found after them" {
  var stock = stock_of([lot("L1", 1, 3, 10)])
  for at, units in [5, 2, 4] { stock.correct(count("K{at}", 3 + at, units)) }
  expect stock.piles[north].parcels
    == [Parcel { lot: no_lot, cost: 0, units: 1 }, Parcel { lot: 0, cost: 10, units: 3 }]
  expect stock.corrections.map(each => (each.missing, each.found, each.extra))
    == [(0, 0, 2), (3, 0, 0), (0, 2, 0)]
}
