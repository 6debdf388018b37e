import ./routes { Routes }
import ./samples { customer_return, day, lot, sale, supplier_return, transfer }

const north: Place = :store("North")

// Every lot could be in each of the places below, since goods went there from North on day 4.
fn routes_to_all() -> Routes {
  Routes(Records {
    lots: [lot("L0", 1, 1, 10)],
    sales: [sale("S1", 4, 9)],
    transfers: ["1", "2", "7", "South", "East"].map(name => transfer(name, 4, 4, 1, to: name)),
    customer_returns: [("1", 9), ("2", 8), ("2", 9), ("7", 9), ("C1", 9)].map(
      ((id, on)) => customer_return(id, "S1", on, 1)
    ),
    supplier_returns: [supplier_return("R1", "L0", 5, 1)],
  })
}

// North has two units of lot 1, and each of these places has a unit of lot 0.
fn stock_with_strays(places: [Place]) -> Stock {
  var stock = Stock(Set.of(["L0"]))
  stock.buy(lot("L0", 1, places.size, 10))
  stock.buy(lot("L1", 2, 2, 10))
  for place in places { expect stock.move(:supplier_truck("L0"), place, 1) }
  expect stock.move(:supplier_truck("L1"), north, 2)
  stock
}

// The stray in the first place is swapped, and the one in the second is left.
table Strays    | first: Place           | second: Place {
  by_name       | :transfer_truck("1")   | :store("2")
  same_name     | :store("7")            | :transfer_truck("7")
  sold          | :customer(day(9), "7") | :transfer_truck("1")
  back_later    | :customer(day(9), "1") | :customer(day(8), "2")
  back_same_day | :customer(day(9), "2") | :customer(day(9), "1")
  sold_or_lost  | :customer(day(9), "7") | :missing("1")
  missing       | :missing("7")          | :store("1")
  both_missing  | :missing("1")          | :missing("2")
}

test "the strays that come back last are swapped first, then missing ones, then stock, by name" {
  strays = each(Strays.all)
  var places = [strays.first, strays.second]
  if each(false, true) { places.reverse() }

  var stock = stock_with_strays(places)
  routes = routes_to_all()
  var tracer = Tracer(routes)
  expect send_back(edit stock, north, 0, 1, 1, edit tracer, day(5))
  expect stock.lot_units_at(strays.first, 1) == 1
  expect stock.lot_units_at(strays.second, 0) == 1
}

test "the earliest units replace missing strays, the next unsold ones, and the last sold ones" {
  places: List<Place> = [:missing("South"), :store("East"), :customer(day(9), "C1")]
  var stock = stock_with_strays(places)
  expect stock.move(north, :gone, 2)
  for id in ["L2", "L3", "L4"] {
    stock.buy(lot(id, 3, 1, 10))
    expect stock.move(:supplier_truck(id), north, 1)
  }

  routes = routes_to_all()
  var tracer = Tracer(routes)
  expect send_back(edit stock, north, 0, 3, 0, edit tracer, day(5))
  expect places.map(place => Int(stock.piles[place].parcels[0].lot)) == [2, 3, 4]
}

test "a lot is found where it is now, however often it has come and gone" {
  var stock = stock_with_strays([:store("1"), :store("7")])
  routes = routes_to_all()
  var tracer = Tracer(routes)
  expect stock.move(:store("1"), :store("2"), 1)
  expect send_back(edit stock, north, 0, 1, 1, edit tracer, day(5))
  expect stock.lot_units_at(:store("2"), 1) == 1

  expect stock.move(:store("7"), :store("1"), 1)
  expect send_back(edit stock, north, 0, 1, 0, edit tracer, day(5))
  expect stock.lot_units_at(:store("1"), 1) == 1
}
