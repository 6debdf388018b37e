import ./samples { lot }

const north: Place = :store("North")

// North has two units of lot 1, and each of these places has a unit of lot 0.
fn stock_with_strays(places: [Place]) -> Stock {
  var stock = Stock()
  stock.buy(lot("L0", 1, places.size, 10))
  stock.buy(lot("L1", 2, 2, 10))
  for place in places { expect stock.move(:supplier_truck("L0"), place, 1) }
  expect stock.move(:supplier_truck("L1"), north, 2)
  stock
}

table Strays | first: Place         | second: Place {
  by_name    | :customer("1")       | :store("2")
  store      | :store("7")          | :transfer_truck("7")
  truck      | :transfer_truck("7") | :customer("7")
}

test "strays are swapped by name, and a store, a truck and a customer that share one in that order" {
  strays = each(Strays.all)
  var places = [strays.first, strays.second]
  if each(false, true) { places.reverse() }

  var stock = stock_with_strays(places)
  expect send_back(edit stock, north, 0, 1, kept: 1)
  expect stock.lot_units_at(strays.first, 1) == 1
  expect stock.lot_units_at(strays.second, 0) == 1
}
