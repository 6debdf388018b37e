// Short ways for tests to write records. Unless a test says otherwise, Acme supplies kettles
// to the store North.
import time { Date }
import ./claims { Claim }
import ./protection { Cut }
import ./records {
  Agreement, Announcement, Count, CustomerReturn, Days, Lot, Name, Price, Quantity, Sale,
  SupplierReturn, Transfer, Units,
}

// Day 1 is the first of January 2026.
pub fn day(number: Int) -> Date {
  first = Date.of(2026, 1, 1) else panic("that's a date")
  first.plus_days(number - 1) else panic("a test's days are near 2026")
}

pub fn agreement(
  window_days: Days,
  starts: Int = 1,
  ends: Int? = none,
  supplier: Name = "Acme",
) -> Agreement {
  Agreement { supplier, starts: day(starts), ends: ends.map(last => day(last)), window_days }
}

pub fn announcement(
  on: Int,
  price: Price,
  supplier: Name = "Acme",
  item: Name = "kettle",
) -> Announcement {
  Announcement { supplier, item, effective: day(on), price }
}

// A lot that arrives on the day that it's bought.
pub fn lot(
  id: Name,
  on: Int,
  units: Units,
  unit_cost: Price,
  store: Name = "North",
  supplier: Name = "Acme",
  item: Name = "kettle",
) -> Lot {
  Lot { id, supplier, item, units, unit_cost, bought: day(on), store, arrived: day(on) }
}

pub fn cut_on(on: Int, price: Price, window_days: Days = 30) -> Cut {
  Cut { supplier: "Acme", item: "kettle", day: day(on), price, window_days }
}

pub fn sale(id: Name, on: Int, units: Units, store: Name = "North", item: Name = "kettle") -> Sale {
  Sale { id, item, units, store, sold: day(on) }
}

pub fn transfer(
  id: Name,
  on: Int,
  arrived: Int?,
  units: Units,
  from: Name = "North",
  to: Name = "South",
) -> Transfer {
  Transfer {
    id,
    item: "kettle",
    units,
    from,
    to,
    shipped: day(on),
    arrived: arrived.map(last => day(last)),
  }
}

pub fn customer_return(
  id: Name,
  of_sale: Name,
  on: Int,
  units: Units,
  store: Name = "North",
) -> CustomerReturn {
  CustomerReturn { id, sale: of_sale, units, store, returned: day(on) }
}

pub fn supplier_return(
  id: Name,
  of_lot: Name,
  on: Int,
  units: Units,
  store: Name = "North",
) -> SupplierReturn {
  SupplierReturn { id, lot: of_lot, units, store, shipped: day(on) }
}

pub fn count(
  id: Name,
  on: Int,
  units: Quantity,
  store: Name = "North",
  item: Name = "kettle",
) -> Count {
  Count { id, item, units, store, counted: day(on) }
}

// A claim of 1.00 a unit.
pub fn claim_on(of_lot: Name, on: Int, units: Units, supplier: Name = "Acme") -> Claim {
  amount = Price.units(100 * units)
  Claim {
    supplier,
    lot: of_lot,
    item: "kettle",
    cut: day(on),
    units,
    old_cost: 10,
    new_price: 9,
    amount,
  }
}
