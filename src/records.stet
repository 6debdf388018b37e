// What a retailer's analysts supply. The order of the records in a list never matters.
import csv { Csv }
import time { Date }

pub type Money = Decimal(2)
pub type Price = Money where it >= 0, "can't be negative"
pub type Units = Int where it >= 1, "must be at least 1"
pub type Quantity = Int where it >= 0, "can't be negative"
pub type Days = Int where it >= 0, "can't be negative"
pub type Name = Text where it.size > 0, "can't be blank"

// A supplier's promise to refund the cuts that take effect from `starts` through `ends`, on units
// that were bought at most `window_days` before the cut.
pub data Agreement is Csv { supplier: Name, starts: Date, ends: Date?, window_days: Days }

pub fn Agreement.is_in_force(self, day: Date) -> Bool {
  @starts <= day and (if @ends is some(last) { day <= last } else { true })
}

// A supplier's wholesale price for an item, from the start of the day `effective`.
pub data Announcement is Csv { supplier: Name, item: Name, effective: Date, price: Price }

// A purchase, which is on the supplier's truck until it has arrived at its store.
pub data Lot is Csv {
  id: Name,
  supplier: Name,
  item: Name,
  units: Units,
  unit_cost: Price,
  bought: Date,
  store: Name,
  arrived: Date?,
}

// A sale is dated by when it was made, however late it was reported.
pub data Sale is Csv { id: Name, item: Name, units: Units, store: Name, sold: Date }

// Goods that are on a truck from the day that they're shipped until they've arrived.
pub data Transfer is Csv {
  id: Name,
  item: Name,
  units: Units,
  from: Name,
  to: Name,
  shipped: Date,
  arrived: Date?,
}

// Units of a sale that come back into stock, at any store.
pub data CustomerReturn is Csv { id: Name, sale: Name, units: Units, store: Name, returned: Date }

// Units of a lot that a store sends back to the supplier. They leave stock when they're shipped.
pub data SupplierReturn is Csv { id: Name, lot: Name, units: Units, store: Name, shipped: Date }

// The units in a store at the end of the day `counted`, after its sales. Trucks aren't included.
pub data Count is Csv { id: Name, item: Name, units: Quantity, store: Name, counted: Date }

pub data Records {
  agreements: List<Agreement> = [],
  announcements: List<Announcement> = [],
  lots: List<Lot> = [],
  sales: List<Sale> = [],
  transfers: List<Transfer> = [],
  customer_returns: List<CustomerReturn> = [],
  supplier_returns: List<SupplierReturn> = [],
  counts: List<Count> = [],
}
