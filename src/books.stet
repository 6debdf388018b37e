// How many units the records put in a store or on a truck at the start of a day: all that came in
// before then, less all that went out. Only claims use this, and it follows no unit.
import time { Date }
import ./problem { Problem }
import ./records { CustomerReturn, Lot, Records, Sale, SupplierReturn, Transfer }
import ./stock { Place }

// An item, a store or a truck, and the start of a day.
pub data Account { item: Text, place: Place, day: Date } where place.is_unsold()

pub spec fn Account.balance(self, records: Records) -> Int {
  @of_lots(records.lots, records.supplier_returns)
    + @of_sales(records.sales, records.customer_returns)
    + @of_transfers(records.transfers)
}

pub spec fn Account.of_lots(self, lots: [Lot], sent: [SupplierReturn]) -> Int {
  lots.sum(lot => @of_lot(lot, sent.filter(each => each.lot == lot.id)))
}

pub spec fn Account.of_sales(self, sales: [Sale], brought: [CustomerReturn]) -> Int {
  sales.sum(sale => @of_sale(sale, brought.filter(each => each.sale == sale.id)))
}

pub spec fn Account.of_transfers(self, transfers: [Transfer]) -> Int {
  transfers.sum(transfer => @of_transfer(transfer))
}

pub spec fn Account.of_lot(self, lot: Lot, sent: [SupplierReturn]) -> Int {
  if lot.item != @item { return 0 }
  truck = Place.supplier_truck(lot.id)
  @entry(truck, lot.bought, lot.units)
    - @entry(truck, lot.arrived, lot.units)
    + @entry(:store(lot.store), lot.arrived, lot.units)
    - sent.sum(each => @entry(:store(each.store), each.shipped, each.units))
}

pub spec fn Account.of_sale(self, sale: Sale, brought: [CustomerReturn]) -> Int {
  if sale.item != @item { return 0 }
  brought.sum(each => @entry(:store(each.store), each.returned, each.units))
    - @entry(:store(sale.store), sale.sold, sale.units)
}

pub spec fn Account.of_transfer(self, transfer: Transfer) -> Int {
  if transfer.item != @item { return 0 }
  truck = Place.transfer_truck(transfer.id)
  @entry(truck, transfer.shipped, transfer.units)
    - @entry(:store(transfer.from), transfer.shipped, transfer.units)
    - @entry(truck, transfer.arrived, transfer.units)
    + @entry(:store(transfer.to), transfer.arrived, transfer.units)
}

// Units count if they came or went at this place, before this day.
pub spec fn Account.entry(self, place: Place, date: Date?, units: Int) -> Int {
  if place == @place and date is some(day) and day < @day { units } else { 0 }
}

// The problem names a store, an item and a day, and that day's records leave the store below zero.
pub spec fn is_true_shortage(problem: Problem, records: Records) -> Bool {
  problem.reason is :too_few(store, item, day, _)
    and day.plus_days(1) is some(morning)
    and Account { item, place: :store(store), day: morning }.balance(records) < 0
}
