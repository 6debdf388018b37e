// How many units the records put in a store or on a truck at the start of a day: all that came in
// before then, less all that went out, and then as counts correct that. Only claims use this, and
// it follows no unit.
import time { Date }
import ./problem { Problem }
import ./records { Count, CustomerReturn, Lot, Records, Sale, SupplierReturn, Transfer }
import ./stock { Place }

// An item, a store or a truck, and the start of a day.
pub data Account { item: Text, place: Place, day: Date } where place.is_unsold()

// This leaves out the counts.
pub spec fn Account.balance(self, records: Records) -> Int {
  @of_lots(records.lots, records.supplier_returns)
    + @of_sales(records.sales, records.customer_returns)
    + @of_transfers(records.transfers)
}

pub spec fn Account.of_lots(self, lots: [Lot], sent: [SupplierReturn]) -> Int {
  lots.sum(lot => @of_lot(lot, sent.filter(each => each.lot == lot.id)))
}

pub spec fn Account.of_sales(self, sales: [Sale], brought: [CustomerReturn]) -> Int {
  sales.sum(sale => @of_sale(sale, brought.filter(each => each.sale == sale.id)))
}

pub spec fn Account.of_transfers(self, transfers: [Transfer]) -> Int {
  transfers.sum(transfer => @of_transfer(transfer))
}

pub spec fn Account.of_lot(self, lot: Lot, sent: [SupplierReturn]) -> Int {
  if lot.item != @item { return 0 }
  truck = Place.supplier_truck(lot.id)
  @entry(truck, lot.bought, lot.units)
    - @entry(truck, lot.arrived, lot.units)
    + @entry(:store(lot.store), lot.arrived, lot.units)
    - sent.sum(each => @entry(:store(each.store), each.shipped, each.units))
}

pub spec fn Account.of_sale(self, sale: Sale, brought: [CustomerReturn]) -> Int {
  if sale.item != @item { return 0 }
  brought.sum(each => @entry(:store(each.store), each.returned, each.units))
    - @entry(:store(sale.store), sale.sold, sale.units)
}

pub spec fn Account.of_transfer(self, transfer: Transfer) -> Int {
  if transfer.item != @item { return 0 }
  truck = Place.transfer_truck(transfer.id)
  @entry(truck, transfer.shipped, transfer.units)
    - @entry(:store(transfer.from), transfer.shipped, transfer.units)
    - @entry(truck, transfer.arrived, transfer.units)
    + @entry(:store(transfer.to), transfer.arrived, transfer.units)
}

// Units count if they came or went at this place, before this day.
pub spec fn Account.entry(self, place: Place, date: Date?, units: Int) -> Int {
  if place == @place and date is some(day) and day < @day { units } else { 0 }
}

spec fn Account.comes_after(self, count: Count) -> Bool {
  count.item == @item and @place == :store(count.store) and count.counted < @day
}

pub spec fn has_one_count_a_day(counts: [Count]) -> Bool {
  opaque
  counts.all_distinct(count => (count.item, count.store, count.counted))
}

// A count sets its store's balance. Later days change that as usual, but never to less than zero,
// since missing units make up the difference.
pub spec fn Account.corrected_balance(self, records: Records) -> Int {
  decreases @day.day_number() + 1_000_000

  if not any count in records.counts { @comes_after(count) } { return @balance(records) }
  eve = @day.plus_days(-1) else return 0
  if records.counts.first_where(count => @comes_after(count) and count.counted == eve)
      is some(count) {
    return count.units
  }

  before = Account { ..self, day: eve }
  max(before.corrected_balance(records) + @balance(records) - before.balance(records), 0)
}

// The place ends this day below zero without any counts, and also if we start from any earlier one.
pub spec fn Account.ends_short(self, records: Records) -> Bool {
  opaque
  morning = @day.plus_days(1) else return false
  closing = Account { ..self, day: morning }.balance(records)
  closing < 0 and every count in records.counts {
    if @comes_after(count) and count.counted.plus_days(1) is some(next) {
      count.units + closing - Account { ..self, day: next }.balance(records) < 0
    }
  }
}

// The problem names a store, an item and a day, and that day's records leave the store below zero.
pub spec fn is_true_shortage(problem: Problem, records: Records) -> Bool {
  problem.reason is :too_few(store, item, day, _)
    and Account { item, place: :store(store), day }.ends_short(records)
}
