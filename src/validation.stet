// Refuses records that contradict each other, as far as that shows without replaying them.
import time { Date }
import ./problem { Kind, Problem, Reason }
import ./records {
  Agreement, Announcement, CustomerReturn, Lot, Price, Records, Sale, SupplierReturn, Transfer,
  Units,
}

pub fn validate(records: Records) {
  validate_agreements(records.agreements)
  validate_announcements(records.announcements)
  validate_lots(records.lots)
  require_unique(:sale, records.sales, sale => sale.id)
  validate_transfers(records.transfers)
  validate_customer_returns(records.customer_returns, records.sales)
  validate_supplier_returns(records.supplier_returns, records.lots)
}

fn validate_agreements(agreements: [Agreement]) {
  in_order = agreements.sorted_by(each => (each.supplier[..], each.starts))
  for at, agreement in in_order {
    Agreement { supplier, starts, .. } = agreement
    if not agreement.is_in_force(starts) { refuse(:agreement, supplier, :ends_before_start) }

    previous = in_order.get(at - 1) else continue
    if previous.supplier == supplier and previous.is_in_force(starts) {
      refuse(:agreement, supplier, :overlaps(starts))
    }
  }
}

// An announcement may be repeated, since a price that's announced again isn't a cut.
fn validate_announcements(announcements: [Announcement]) {
  var prices = Map<(Text, Text, Date), Price>()
  for announcement in announcements {
    Announcement { supplier, item, effective, price } = announcement
    if prices.get_or_insert((supplier, item, effective), price) != price {
      refuse(:announcement, supplier, :second_price(item, effective))
    }
  }
}

// No pile holds more units than were bought, and no claims add up to more than was paid. So once
// those two totals fit, nothing that's worked out from the records can overflow.
fn validate_lots(lots: [Lot]) {
  require_unique(:lot, lots, lot => lot.id)
  var units = 0, cents = 0
  for lot in lots {
    if lot.arrived is some(day) and day < lot.bought {
      refuse(:lot, lot.id, :arrives_before_leaving)
    }

    too_large = Problem { kind: :lot, id: lot.id, reason: :total_too_large }
    paid = lot.units.checked_mul(lot.unit_cost.units) else fail too_large
    cents = cents.checked_add(paid) else fail too_large
    units = units.checked_add(lot.units) else fail too_large
  }
}

fn validate_transfers(transfers: [Transfer]) {
  require_unique(:transfer, transfers, transfer => transfer.id)
  for transfer in transfers {
    if transfer.arrived is some(day) and day < transfer.shipped {
      refuse(:transfer, transfer.id, :arrives_before_leaving)
    }
  }
}

fn validate_customer_returns(returns: [CustomerReturn], sales: [Sale]) {
  require_unique(:customer_return, returns, each => each.id)
  var by_sale = Map.of(sales, sale => (sale.id, Returnable { units: sale.units, since: sale.sold }))
  for CustomerReturn { id, sale, units, returned, .. } in returns {
    edit returnable =
      by_sale.get(sale) else return refuse(:customer_return, id, :unknown(:sale, sale))
    if returnable.deduct(units, returned) is some(reason) { refuse(:customer_return, id, reason) }
  }
}

fn validate_supplier_returns(returns: [SupplierReturn], lots: [Lot]) {
  require_unique(:supplier_return, returns, each => each.id)
  var by_lot = Map.of(lots, lot => (lot.id, Returnable { units: lot.units, since: lot.arrived }))
  for SupplierReturn { id, lot, units, shipped, .. } in returns {
    edit returnable = by_lot.get(lot) else return refuse(:supplier_return, id, :unknown(:lot, lot))
    if returnable.deduct(units, shipped) is some(reason) { refuse(:supplier_return, id, reason) }
  }
}

// What may still go back of a sale or a lot. `since` is none if it hasn't been received.
type Returnable { units: Int, since: Date? }

fn Returnable.deduct(edit self, units: Units, day: Date) -> Reason? {
  since = @since else return :returned_too_early
  if day < since { return :returned_too_early }
  if units > @units { return :returned_too_many }
  @units -= units
  none
}

// A report that's sent again mustn't be counted again.
fn require_unique<T>(kind: Kind, rows: [T], id_of: fn(T) -> Text) {
  var seen = Set<Text>()
  for row in rows {
    if not seen.add(id_of(row)) { refuse(kind, id_of(row), :repeated_id) }
  }
}

fn refuse(kind: Kind, id: Str, reason: Reason) { fail Problem { kind, id, reason } }
