// Refuses records that contradict each other, as far as that shows without replaying them.
import time { Date }
import ./problem { Kind, Problem, Reason }
import ./protection { has_one_price_a_day }
import ./reach { could_reach }
import ./record_balances { has_one_count_a_day }
import ./records {
  Agreement, Announcement, Count, CustomerReturn, Lot, Price, Records, Sale, SupplierReturn,
  Transfer, Units,
}
import ./routes { Routes }
import ./tracer { Tracer }

// The checks below accept just the records that this describes.
pub spec fn is_consistent(records: Records) -> Bool {
  are_apart(records.agreements)
    and has_one_price_a_day(records.announcements)
    and are_sound_lots(records.lots)
    and are_distinct(records.sales.map(sale => sale.id))
    and are_sound_transfers(records.transfers)
    and were_sold(records.customer_returns, records.sales)
    and were_received(records.supplier_returns, records.lots)
    and were_within_reach(records)
    and are_sound_counts(records.counts, records.lots)
}

// Each agreement is in force for at least a day, and a supplier never has two at once.
spec fn are_apart(agreements: [Agreement]) -> Bool {
  (every each in agreements { each.starts <= (each.ends else each.starts) })
    and every i, a in agreements {
      every j, b in agreements { i == j or not overlap(a, b) }
    }
}

spec fn overlap(a: Agreement, b: Agreement) -> Bool {
  a.supplier == b.supplier
    and a.starts <= (b.ends else a.starts)
    and b.starts <= (a.ends else b.starts)
}

spec fn are_sound_lots(lots: [Lot]) -> Bool {
  are_distinct(lots.map(lot => lot.id))
    and (every lot in lots { lot.bought <= (lot.arrived else lot.bought) })
    and lots.sum(lot => lot.units) <= Int.max_value()
    and lots.sum(lot => lot.units * lot.unit_cost.units) <= Int.max_value()
}

spec fn are_sound_transfers(transfers: [Transfer]) -> Bool {
  are_distinct(transfers.map(transfer => transfer.id))
    and every each in transfers { each.shipped <= (each.arrived else each.shipped) }
}

// Each return is of an earlier sale, and no more comes back than was sold.
spec fn were_sold(rows: [CustomerReturn], sales: [Sale]) -> Bool {
  are_distinct(rows.map(each => each.id))
    and (every each in rows {
      any sale in sales { sale.id == each.sale and sale.sold <= each.returned }
    })
    and every sale in sales { brought_back(rows, sale.id) <= sale.units }
}

spec fn brought_back(rows: [CustomerReturn], sale: Str) -> Int {
  rows.sum(each => if each.sale == sale { each.units } else { 0 })
}

// Each return is of a lot that has arrived, and no more goes back than was bought.
spec fn were_received(rows: [SupplierReturn], lots: [Lot]) -> Bool {
  are_distinct(rows.map(each => each.id))
    and (every each in rows {
      any lot in lots {
        lot.id == each.lot and lot.arrived is some(day) and day <= each.shipped
      }
    })
    and every lot in lots { sent_back(rows, lot.id) <= lot.units }
}

// Each return's lot could have been in the store that sends it back.
spec fn were_within_reach(records: Records) -> Bool {
  every each in records.supplier_returns {
    every lot in records.lots {
      if lot.id == each.lot { could_reach(lot, each.store, each.shipped, records) }
    }
  }
}

spec fn are_sound_counts(counts: [Count], lots: [Lot]) -> Bool {
  are_distinct(counts.map(count => count.id))
    and has_one_count_a_day(counts)
    and lots.sum(lot => lot.units) + counts.sum(count => count.units) <= Int.max_value()
}

spec fn sent_back(rows: [SupplierReturn], lot: Str) -> Int {
  rows.sum(each => if each.lot == lot { each.units } else { 0 })
}

spec fn are_distinct(ids: [Text]) -> Bool {
  every later in 0..ids.size {
    every earlier in 0..later { ids[earlier] != ids[later] }
  }
}

pub proof fn lot_ids_differ(records: Records) {
  require is_consistent(records)
  claim every lot in records.lots { records.lots.count_of(lot) <= 1 }
  claim every a in records.lots {
    every b in records.lots { a.id != b.id or a == b }
  }
}

// Returns the routes that it checked the returns against, since a replay needs them too.
pub fn validate(records: Records) -> Routes {
  claim succeeds == is_consistent(records)
  claim if succeeds { identical(result, Routes(records)) }

  validate_agreements(records.agreements)
  validate_announcements(records.announcements)
  validate_lots(records.lots)
  require_unique(:sale, records.sales, sale => sale.id)
  validate_transfers(records.transfers)
  validate_customer_returns(records.customer_returns, records.sales)
  validate_supplier_returns(records.supplier_returns, records.lots)
  routes = Routes(records)
  validate_routes(records, routes)
  validate_counts(records.counts, records.lots)
  routes
}

fn validate_agreements(agreements: [Agreement]) {
  claim succeeds == are_apart(agreements)

  in_order = agreements.sorted_by(each => (each.supplier[..], each.starts))
  prove are_apart(in_order) == are_apart(agreements)
  for at, agreement in in_order {
    invariant are_apart(in_order[..at])

    Agreement { supplier, starts, .. } = agreement
    if not agreement.is_in_force(starts) { refuse(:agreement, supplier, :ends_before_start) }

    previous = in_order.get(at - 1) else continue
    if previous.supplier == supplier and previous.is_in_force(starts) {
      refuse(:agreement, supplier, :overlaps(starts))
    }
  }
}

// An announcement may be repeated, since the same price on the same day makes no second cut.
fn validate_announcements(announcements: [Announcement]) {
  claim succeeds == has_one_price_a_day(announcements)

  var prices = Map<(Text, Text, Date), Price>()
  for at, announcement in announcements {
    invariant every each in announcements[..at] {
      prices.get((each.supplier, each.item, each.effective)) == each.price
    }

    invariant every key, price in prices {
      any each in announcements {
        (each.supplier, each.item, each.effective) == key and each.price == price
      }
    }

    Announcement { supplier, item, effective, price } = announcement
    if prices.get_or_insert((supplier, item, effective), price) != price {
      refuse(:announcement, supplier, :second_price(item, effective))
    }
  }
}

// No pile holds more units of lots than were bought, and no claims add up to more than was paid. So
// once those two totals fit, nothing that's worked out from the lots can overflow.
fn validate_lots(lots: [Lot]) {
  claim succeeds == are_sound_lots(lots)

  require_unique(:lot, lots, lot => lot.id)
  var units = 0, cents = 0
  for lot in lots {
    if lot.arrived is some(day) and day < lot.bought {
      refuse(:lot, lot.id, :arrives_before_leaving)
    }

    too_large = Problem { kind: :lot, id: lot.id, reason: :total_too_large }
    paid = lot.units.checked_mul(lot.unit_cost.units) else fail too_large
    cents = cents.checked_add(paid) else fail too_large
    units = units.checked_add(lot.units) else fail too_large
  }
}

fn validate_transfers(transfers: [Transfer]) {
  claim succeeds == are_sound_transfers(transfers)

  require_unique(:transfer, transfers, transfer => transfer.id)
  for transfer in transfers {
    if transfer.arrived is some(day) and day < transfer.shipped {
      refuse(:transfer, transfer.id, :arrives_before_leaving)
    }
  }
}

fn validate_customer_returns(rows: [CustomerReturn], sales: [Sale]) {
  claim if are_distinct(sales.map(sale => sale.id)) { succeeds == were_sold(rows, sales) }

  require_unique(:customer_return, rows, each => each.id)
  var by_sale = Map.of(sales, sale => (sale.id, Returnable { units: sale.units, since: sale.sold }))
  for at, CustomerReturn { id, sale, units, returned, .. } in rows {
    invariant every key, _ in by_sale {
      any each in sales { each.id == key }
    }

    invariant if are_distinct(sales.map(each => each.id)) {
      were_sold(rows[..at], sales) and every each in sales {
        by_sale.get(each.id) is some(left)
          and left.since == each.sold
          and left.units == each.units - brought_back(rows[..at], each.id)
      }
    }

    edit returnable =
      by_sale.get(sale) else return refuse(:customer_return, id, :unknown(:sale, sale))
    if returnable.deduct(units, returned) is some(reason) { refuse(:customer_return, id, reason) }
  }
}

fn validate_supplier_returns(rows: [SupplierReturn], lots: [Lot]) {
  claim if are_distinct(lots.map(lot => lot.id)) { succeeds == were_received(rows, lots) }

  require_unique(:supplier_return, rows, each => each.id)
  var by_lot = Map.of(lots, lot => (lot.id, Returnable { units: lot.units, since: lot.arrived }))
  for at, SupplierReturn { id, lot, units, shipped, .. } in rows {
    invariant every key, _ in by_lot {
      any each in lots { each.id == key }
    }

    invariant if are_distinct(lots.map(each => each.id)) {
      were_received(rows[..at], lots) and every each in lots {
        by_lot.get(each.id) is some(left)
          and left.since == each.arrived
          and left.units == each.units - sent_back(rows[..at], each.id)
      }
    }

    edit returnable = by_lot.get(lot) else return refuse(:supplier_return, id, :unknown(:lot, lot))
    if returnable.deduct(units, shipped) is some(reason) { refuse(:supplier_return, id, reason) }
  }
}

fn validate_routes(records: Records, routes: Routes) {
  proved require routes.records == records
  proved require are_distinct(records.lots.map(lot => lot.id))
  proved require were_received(records.supplier_returns, records.lots)
  claim succeeds == were_within_reach(records)

  lots = Map.of(records.lots, lot => (lot.id, lot))
  prove every lot in records.lots { lots.get(lot.id) == lot }

  var tracer = Tracer(routes)
  for SupplierReturn { id, lot, store, shipped, .. } in records.supplier_returns {
    if not tracer.can_bring(lots[lot], store, shipped) {
      refuse(:supplier_return, id, :out_of_reach(lot, store, shipped))
    }
  }
}

// Any unit that's counted may be an extra one, so it has to fit in a pile with all the others.
fn validate_counts(counts: [Count], lots: [Lot]) {
  proved require are_sound_lots(lots)
  claim succeeds == are_sound_counts(counts, lots)

  require_unique(:count, counts, count => count.id)
  var seen = Set<(Text, Text, Date)>(), total = lots.sum(lot => lot.units)
  for at, Count { id, item, units, store, counted } in counts {
    invariant total == lots.sum(lot => lot.units) + counts[..at].sum(each => each.units)
    invariant has_one_count_a_day(counts[..at])
    invariant every key: (Text, Text, Date) {
      seen.has(key) == any each in counts[..at] { (each.item, each.store, each.counted) == key }
    }

    if not seen.add((item, store, counted)) {
      refuse(:count, id, :second_count(item, store, counted))
    }

    total = total.checked_add(units) else return refuse(:count, id, :total_too_large)
  }
}

// What may still go back of a sale or a lot. `since` is none if it hasn't been received.
type Returnable { units: Int, since: Date? }

fn Returnable.deduct(edit self, units: Units, day: Date) -> Reason? {
  since = @since else return :returned_too_early
  if day < since { return :returned_too_early }
  if units > @units { return :returned_too_many }
  @units -= units
  none
}

// A report that's sent again mustn't be counted again.
fn require_unique<T>(kind: Kind, rows: [T], id_of: fn(T) -> Text) {
  claim succeeds == are_distinct(rows.map(id_of))

  var seen = Set<Text>()
  for row in rows {
    if not seen.add(id_of(row)) { refuse(kind, id_of(row), :repeated_id) }
  }
}

fn refuse(kind: Kind, id: Str, reason: Reason) { fail Problem { kind, id, reason } }
