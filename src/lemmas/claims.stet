// Shows that what holds of each item's claims also holds once they're joined and sorted.
part of claims

proof fn report_keeps_the_claims(
  grouped: Map<Text, List<Claim>>,
  lines: [Claim],
  records: Records,
  as_of: Date,
) {
  require is_consistent(records) and is_permutation(lines, all_lines(grouped))
  require timelines(records) returns _ and Routes(records) returns _

  spec by_item = timelines(records)
  spec routes = Routes(records)

  require every item, _ in grouped {
    replay(item, events_of(by_item, item), routes, as_of) returns _
  }

  require every item, own in grouped {
    replay(item, events_of(by_item, item), routes, as_of) returns stock
      and are_claims_on(own, stock)
  }

  claim every line in lines { grouped.has(line.item) and line.is_justified(records, as_of) }
  claim every lot in records.lots {
    cents_claimed_on_lot(lines, lot.id) <= lot.units * lot.unit_cost.units
  }

  claim every lot in records.lots { by_item.has(lot.item) }
  claim every lot in records.lots {
    if grouped.has(lot.item) {
      replay(lot.item, events_of(by_item, lot.item), routes, as_of) returns stock
        and match_refunds(lines, stock.refunds, stock.lots, lot.id)
    }
  } by {
    if replay(lot.item, events_of(by_item, lot.item), routes, as_of) returns stock {
      still_match(lines, grouped[lot.item], stock, lot.id)
    }
  }

  prove every item, own in grouped { are_owed_on(own, item, records, as_of) } by {
    if replay(item, events_of(by_item, item), routes, as_of) returns stock {
      replay_follows_records(stock, item, records, as_of)
      claims_are_owed(own, stock, item, records, as_of)
    }
  }

  joining_keeps_the_claims(grouped, lines, records, as_of)
}

proof fn joining_keeps_the_claims(
  by_item: Map<Text, List<Claim>>,
  lines: [Claim],
  records: Records,
  as_of: Date,
) {
  require is_consistent(records) and is_permutation(lines, all_lines(by_item))
  require every item, own in by_item { are_owed_on(own, item, records, as_of) }
  claim every line in lines { by_item.has(line.item) and line.is_justified(records, as_of) }
  claim every lot in records.lots { claim_alike(lines, by_item.get(lot.item) else [], lot.id) }
  claim every lot in records.lots {
    cents_claimed_on_lot(lines, lot.id) <= lot.units * lot.unit_cost.units
  }

  prove every lot in records.lots { claim_alike(lines, by_item.get(lot.item) else [], lot.id) } by {
    only_its_item_claims(by_item, lot, records, as_of)
  }
}

proof fn still_match(lines: [Claim], own: [Claim], stock: Stock, id: Str) {
  require claim_alike(lines, own, id) and are_claims_on(own, stock)
  claim match_refunds(lines, stock.refunds, stock.lots, id)
}

spec fn are_owed_on(lines: [Claim], item: Text, records: Records, as_of: Date) -> Bool {
  opaque
  (every line in lines { line.item == item and line.is_justified(records, as_of) })
    and every lot in records.lots {
      cents_claimed_on_lot(lines, lot.id) <= lot.units * lot.unit_cost.units
    }
}

spec fn claim_alike(a: [Claim], b: [Claim], id: Str) -> Bool {
  cents_claimed_on_lot(a, id) == cents_claimed_on_lot(b, id) and every day: Date, cost: Price {
    units_claimed_at_cost(a, id, day, cost) == units_claimed_at_cost(b, id, day, cost)
  }
}

// A lot has no lines under any item but its own.
proof fn only_its_item_claims(
  by_item: Map<Text, List<Claim>>,
  lot: Lot,
  records: Records,
  as_of: Date,
) {
  require is_consistent(records) and records.lots.has(lot)
  require every item, own in by_item { are_owed_on(own, item, records, as_of) }
  claim claim_alike(all_lines(by_item), by_item.get(lot.item) else [], lot.id)

  // Each line is for a lot of its own item, and no two lots share an id.
  prove every item, own in by_item {
    item == lot.item or every line in own { line.lot != lot.id }
  } by {
    lot_ids_differ(records)
  }

  one_items_total(by_item, lot.item, line => if line.lot == lot.id { line.amount.units } else { 0 })
  prove every day: Date, cost: Price {
    units_claimed_at_cost(all_lines(by_item), lot.id, day, cost)
      == units_claimed_at_cost(by_item.get(lot.item) else [], lot.id, day, cost)
  } by {
    one_items_total(by_item, lot.item, line => line.units_at_cost(lot.id, day, cost))
  }
}

// The records have each of the stock's lots and cuts, under this item.
spec fn stock_is_from(stock: Stock, item: Text, records: Records, as_of: Date) -> Bool {
  opaque
  (every lot in stock.lots {
    0 < stock.lots.count_of(lot) <= 1 and records.lots.has(lot) and lot.item == item
  })
    and every cut in stock.cuts {
      stock.cuts.count_of(cut) > 0
        and cut.item == item
        and cut.day <= as_of
        and cut.is_backed_by(records.announcements, records.agreements)
    }
}

proof fn replay_follows_records(stock: Stock, item: Text, records: Records, as_of: Date) {
  require is_consistent(records) and timelines(records) returns _ and Routes(records) returns _
  require replay(item, events_of(timelines(records), item), Routes(records), as_of) returns own
    and identical(own, stock)
  claim stock_is_from(stock, item, records, as_of)

  lot_ids_differ(records)
}

proof fn claims_are_owed(lines: [Claim], stock: Stock, item: Text, records: Records, as_of: Date) {
  require is_consistent(records),
    stock_is_from(stock, item, records, as_of),
    are_claims_on(lines, stock)
  claim are_owed_on(lines, item, records, as_of)

  lot_ids_differ(records)
  prove every lot in records.lots {
    cents_claimed_on_lot(lines, lot.id) <= lot.units * lot.unit_cost.units
  } by {
    refunds_are_within_cost(stock, lot)
  }
}

proof fn refunds_are_within_cost(stock: Stock, lot: Lot) {
  require stock.lots.count_of(lot) <= 1
    and every other in stock.lots { other.id != lot.id or other == lot }
  claim cents_refunded_by_lot_id(stock.refunds, stock.lots, lot.id)
    <= lot.units * lot.unit_cost.units

  if stock.lots.find_where(each => each == lot) is some(number) {
    prove every at in number + 1..stock.lots.size { stock.lots[at] != lot }
    prove every at: Int { has_id(stock.lots, at, lot.id) == (at == number) }
    prove cents_refunded_by_lot_id(stock.refunds, stock.lots, lot.id)
      == cents_refunded_by_lot_number(stock.refunds, number)
  } else {
    prove cents_refunded_by_lot_id(stock.refunds, stock.lots, lot.id) == 0
  }
}
