// Works out what suppliers owe.
part lemmas/claims

import csv { Csv }
import time { Date }
import ./pile { Refund, cents_refunded_by_lot_number }
import ./problem { Problem }
import ./protection { Cut }
import ./records { Lot, Name, Price, Records, Units }
import ./replay { replay }
import ./reports {
  OnShortage, Report, all_lines, is_skipped, join, one_items_total, refuses_rightly,
  report_each_item, skips_rightly,
}
import ./routes { Routes }
import ./stock { Stock }
import ./timeline { events_of, timelines }
import ./validation { is_consistent, lot_ids_differ }

// What one cut earned on one lot. A lot has several claims for a cut if its units' costs differed,
// as they do when some of them missed an earlier cut.
pub data Claim is Csv {
  supplier: Name,
  lot: Name,
  item: Name,
  cut: Date,
  units: Units,
  old_cost: Price,
  new_price: Price,
  amount: Price,
}

// The line is for units of this lot that this cut covers, and asks for their drop to its price.
internal spec fn Claim.is_earned(self, lot: Lot, cut: Cut) -> Bool {
  @supplier == lot.supplier
    and @lot == lot.id
    and @item == lot.item
    and cut.covers(lot)
    and @cut == cut.day
    and cut.price == @new_price
    and @new_price < @old_cost <= lot.unit_cost
    and @amount.units == @units * (@old_cost.units - @new_price.units)
}

// The records have its lot, its price and an agreement that covers it.
internal spec fn Claim.is_justified(self, records: Records, as_of: Date) -> Bool {
  any lot in records.lots {
    any cut: Cut {
      @is_earned(lot, cut)
        and cut.item == lot.item
        and cut.day <= as_of
        and cut.is_backed_by(records.announcements, records.agreements)
    }
  }
}

// One lot's lines add up to its refunds: in money, and in units for each cut and each cost.
pub spec fn match_refunds(claims: [Claim], refunds: [Refund], lots: [Lot], id: Str) -> Bool {
  cents_claimed_on_lot(claims, id) == cents_refunded_by_lot_id(refunds, lots, id)
    and every day: Date, cost: Price {
      units_claimed_at_cost(claims, id, day, cost)
        == units_refunded_at_cost(refunds, lots, id, day, cost)
    }
}

pub spec fn cents_claimed_on_lot(claims: [Claim], id: Str) -> Int {
  claims.sum(line => if line.lot == id { line.amount.units } else { 0 })
}

spec fn units_claimed_at_cost(claims: [Claim], id: Str, day: Date, cost: Price) -> Int {
  claims.sum(line => line.units_at_cost(id, day, cost))
}

spec fn Claim.units_at_cost(self, id: Str, day: Date, cost: Price) -> Int {
  if @lot == id and @cut == day and @old_cost == cost { @units } else { 0 }
}

spec fn cents_refunded_by_lot_id(refunds: [Refund], lots: [Lot], id: Str) -> Int {
  refunds.sum(refund => if has_id(lots, refund.parcel.lot, id) {
    refund.parcel.units * refund.drop.units
  } else {
    0
  })
}

spec fn units_refunded_at_cost(
  refunds: [Refund],
  lots: [Lot],
  id: Str,
  day: Date,
  cost: Price,
) -> Int {
  refunds.sum(
    refund => if has_id(lots, refund.parcel.lot, id)
        and refund.day == day
        and refund.parcel.cost == cost {
      refund.parcel.units
    } else {
      0
    }
  )
}

spec fn has_id(lots: [Lot], number: Int, id: Str) -> Bool {
  lots.get(number) is some(lot) and lot.id == id
}

// Returns the claims for the cuts up to and including `as_of`, by supplier, lot and date. It fails
// with a `Problem` if the records contradict each other.
pub fn find_claims(records: Records, as_of: Date) -> List<Claim> {
  claim if succeeds { is_consistent(records) }
  claim if fails Problem(problem) { refuses_rightly(problem, :refuse, records) }
  claim if succeeds {
    report_claims(records, as_of, :refuse) returns report
      and result == report.lines
      and report.skipped.is_empty()
  }

  report_claims(records, as_of, :refuse).lines
}

// This is `find_claims`, for a caller that may want short items skipped.
pub fn report_claims(records: Records, as_of: Date, on_shortage: OnShortage) -> Report<Claim> {
  claim if fails Problem(problem) { refuses_rightly(problem, on_shortage, records) }
  claim if succeeds {
    skips_rightly(result.skipped, on_shortage, records, timelines(records), Routes(records), as_of)
  }

  claim if succeeds {
    every line in result.lines {
      line.is_justified(records, as_of) and not is_skipped(result.skipped, line.item)
    }
  }

  // Every refund that a replay of the lot's item finds is claimed, and nothing else is.
  claim if succeeds {
    every lot in records.lots {
      is_skipped(result.skipped, lot.item)
        or (replay(
          lot.item,
          events_of(timelines(records), lot.item),
          Routes(records),
          as_of,
        ) returns stock and match_refunds(result.lines, stock.refunds, stock.lots, lot.id))
    }
  }

  // However many cuts there are, no supplier is asked for more than it was paid for a lot.
  claim if succeeds {
    every lot in records.lots {
      cents_claimed_on_lot(result.lines, lot.id) <= lot.units * lot.unit_cost.units
    }
  }

  items = report_each_item(records, as_of, on_shortage, (stock, _) => claims_on(stock))
  spec grouped = items.lines
  var report = join(items)
  report.lines.sort_by(each => (each.supplier[..], each.lot[..], each.cut, -each.old_cost))
  proof report_keeps_the_claims(grouped, report.lines, records, as_of)
  report
}

spec fn are_claims_on(lines: [Claim], stock: Stock) -> Bool {
  opaque
  (every line in lines {
    any lot in stock.lots {
      any cut in stock.cuts { line.is_earned(lot, cut) }
    }
  }) and every id: Text { match_refunds(lines, stock.refunds, stock.lots, id) }
}

// Joins the refunds that differ only in where their units were.
fn claims_on(stock: Stock) -> List<Claim> {
  claim are_claims_on(result, stock)

  var lines = Map<Terms, Claim>()
  for at, refund in stock.refunds {
    invariant are_keyed_by_terms(lines, stock.lots)
    invariant every terms, _ in lines {
      any each in stock.refunds { terms_of(each) == terms }
    }

    invariant every id: Text {
      match_refunds(lines.values(), stock.refunds[..at], stock.lots, id)
    }

    add_refund(edit lines, refund, stock.lots)
  }

  prove every terms, line in lines {
    any cut in stock.cuts { line.is_earned(stock.lots[terms.lot], cut) }
  }

  lines.values()
}

// What the refunds on one line have in common.
data Terms { lot: Size, cut: Date, old_cost: Price, drop: Price }

fn terms_of(refund: Refund) -> Terms {
  Terms { lot: refund.parcel.lot, cut: refund.day, old_cost: refund.parcel.cost, drop: refund.drop }
}

spec fn are_keyed_by_terms(lines: Map<Terms, Claim>, lots: [Lot]) -> Bool {
  every terms, line in lines {
    lots.get(terms.lot) is some(lot)
      and line.supplier == lot.supplier
      and line.lot == lot.id
      and line.item == lot.item
      and line.cut == terms.cut
      and line.old_cost == terms.old_cost
      and line.new_price.units == terms.old_cost.units - terms.drop.units
      and line.amount.units == line.units * terms.drop.units
  }
}

fn add_refund(edit lines: Map<Terms, Claim>, refund: Refund, lots: [Lot]) {
  proved require are_keyed_by_terms(lines, lots)
  claim are_keyed_by_terms(lines, lots)
  claim every terms, _ in lines { terms == terms_of(refund) or (old lines).has(terms) }
  claim every id: Text {
    cents_claimed_on_lot(lines.values(), id)
      == cents_claimed_on_lot((old lines).values(), id)
        + cents_refunded_by_lot_id([refund], lots, id)
  }

  claim every id: Text, day: Date, cost: Price {
    units_claimed_at_cost(lines.values(), id, day, cost)
      == units_claimed_at_cost((old lines).values(), id, day, cost)
        + units_refunded_at_cost([refund], lots, id, day, cost)
  }

  Refund { day, parcel, drop } = refund
  amount = drop * parcel.units
  if edit lines.get(terms_of(refund)) is some(line) {
    line.units += parcel.units
    line.amount += amount
    return
  }

  Lot { id, supplier, item, .. } = lots[parcel.lot]
  lines[terms_of(refund)] = Claim {
    supplier,
    lot: id,
    item,
    cut: day,
    units: parcel.units,
    old_cost: parcel.cost,
    new_price: parcel.cost - drop,
    amount,
  }
}
