// Works out what suppliers owe.
import csv { Csv }
import time { Date }
import ./books { is_true_shortage }
import ./pile { Refund, refunded_cents }
import ./problem { Problem }
import ./protection { Cut }
import ./records { Lot, Name, Price, Records, Units }
import ./replay { replay }
import ./routes { Routes }
import ./shortages { OnShortage, Report, Skipped, are_the_short_items, is_skipped, replay_or_skip }
import ./stock { Stock }
import ./timeline { events_of, timelines }
import ./validation { is_consistent, lot_ids_differ, validate }

// What one cut earned on one lot. A lot has several claims for a cut if its units' costs differed,
// as they do when some of them missed an earlier cut.
pub data Claim is Csv {
  supplier: Name,
  lot: Name,
  item: Name,
  cut: Date,
  units: Units,
  old_cost: Price,
  new_price: Price,
  amount: Price,
}

// The line is for units of this lot that this cut covers, and asks for their drop to its price.
internal spec fn Claim.is_earned(self, lot: Lot, cut: Cut) -> Bool {
  @supplier == lot.supplier
    and @lot == lot.id
    and @item == lot.item
    and cut.covers(lot)
    and @cut == cut.day
    and cut.price == @new_price
    and @new_price < @old_cost <= lot.unit_cost
    and @amount.units == @units * (@old_cost.units - @new_price.units)
}

// The records have its lot, its price and an agreement that covers it.
internal spec fn Claim.is_justified(self, records: Records, as_of: Date) -> Bool {
  any lot in records.lots {
    any cut: Cut {
      @is_earned(lot, cut)
        and cut.item == lot.item
        and cut.day <= as_of
        and cut.is_backed_by(records.announcements, records.agreements)
    }
  }
}

// One lot's lines add up to its refunds: in money, and in units for each cut and each cost.
pub spec fn match_refunds(claims: [Claim], refunds: [Refund], lots: [Lot], id: Str) -> Bool {
  cents_claimed(claims, id) == cents_refunded(refunds, lots, id) and every day: Date, cost: Price {
    units_claimed(claims, id, day, cost) == units_refunded(refunds, lots, id, day, cost)
  }
}

pub spec fn cents_claimed(claims: [Claim], id: Str) -> Int {
  claims.sum(line => if line.lot == id { line.amount.units } else { 0 })
}

spec fn units_claimed(claims: [Claim], id: Str, day: Date, cost: Price) -> Int {
  claims.sum(line => if line.lot == id and line.cut == day and line.old_cost == cost {
    line.units
  } else {
    0
  })
}

spec fn cents_refunded(refunds: [Refund], lots: [Lot], id: Str) -> Int {
  refunds.sum(refund => if has_id(lots, refund.parcel.lot, id) {
    refund.parcel.units * refund.drop.units
  } else {
    0
  })
}

spec fn units_refunded(refunds: [Refund], lots: [Lot], id: Str, day: Date, cost: Price) -> Int {
  refunds.sum(
    refund => if has_id(lots, refund.parcel.lot, id)
        and refund.day == day
        and refund.parcel.cost == cost {
      refund.parcel.units
    } else {
      0
    }
  )
}

spec fn has_id(lots: [Lot], number: Int, id: Str) -> Bool {
  lots.get(number) is some(lot) and lot.id == id
}

// Returns the claims for the cuts up to and including `as_of`, by supplier, lot and date. It fails
// with a `Problem` if the records contradict each other.
pub fn find_claims(records: Records, as_of: Date) -> List<Claim> {
  claim if succeeds { is_consistent(records) }
  claim if fails Problem(problem) {
    not is_consistent(records) or is_true_shortage(problem, records)
  }

  claim if succeeds {
    report_claims(records, as_of, :refuse) returns report
      and result == report.lines
      and report.skipped.is_empty()
  }

  report_claims(records, as_of, :refuse).lines
}

// This is `find_claims`, for a caller that may want short items skipped.
pub fn report_claims(records: Records, as_of: Date, on_shortage: OnShortage) -> Report<Claim> {
  claim if succeeds { is_consistent(records) }
  claim if fails Problem(problem) {
    not is_consistent(records) or (on_shortage == :refuse and is_true_shortage(problem, records))
  }

  claim if succeeds { on_shortage == :skip or result.skipped.is_empty() }
  claim if succeeds {
    are_the_short_items(result.skipped, records, timelines(records), Routes(records), as_of)
  }

  claim if succeeds {
    every line in result.lines {
      line.is_justified(records, as_of) and not is_skipped(result.skipped, line.item)
    }
  }

  // Every refund that a replay of the lot's item finds is claimed, and nothing else is.
  claim if succeeds {
    every lot in records.lots {
      is_skipped(result.skipped, lot.item)
        or (replay(
          lot.item,
          events_of(timelines(records), lot.item),
          Routes(records),
          as_of,
        ) returns stock and match_refunds(result.lines, stock.refunds, stock.lots, lot.id))
    }
  }

  // However many cuts there are, no supplier is asked for more than it was paid for a lot.
  claim if succeeds {
    every lot in records.lots {
      cents_claimed(result.lines, lot.id) <= lot.units * lot.unit_cost.units
    }
  }

  routes = validate(records)
  proof lot_ids_differ(records)
  var claims = List<Claim>(), skipped = List<Skipped>()
  by_item = timelines(records)
  prove every lot in records.lots { by_item.has(lot.item) }
  for item, events in by_item {
    invariant on_shortage == :skip or skipped.is_empty()
    invariant every each in skipped {
      not _rest.has(each.item) and each.is_short(records, by_item, routes, as_of)
    }

    invariant every other, own in by_item {
      _rest.has(other) or is_skipped(skipped, other) or replay(other, own, routes, as_of) returns _
    }

    invariant every line in claims {
      not _rest.has(line.item) and not is_skipped(skipped, line.item)
    }

    invariant every lot in records.lots {
      _rest.has(lot.item)
        or (cents_claimed(claims, lot.id) <= lot.units * lot.unit_cost.units
          and (is_skipped(skipped, lot.item)
            or (replay(lot.item, events_of(by_item, lot.item), routes, as_of) returns stock
              and match_refunds(claims, stock.refunds, stock.lots, lot.id))))
    }

    invariant every line in claims { line.is_justified(records, as_of) }

    stock = replay_or_skip(item, events, routes, as_of, on_shortage, edit skipped) else continue
    prove every lot in stock.lots {
      stock.lots.count_of(lot) > 0 and records.lots.has(lot) and lot.item == item
    }

    prove every cut in stock.cuts {
      stock.cuts.count_of(cut) > 0
        and cut.item == item
        and cut.day <= as_of
        and cut.is_backed_by(records.announcements, records.agreements)
    }

    lines = claims_on(stock)
    prove every line in lines { line.item == item and line.is_justified(records, as_of) }
    prove every lot in records.lots {
      if lot.item == item {
        every line in claims { line.lot != lot.id }
      } else {
        every line in lines { line.lot != lot.id }
      }
    }

    prove every lot in records.lots {
      cents_claimed(lines, lot.id) <= lot.units * lot.unit_cost.units
    } by {
      prove records.lots.count_of(lot) <= 1
      refunds_are_within_cost(stock, lot)
    }

    spec earlier = claims
    spec added = lines
    claims.append(lines)
    prove every lot in records.lots {
      cents_claimed(claims, lot.id)
        == cents_claimed(if lot.item == item { added } else { earlier }, lot.id)
    }

    prove every lot in records.lots {
      every day: Date, cost: Price {
        units_claimed(claims, lot.id, day, cost)
          == units_claimed(if lot.item == item { added } else { earlier }, lot.id, day, cost)
      }
    }
  }

  claims.sort_by(each => (each.supplier[..], each.lot[..], each.cut, -each.old_cost))
  Report(claims, skipped)
}

// Joins the refunds that differ only in where their units were.
fn claims_on(stock: Stock) -> List<Claim> {
  claim every line in result {
    any lot in stock.lots {
      any cut in stock.cuts { line.is_earned(lot, cut) }
    }
  }

  claim every id: Text { match_refunds(result, stock.refunds, stock.lots, id) }

  var lines = Map<Terms, Claim>()
  for at, refund in stock.refunds {
    invariant are_keyed_by_terms(lines, stock.lots)
    invariant every terms, _ in lines {
      any each in stock.refunds { terms_of(each) == terms }
    }

    invariant every id: Text {
      match_refunds(lines.values(), stock.refunds[..at], stock.lots, id)
    }

    add_refund(edit lines, refund, stock.lots)
  }

  prove every terms, line in lines {
    any cut in stock.cuts { line.is_earned(stock.lots[terms.lot], cut) }
  }

  lines.values()
}

// What the refunds on one line have in common.
data Terms { lot: Size, cut: Date, old_cost: Price, drop: Price }

fn terms_of(refund: Refund) -> Terms {
  Terms { lot: refund.parcel.lot, cut: refund.day, old_cost: refund.parcel.cost, drop: refund.drop }
}

spec fn are_keyed_by_terms(lines: Map<Terms, Claim>, lots: [Lot]) -> Bool {
  every terms, line in lines {
    lots.get(terms.lot) is some(lot)
      and line.supplier == lot.supplier
      and line.lot == lot.id
      and line.item == lot.item
      and line.cut == terms.cut
      and line.old_cost == terms.old_cost
      and line.new_price.units == terms.old_cost.units - terms.drop.units
      and line.amount.units == line.units * terms.drop.units
  }
}

fn add_refund(edit lines: Map<Terms, Claim>, refund: Refund, lots: [Lot]) {
  proved require are_keyed_by_terms(lines, lots)
  claim are_keyed_by_terms(lines, lots)
  claim every terms, _ in lines { terms == terms_of(refund) or (old lines).has(terms) }
  claim every id: Text {
    cents_claimed(lines.values(), id)
      == cents_claimed((old lines).values(), id) + cents_refunded([refund], lots, id)
  }

  claim every id: Text, day: Date, cost: Price {
    units_claimed(lines.values(), id, day, cost)
      == units_claimed((old lines).values(), id, day, cost)
        + units_refunded([refund], lots, id, day, cost)
  }

  Refund { day, parcel, drop } = refund
  amount = drop * parcel.units
  if edit lines.get(terms_of(refund)) is some(line) {
    line.units += parcel.units
    line.amount += amount
    return
  }

  Lot { id, supplier, item, .. } = lots[parcel.lot]
  lines[terms_of(refund)] = Claim {
    supplier,
    lot: id,
    item,
    cut: day,
    units: parcel.units,
    old_cost: parcel.cost,
    new_price: parcel.cost - drop,
    amount,
  }
}

proof fn refunds_are_within_cost(stock: Stock, lot: Lot) {
  require stock.lots.count_of(lot) <= 1
    and every other in stock.lots { other.id != lot.id or other == lot }
  claim cents_refunded(stock.refunds, stock.lots, lot.id) <= lot.units * lot.unit_cost.units

  if stock.lots.find_where(each => each == lot) is some(number) {
    prove every at in number + 1..stock.lots.size { stock.lots[at] != lot }
    prove every at: Int { has_id(stock.lots, at, lot.id) == (at == number) }
    prove cents_refunded(stock.refunds, stock.lots, lot.id) == refunded_cents(stock.refunds, number)
  } else {
    prove cents_refunded(stock.refunds, stock.lots, lot.id) == 0
  }
}
