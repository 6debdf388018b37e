// Works out what suppliers owe. This is where a caller of the library starts.
import csv { Csv }
import time { Date }
import ./pile { Refund }
import ./protection { Cut, find_cuts }
import ./records { Lot, Name, Price, Records, Units }
import ./replay { replay }
import ./stock { Stock }
import ./timeline { timelines }
import ./validation { is_consistent, validate }

// What one cut earned on one lot. A lot has several claims for a cut if its units' costs differed,
// as they do when some of them missed an earlier cut.
pub data Claim is Csv {
  supplier: Name,
  lot: Name,
  item: Name,
  cut: Date,
  units: Units,
  old_cost: Price,
  new_price: Price,
  amount: Price,
}

// The line is for units of this lot that this cut covers, and asks for their drop to its price.
pub spec fn Claim.is_earned(self, lot: Lot, cut: Cut) -> Bool {
  @supplier == lot.supplier
    and @lot == lot.id
    and @item == lot.item
    and cut.covers(lot)
    and @cut == cut.day
    and cut.price == @new_price
    and @new_price < @old_cost <= lot.unit_cost
    and @amount.units == @units * (@old_cost.units - @new_price.units)
}

pub spec fn Claim.is_justified(self, records: Records, as_of: Date) -> Bool {
  any lot in records.lots {
    any cut: Cut {
      @is_earned(lot, cut)
        and cut.item == lot.item
        and cut.day <= as_of
        and cut.is_backed_by(records.announcements, records.agreements)
    }
  }
}

// Returns the claims for the cuts up to and including `as_of`, by supplier, lot and date. It fails
// with a `Problem` if the records contradict each other.
pub fn find_claims(records: Records, as_of: Date) -> List<Claim> {
  claim if succeeds { is_consistent(records) }
  claim if succeeds {
    every line in result { line.is_justified(records, as_of) }
  }

  validate(records)
  var claims = List<Claim>()
  for item, events in timelines(records) {
    invariant every line in claims { line.is_justified(records, as_of) }

    stock = replay(item, events, as_of)
    prove every lot in stock.lots {
      stock.lots.count_of(lot) > 0 and records.lots.has(lot) and lot.item == item
    }

    prove every cut in stock.cuts {
      stock.cuts.count_of(cut) > 0
        and cut.item == item
        and cut.day <= as_of
        and cut.is_backed_by(records.announcements, records.agreements)
    }

    claims.append(claims_on(stock))
  }

  claims.sort_by(each => (each.supplier[..], each.lot[..], each.cut, -each.old_cost))
  claims
}

// Joins the refunds that differ only in where their units were.
fn claims_on(stock: Stock) -> List<Claim> {
  claim every line in result {
    any lot in stock.lots {
      any cut in stock.cuts { line.is_earned(lot, cut) }
    }
  }

  var claims = List<Claim>()
  for terms, units in units_by_terms(stock.refunds) {
    invariant every line in claims {
      any lot in stock.lots {
        any cut in stock.cuts { line.is_earned(lot, cut) }
      }
    }

    Terms { lot, cut, old_cost, drop } = terms
    Lot { id, supplier, item, .. } = stock.lots[lot]
    claims.push(Claim {
      supplier,
      lot: id,
      item,
      cut,
      units,
      old_cost,
      new_price: old_cost - drop,
      amount: drop * units,
    })
  }

  claims
}

data Terms { lot: Size, cut: Date, old_cost: Price, drop: Price }

fn terms_of(refund: Refund) -> Terms {
  Terms { lot: refund.parcel.lot, cut: refund.day, old_cost: refund.parcel.cost, drop: refund.drop }
}

fn units_by_terms(refunds: [Refund]) -> Map<Terms, Int> {
  claim every terms, _ in result {
    any refund in refunds { terms_of(refund) == terms }
  }

  var units = Map<Terms, Int>()
  for refund in refunds {
    invariant every terms, _ in units {
      any each in refunds { terms_of(each) == terms }
    }

    units.get_or_insert(terms_of(refund), 0) += refund.parcel.units
  }

  units
}
