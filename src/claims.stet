// Works out what suppliers owe. This is where a caller of the library starts.
import csv { Csv }
import time { Date }
import ./records { Lot, Name, Price, Records, Units }
import ./replay { replay }
import ./stock { Stock }
import ./timeline { timelines }
import ./validation { is_consistent, validate }

// What one cut earned on one lot. A lot has several claims for a cut if its units' costs differed,
// as they do when some of them missed an earlier cut.
pub data Claim is Csv {
  supplier: Name,
  lot: Name,
  item: Name,
  cut: Date,
  units: Units,
  old_cost: Price,
  new_price: Price,
  amount: Price,
}

// Returns the claims for the cuts up to and including `as_of`, by supplier, lot and date. It fails
// with a `Problem` if the records contradict each other.
pub fn find_claims(records: Records, as_of: Date) -> List<Claim> {
  claim if succeeds { is_consistent(records) }

  validate(records)
  var claims = List<Claim>()
  for item, events in timelines(records) { claims.append(claims_on(replay(item, events, as_of))) }
  claims.sort_by(each => (each.supplier[..], each.lot[..], each.cut, -each.old_cost))
  claims
}

// Joins the refunds that differ only in where their units were.
fn claims_on(stock: Stock) -> List<Claim> {
  var units_by_terms = Map<(Size, Date, Price, Price), Int>()
  for refund in stock.refunds {
    terms = (refund.parcel.lot, refund.day, refund.parcel.cost, refund.drop)
    units_by_terms.get_or_insert(terms, 0) += refund.parcel.units
  }

  units_by_terms.map(((number, cut, old_cost, drop), units) => {
    Lot { id, supplier, item, .. } = stock.lots[number]
    Claim {
      supplier,
      lot: id,
      item,
      cut,
      units,
      old_cost,
      new_price: old_cost - drop,
      amount: drop * units,
    }
  })
}
