import ./claims { Claim, find_claims, report_claims }
import ./corrections { find_corrections, report_corrections }
import ./holdings { find_holdings, report_holdings }
import ./model
import ./records { Name, Records, Transfer }
import ./revisions { report_revisions, revise }
import ./samples { count, day, lot, sale, supplier_return, transfer }

// A mistyped record, which takes more from a store than the model retailer ever has.
data Slip { is_sale: Bool, on: SlipDay }
type SlipDay = Int where 1 <= it <= model.last_day

// These are in order of name. The model retailer never buys the first.
const items: List<Name> = ["ketle", "kettle", "mug"]

fn add_slip(edit records: Records, item: Name, slip: Slip) {
  if slip.is_sale {
    records.sales.push(sale(item, slip.on, 5000, item: item))
  } else {
    records.transfers.push(Transfer { ..transfer(item, slip.on, slip.on, 5000), item })
  }
}

test "just the short items are skipped, and the others are as if those were put right" (
  seed: u64,
  slips: [Slip?; 3],
  last: SlipDay,
) {
  (right, as_of) = (model.trade(seed).records, day(last + 1))
  var mistyped = copy right, skipped = List<Skipped>()
  for at, item in items {
    slip = slips[at] else continue
    add_slip(edit mistyped, item, slip)
    var alone = copy right
    add_slip(edit alone, item, slip)
    _ = find_claims(alone, as_of) catch problem { skipped.push(Skipped { item, problem }) }
    expect skipped.any(each => each.item == item) == (slip.on <= last)
  }

  short = Set.of(skipped.map(each => each.item))
  claims = find_claims(right, as_of).filter(each => not short.has(each.item))
  expect report_claims(mistyped, as_of, :skip) == Report { lines: claims, skipped }

  holdings = find_holdings(right, as_of).filter(each => not short.has(each.item))
  expect report_holdings(mistyped, as_of, :skip) == Report { lines: holdings, skipped }

  corrections = find_corrections(right, as_of).filter(each => not short.has(each.item))
  expect report_corrections(mistyped, as_of, :skip) == Report { lines: corrections, skipped }

  // Each of the early claims was filed for a unit too many, and the later ones weren't filed.
  filed = find_claims(right, day(last / 2)).map(each => Claim { ..each, units: each.units + 1 })
  short_lots = right.lots.filter(each => short.has(each.item)).map(each => each.id)
  revisions = revise(filed, right, as_of).filter(each => not short_lots.has(each.lot))
  expect report_revisions(filed, mistyped, as_of, :skip) == Report { lines: revisions, skipped }
}

// North has sold two of the five kettles that it sends back, and South then sells one.
const twice_short = Records {
  lots: [lot("L1", 1, 5, 10)],
  sales: [sale("S1", 2, 2), sale("S2", 4, 1, store: "South")],
  supplier_returns: [supplier_return("R1", "L1", 3, 5)],
}

test "an item is skipped once, for its first shortage" {
  skipped = report_claims(twice_short, day(30), :skip).skipped
  expect skipped.map(each => "{each.item}: {each.problem}")
    == ["kettle: supplier return R1: North has only 3 of kettle left on 2026-01-03"]
}

test "an item isn't skipped if its missing units cover the day" {
  units = each(5, 6)
  records = Records {
    lots: [lot("L1", 1, 5, 10)],
    sales: [sale("S1", 3, units)],
    counts: [count("K1", 2, 1)],
  }

  expect report_holdings(records, day(30), :skip).skipped.is_empty() == (units == 5)
}

test "a short item's other bad records still stop everything" {
  records = Records { ..twice_short, supplier_returns: [supplier_return("R1", "L1", 9, 1, "East")] }
  expect report_claims(records, day(30), :skip) fails Problem {
    reason: :out_of_reach("L1", "East", _),
    ..,
  }
}
