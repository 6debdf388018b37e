import ./holdings { find_holdings }
import ./model
import ./samples {
  agreement, announcement, customer_return, day, lot, sale, supplier_return, transfer,
}

const acme = Records { agreements: [agreement(30)] }

// Each claim as "L1 day 10: 6 x 10.00 to 8.00 = 12.00", or else the reason for refusing.
fn claimed(records: Records, as_of: Int = 100) -> List<Text> {
  claims = find_claims(records, day(as_of)) catch problem { return ["{problem}"] }
  claims.map(each => {
    Claim { units, old_cost, new_price, amount, .. } = each
    "{each.lot} day {each.cut.day_of_year()}: {units} x {old_cost} to {new_price} = {amount}"
  })
}

test "no records make no claims" { expect claimed(Records {}) == [] }

test "each cut is claimed on what was unsold the night before, from its reduced cost" {
  records = Records {
    ..acme,
    announcements: [announcement(10, 8), announcement(20, 7.50)],
    lots: [lot("L1", 1, 10, 10)],
    sales: [sale("S1", 9, 4), sale("S2", 10, 5)],
  }

  first = "L1 day 10: 6 x 10.00 to 8.00 = 12.00"
  expect claimed(records) == [first, "L1 day 20: 1 x 8.00 to 7.50 = 0.50"]
  expect claimed(records, as_of: 10) == [first]
  expect claimed(records, as_of: 9) == []
}

test "a price that rises and falls again isn't refunded again" {
  prices = [announcement(10, 8), announcement(15, 10), announcement(20, 8)]
  records = Records {
    ..acme,
    announcements: prices,
    lots: [lot("L1", 1, 1, 10), lot("L2", 16, 1, 10)],
  }

  expect claimed(records)
    == ["L1 day 10: 1 x 10.00 to 8.00 = 2.00", "L2 day 20: 1 x 10.00 to 8.00 = 2.00"]
}

test "a cut that only a lot shows is claimed on the other lots too, and no drop is refunded twice" {
  records = Records {
    ..acme,
    announcements: [announcement(5, 8), announcement(20, 9), announcement(25, 9)],
    lots: [lot("L1", 1, 2, 10), lot("L2", 10, 1, 10)],
    sales: [sale("S1", 4, 1)],
    customer_returns: [customer_return("R1", "S1", 6, 1)],
  }

  expect claimed(records) == [
    "L1 day 5: 1 x 10.00 to 8.00 = 2.00",
    "L1 day 20: 1 x 10.00 to 9.00 = 1.00",
    "L2 day 20: 1 x 10.00 to 9.00 = 1.00",
  ]
}

test "old, cheap and other suppliers' units earn nothing, but are sold in their turn" {
  lots = [
    lot("young", 30, 5, 10),
    lot("cheap", 25, 5, 7),
    lot("other", 20, 5, 10, supplier: "Bolt"),
    lot("old", 1, 5, 10),
  ]

  records = Records { ..acme, announcements: [announcement(40, 8)], lots }
  expect claimed(records) == ["young day 40: 5 x 10.00 to 8.00 = 10.00"]
  expect claimed(Records { ..records, sales: [sale("S1", 35, 16)] })
    == ["young day 40: 4 x 10.00 to 8.00 = 8.00"]
}

test "a lot earns while it's on the supplier's truck, and can't be sold until it arrives" {
  lots = [
    Lot { ..lot("L1", 1, 2, 10), arrived: day(15) },
    Lot { ..lot("L2", 2, 3, 10), arrived: none },
  ]
  records = Records { ..acme, announcements: [announcement(10, 9)], lots }
  expect claimed(Records { ..records, sales: [sale("S1", 15, 2)] })
    == ["L1 day 10: 2 x 10.00 to 9.00 = 2.00", "L2 day 10: 3 x 10.00 to 9.00 = 3.00"]
  expect claimed(Records { ..records, sales: [sale("S1", 14, 2)] })
    == ["sale S1: North has only 0 of kettle left on 2026-01-14"]
}

test "the largest amount that can be paid can be claimed" {
  most = Int.max_value()
  records = Records {
    ..acme,
    announcements: [announcement(2, 0)],
    lots: [lot("L1", 1, most, 0.01)],
  }

  expect find_claims(records, day(2)).map(each => each.amount.units) == [most]
}

// Ten kettles that cost 10.00, which is cut to 9.00 on day 10.
const ten_kettles = Records {
  ..acme,
  announcements: [announcement(10, 9)],
  lots: [lot("L1", 1, 10, 10)],
}

test "a moving unit is counted once, whenever it leaves and arrives" {
  shipped = each(8..=11)
  days_on_truck: Int? = each(0, 1, 2, 3, none)
  trip = transfer("T1", shipped, days_on_truck.map(days => shipped + days), 4)
  expect claimed(Records { ..ten_kettles, transfers: [trip] })
    == ["L1 day 10: 10 x 10.00 to 9.00 = 10.00"]
}

test "a unit keeps its age when it moves" {
  records = Records {
    ..acme,
    announcements: [announcement(40, 9)],
    lots: [lot("old", 1, 5, 10), lot("young", 20, 5, 10, store: "South")],
    transfers: [transfer("T1", 30, 32, 5)],
    sales: [sale("S1", 35, 6, store: "South")],
  }

  expect claimed(records) == ["young day 40: 4 x 10.00 to 9.00 = 4.00"]
}

test "goods can pass through several stores and be sold in one day" {
  transfers = [
    transfer("T1", 5, 5, 2, from: "East", to: "West"),
    transfer("T2", 5, 5, 3, from: "South", to: "East"),
    transfer("T3", 5, 5, 4),
  ]

  expect claimed(Records { ..ten_kettles, transfers, sales: [sale("S1", 5, 2, store: "West")] })
    == ["L1 day 10: 8 x 10.00 to 9.00 = 8.00"]
}

test "a same-day transfer from a store to itself moves nothing, however large it is" {
  many = 1_000_000_000_000
  records = Records { ..ten_kettles, lots: [lot("L1", 1, 1, 10), lot("L2", 2, many, 9)] }
  expect claimed(Records { ..records, transfers: [transfer("T1", 5, 5, many, to: "North")] })
    == ["L1 day 10: 1 x 10.00 to 9.00 = 1.00"]
  expect claimed(Records { ..ten_kettles, transfers: [transfer("T1", 5, 5, 11, to: "North")] })
    == ["L1 day 10: 10 x 10.00 to 9.00 = 10.00"]
}

test "a unit on a truck can't be sold at either end, and a store can't ship what it lacks" {
  records = Records { ..ten_kettles, transfers: [transfer("T1", 5, 7, 10)] }
  store: Name = each("North", "South")
  expect claimed(Records { ..records, sales: [sale("S1", 6, 1, store: store)] })
    == ["sale S1: {store} has only 0 of kettle left on 2026-01-06"]
  expect claimed(Records { ..ten_kettles, transfers: [transfer("T1", 5, each(5, 7), 11)] })
    == ["transfer T1: North has only 10 of kettle left on 2026-01-05"]
}

test "a returned unit comes back at the cost that it left with" {
  records = Records {
    ..ten_kettles,
    announcements: [announcement(10, 9), announcement(20, 8)],
    sales: [sale("S1", 5, 3), sale("S2", 11, 2)],
    customer_returns: [
      customer_return("R1", "S1", 10, 1, store: "South"),
      customer_return("R2", "S2", 19, 2),
    ],
  }

  expect claimed(records) == [
    "L1 day 10: 7 x 10.00 to 9.00 = 7.00",
    "L1 day 20: 1 x 10.00 to 8.00 = 2.00",
    "L1 day 20: 7 x 9.00 to 8.00 = 7.00",
  ]
}

test "a sale that's too large is refused as a whole, even if some of it comes back" {
  records = Records {
    ..ten_kettles,
    sales: [sale("S1", 5, 11)],
    customer_returns: [customer_return("R1", "S1", 6, 2)],
  }

  expect claimed(records) == ["sale S1: North has only 10 of kettle left on 2026-01-05"]
}

test "a return doesn't make a unit young again" {
  records = Records {
    ..ten_kettles,
    announcements: [announcement(40, 9)],
    sales: [sale("S1", 5, 10)],
    customer_returns: [customer_return("R1", "S1", 39, 10)],
  }

  expect claimed(records) == []
}

test "a unit can be sold, returned and sold again in one day" {
  records = Records {
    ..ten_kettles,
    sales: [sale("S1", 5, 9), sale("S2", 5, 10)],
    customer_returns: [customer_return("R1", "S2", 5, 10)],
  }

  expect claimed(records) == ["L1 day 10: 1 x 10.00 to 9.00 = 1.00"]
}

test "a same-day return is accepted at a store that ships all its stock that day" {
  records = Records {
    ..ten_kettles,
    sales: [sale("S1", 5, 2)],
    customer_returns: [customer_return("R1", "S1", 5, 2)],
    transfers: [transfer(each("A1", "T1"), 5, 5, 10)],
  }

  expect claimed(records) == ["L1 day 10: 10 x 10.00 to 9.00 = 10.00"]
}

test "part of a sale can come back the same day at another store, and be sold there" {
  records = Records {
    ..ten_kettles,
    sales: [sale("S1", 5, 2, store: "South"), sale("S2", 5, 10)],
    customer_returns: [
      customer_return("R1", "S2", 5, 3, store: "South"),
      customer_return("R2", "S2", 6, 4),
    ],
  }

  expect claimed(records) == ["L1 day 10: 5 x 10.00 to 9.00 = 5.00"]
}

test "a return to the supplier takes its own lot, or else the units that were sold in its place" {
  records = Records { ..ten_kettles, lots: [lot("L1", 1, 5, 10), lot("L2", 2, 5, 10)] }
  expect claimed(Records { ..records, supplier_returns: [supplier_return("R1", "L2", 9, 4)] })
    == ["L1 day 10: 5 x 10.00 to 9.00 = 5.00", "L2 day 10: 1 x 10.00 to 9.00 = 1.00"]

  sold = Records { ..records, sales: [sale("S1", 3, 4)] }
  expect claimed(Records { ..sold, supplier_returns: [supplier_return("R1", "L1", 9, 3)] })
    == ["L2 day 10: 3 x 10.00 to 9.00 = 3.00"]
}

test "units that went back to the supplier aren't claimed, even if they were taken to be elsewhere" {
  records = Records {
    ..ten_kettles,
    lots: [lot("L1", 1, 5, 10), lot("L2", 2, 5, 10)],
    transfers: [transfer("T1", 3, 4, 5)],
  }

  // It must have been L2 that went to South, and not L1.
  expect claimed(Records {
    ..records,
    supplier_returns: [supplier_return("R1", "L2", 9, 4, store: "South")],
  }) == ["L1 day 10: 5 x 10.00 to 9.00 = 5.00", "L2 day 10: 1 x 10.00 to 9.00 = 1.00"]

  expect claimed(Records {
    ..records,
    supplier_returns: [supplier_return("R1", "L2", 3, 1, store: "South")],
  }) == ["supplier return R1: lot L2 couldn't have reached South by 2026-01-03"]

  expect claimed(Records {
    ..records,
    sales: [sale("S1", 4, 5, store: "South")],
    supplier_returns: [supplier_return("R1", "L2", 5, 1, store: "South")],
  }) == ["supplier return R1: South has only 0 of kettle left on 2026-01-05"]
}

test "a return to the supplier doesn't correct an earlier cut" {
  // All of the old lot goes back, so it must have been the young one that was sold.
  records = Records {
    ..acme,
    announcements: [announcement(40, 8)],
    lots: [lot("old", 1, 10, 10), lot("young", 20, 10, 10)],
    sales: [sale("S1", 35, 10)],
    supplier_returns: [supplier_return("R1", "old", 45, 10)],
  }

  expect claimed(records) == ["young day 40: 10 x 10.00 to 8.00 = 20.00"]
}

test "goods can leave a store, come back and leave again in a day, whatever their ids" {
  round_trip = [transfer("T08", 5, 5, 10), transfer("T09", 5, 5, 10, from: "South", to: "North")]
  onward = transfer(each("T07", "T10"), 5, 5, 10, to: "East")
  expect claimed(Records { ..ten_kettles, transfers: round_trip + [onward] })
    == ["L1 day 10: 10 x 10.00 to 9.00 = 10.00"]
}

test "a refusal names the store that's short, and not one that waits for its goods" {
  transfers = [transfer("T1", 5, 5, 11, from: "South", to: "East"), transfer("T2", 5, 5, 11)]
  expect claimed(Records { ..ten_kettles, transfers })
    == ["transfer T2: North has only 10 of kettle left on 2026-01-05"]
}

test "a customer's return doesn't change what an earlier cut earned" {
  // Half of L1 is sold in East, and North sends back as many. That leaves the other half to claim.
  records = Records {
    ..ten_kettles,
    lots: [lot("L1", 1, 200, 10), lot("L2", 2, 100, 10, supplier: "Bolt")],
    transfers: [transfer("T1", 3, 4, 200, to: "East")],
    sales: [sale("S1", 5, 100, store: "East")],
    supplier_returns: [supplier_return("R1", "L1", 6, 100)],
  }

  owed: List<Text> = ["L1 day 10: 100 x 10.00 to 9.00 = 100.00"]
  expect claimed(records) == owed
  expect claimed(Records { ..records, customer_returns: [customer_return("C1", "S1", 300, 1)] })
    == owed
}

test "no lot is claimed for more units than the retailer kept" (seed: u64) {
  records = model.trade(seed).records
  for lines in find_claims(records, day(model.last_day)).chunks_by(each => (each.lot, each.cut)) {
    bought = records.lots.first_where(each => each.id == lines[0].lot) else panic("it was bought")
    sent_back =
      records.supplier_returns.filter(each => each.lot == bought.id and each.shipped < lines[0].cut)
    expect lines.sum(each => each.units) <= bought.units - sent_back.sum(each => each.units)
  }
}

test "the claims are those of a retailer that follows every unit" (seed: u64) {
  retailer = model.trade(seed)
  expect find_claims(retailer.records, day(model.last_day)) == retailer.owed
}

test "the claims as of any day are those for the cuts up to it" (seed: u64, number: u8) {
  retailer = model.trade(seed)
  as_of = day(number % model.last_day)
  expect find_claims(retailer.records, as_of) == retailer.owed.filter(each => each.cut <= as_of)
}

// The records as they'd be on the morning of `today`, if no report were late.
fn known_on(records: Records, today: Date) -> Records {
  var known = copy records
  known.announcements.retain(each => each.effective <= today)
  known.lots.retain(each => each.bought < today)
  known.sales.retain(each => each.sold < today)
  known.transfers.retain(each => each.shipped < today)
  known.customer_returns.retain(each => each.returned < today)
  known.supplier_returns.retain(each => each.shipped < today)
  known.counts.retain(each => each.counted < today)
  for edit each in known.lots {
    if (each.arrived else today) >= today { each.arrived = none }
  }

  for edit each in known.transfers {
    if (each.arrived else today) >= today { each.arrived = none }
  }

  known
}

test "nothing that happens later changes a day's claims or its stock" (seed: u64) {
  records = model.trade(seed).records
  for number in 6..=model.last_day by 3 {
    today = day(number)
    known = known_on(records, today)
    expect find_claims(records, today) == find_claims(known, today)
    expect find_holdings(records, today) == find_holdings(known, today)
  }
}
