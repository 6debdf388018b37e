// What the order of a day's events decides, as it shows in the stock.
import ./holdings { held }
import ./problem { Problem }
import ./records { Name }
import ./samples {
  agreement, announcement, count, customer_return, day, lot, sale, supplier_return, transfer,
}

// Whatever leaves North first takes the one unit of A, and whatever is next takes that of B.
const two_lots = Records { lots: [lot("A", 1, 1, 10), lot("B", 2, 1, 10)] }

test "each kind of record has its own part of the day" {
  records = Records {
    agreements: [agreement(30)],
    announcements: [announcement(5, 9)],
    lots: [lot("L1", 5, 9, 10), lot("L0", 1, 9, 10)],
    sales: [sale("S0", 2, 1), sale("S1", 5, 2)],
    transfers: [transfer("T0", 4, 5, 1), transfer("T1", 5, 5, 1), transfer("T2", 5, 6, 1)],
    customer_returns: [
      customer_return("C0", "S0", 5, 1),
      customer_return("C1", "S1", 5, 1, store: "South"),
    ],
    supplier_returns: [supplier_return("R1", "L0", 5, 1)],
    counts: [count("K1", 5, 1)],
  }

  events = timelines(records)["kettle"].filter(event => event.day == day(5))
  expect events.map(event => "{event.phase.name} {event.action.tie_break().0}") == [
    "cut Acme",
    "purchase L1",
    "arrival C0",
    "arrival L1",
    "arrival T0",
    "between_stores C1",
    "between_stores T1",
    "supplier_return R1",
    "shipment T2",
    "sale S1",
    "count K1",
  ]
}

test "lots that are bought on one day are sold in order of id" {
  lots = [lot("L2", 1, 1, 10), lot("L1", 1, 1, 10), lot("L3", 1, 1, 10)]
  expect held(Records { lots, sales: [sale("S1", 5, 1)] }) == ["L2 North 1", "L3 North 1"]
}

test "transfers on one day go by id" {
  arrived = each(5, 6)
  transfers = [transfer("T2", 5, arrived, 1), transfer("T1", 5, arrived, 1, to: "East")]
  expect held(Records { ..two_lots, transfers }) == ["A East 1", "B South 1"]
}

test "returns to suppliers on one day go by id, and not by their lots" {
  // North sends back two lots that were taken to be elsewhere, so A and B went there instead.
  lots = [lot("L1", 1, 1, 10), lot("L2", 2, 1, 10), lot("A", 3, 1, 10), lot("B", 4, 1, 10)]
  transfers = [transfer("T1", 4, 4, 1), transfer("T2", 4, 4, 1, to: "East")]
  supplier_returns = [supplier_return("R2", "L1", 5, 1), supplier_return("R1", "L2", 5, 1)]
  expect held(Records { lots, transfers, supplier_returns }) == ["A East 1", "B South 1"]
}

table SharedPhase | transfer_id: Name | expected: List<Text> {
  lower_id        | "1"               | ["A South 1", "B East 1"]
  same_id         | "2"               | ["A South 1", "B East 1"]
  higher_id       | "3"               | ["A East 1", "B South 1"]
}

test "a same-day transfer and a same-day return go by id, and the transfer wins a tie" {
  case = each(SharedPhase.all)
  records = Records {
    ..two_lots,
    sales: [sale("S1", 5, 1)],
    customer_returns: [customer_return("2", "S1", 5, 1, store: "East")],
    transfers: [transfer(case.transfer_id, 5, 5, 1)],
  }

  expect held(records) == case.expected
}

test "transfers that wait for their units still go by id" {
  transfers = [
    transfer("T3", 5, 5, 2),
    transfer("T2", 5, 5, 1, from: "South", to: "West"),
    transfer("T1", 5, 5, 1, from: "South", to: "East"),
  ]

  expect held(Records { ..two_lots, transfers }) == ["A East 1", "B West 1"]
  expect held(Records { ..two_lots, transfers: transfers[1..] }) fails Problem {
    kind: :transfer,
    id: "T1",
    ..,
  }
}

test "a round trip moves goods if its stores have them, and otherwise leaves them where they were" {
  lots = [lot("A", 2, 1, 10), lot("B", 1, 1, 10, store: "South")]
  units = each(1, 2)
  transfers = [transfer("T1", 5, 5, units), transfer("T2", 5, 5, units, from: "South", to: "North")]
  expect held(Records { lots, transfers })
    == if units == 1 { ["A South 1", "B North 1"] } else { ["A North 1", "B South 1"] }
}

test "a customer's return doesn't change which units an earlier return to the supplier took" {
  // A unit of L1 was sold, and one is taken to be in East, when North sends one back.
  records = Records {
    lots: [lot("L1", 1, 2, 10), lot("L2", 2, 1, 10)],
    transfers: [transfer("T1", 2, 2, 2, to: "East")],
    sales: [sale("S1", 3, 1, store: "East")],
    supplier_returns: [supplier_return("R1", "L1", 5, 1)],
  }

  expect held(records) == ["L1 East 1"]

  expect held(Records { ..records, customer_returns: [customer_return("C1", "S1", 20, 1)] }, on: 10)
    == ["L1 East 1"]

  // The retailer kept just one of L1, so the unit that was sold must have been the one of L2.
  expect held(Records { ..records, customer_returns: [customer_return("C1", "S1", 8, 1)] })
    == ["L1 East 1", "L2 North 1"]
}
