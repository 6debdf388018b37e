import ./samples {
  agreement, announcement, count, customer_return, day, lot, sale, supplier_return, transfer,
}

fn refusal(records: Records) -> Text? {
  _ = validate(records) catch problem { return "{problem}" }
  none
}

test "a supplier has one agreement at a time" {
  first = agreement(30, starts: 1, ends: 10)
  others = [agreement(30, starts: 11), agreement(30, supplier: "Bolt")]
  expect refusal(Records { agreements: others + [first] }) is none
  expect refusal(Records { agreements: [agreement(30, starts: 10), first] })
    == "agreement with Acme: two are in force on 2026-01-10"
  expect refusal(Records { agreements: [agreement(30), agreement(60, starts: 365)] })
    == "agreement with Acme: two are in force on 2026-12-31"
  expect refusal(Records { agreements: [agreement(30, starts: 2, ends: 1)] })
    == "agreement with Acme: it ends before it starts"
}

test "an item has one price a day" {
  expect refusal(Records { announcements: [announcement(5, 9), announcement(5, 9)] }) is none
  expect refusal(Records { announcements: [announcement(5, 9), announcement(5, 8)] })
    == "announcement by Acme: kettle has two prices on 2026-01-05"
}

test "a lot or a sale can't be listed twice" {
  expect refusal(Records { lots: [lot("L1", 1, 5, 10), lot("L1", 2, 5, 10, item: "mug")] })
    == "lot L1: it's listed twice"
  expect refusal(Records { sales: [sale("S1", 1, 5), sale("S1", 1, 5)] })
    == "sale S1: it's listed twice"
}

test "a lot can't arrive before it's bought" {
  expect refusal(Records { lots: [Lot { ..lot("L1", 2, 5, 10), arrived: day(1) }] })
    == "lot L1: it arrives before it leaves"
}

test "a transfer can't be listed twice, or arrive before it's shipped" {
  expect refusal(Records { transfers: [transfer("T1", 2, 3, 5), transfer("T1", 2, none, 5)] })
    == "transfer T1: it's listed twice"
  expect refusal(Records { transfers: [transfer("T1", 2, 1, 5)] })
    == "transfer T1: it arrives before it leaves"
}

fn refusal_of_returns(
  from_customers: [CustomerReturn] = [],
  to_suppliers: [SupplierReturn] = [],
) -> Text? {
  refusal(Records {
    lots: [lot("L1", 2, 5, 10), Lot { ..lot("L2", 2, 5, 10), arrived: none }],
    sales: [sale("S1", 2, 5)],
    customer_returns: from_customers,
    supplier_returns: to_suppliers,
  })
}

test "a customer can only return what was sold" {
  first = customer_return("R1", "S1", 2, 3)
  expect refusal_of_returns([first, customer_return("R2", "S1", 3, 2)]) is none
  expect refusal_of_returns([first, first]) == "customer return R1: it's listed twice"
  expect refusal_of_returns([first, customer_return("R2", "S1", 3, 3)])
    == "customer return R2: more units go back than were received"
  expect refusal_of_returns([customer_return("R1", "S1", 1, 1)])
    == "customer return R1: the goods go back before they were received"
  expect refusal_of_returns([customer_return("R1", "S2", 3, 1)])
    == "customer return R1: there's no sale S2"
}

test "only what has arrived can go back to a supplier" {
  first = supplier_return("R1", "L1", 2, 3)
  expect refusal_of_returns([], [first, supplier_return("R2", "L1", 3, 2)]) is none
  expect refusal_of_returns([], [first, first]) == "supplier return R1: it's listed twice"
  expect refusal_of_returns([], [first, supplier_return("R2", "L1", 3, 3)])
    == "supplier return R2: more units go back than were received"
  expect refusal_of_returns([], [supplier_return("R1", each("L1", "L2"), 1, 1)])
    == "supplier return R1: the goods go back before they were received"
  expect refusal_of_returns([], [supplier_return("R1", "L3", 3, 1)])
    == "supplier return R1: there's no lot L3"
}

test "totals that would overflow are refused" {
  most = Int.max_value()
  message = "lot L2: it makes a total too large to hold"
  expect refusal(Records { lots: [lot("L1", 1, most, 0.01)] }) is none
  expect refusal(Records { lots: [lot("L2", 1, most, 0.02)] }) == message
  expect refusal(Records { lots: [lot("L1", 1, most, 0), lot("L2", 1, 1, 0)] }) == message
  expect refusal(Records { lots: [lot("L1", 1, most / 2, 0.02), lot("L2", 1, 1, 0.02)] }) == message
}

test "a store counts an item at most once a day, and no count is listed twice" {
  first = count("K1", 5, 3)
  others = [count("K2", 6, 3), count("K3", 5, 3, store: "South"), count("K4", 5, 0, item: "mug")]
  expect refusal(Records { counts: others + [first] }) is none
  expect refusal(Records { counts: [first, count("K1", 6, 3)] }) == "count K1: it's listed twice"
  expect refusal(Records { counts: [first, count("K2", 5, each(3, 4))] })
    == "count K2: North has two counts of kettle on 2026-01-05"
}

test "counts that could overflow a total are refused" {
  most = Int.max_value()
  message = "count K2: it makes a total too large to hold"
  lots = [lot("L1", 1, 1, 10)]
  expect refusal(Records { lots, counts: [count("K2", 5, most - 1)] }) is none
  expect refusal(Records { lots, counts: [count("K2", 5, most)] }) == message
  expect refusal(Records { counts: [count("K1", 5, most), count("K2", 5, 1, "South")] }) == message
}
