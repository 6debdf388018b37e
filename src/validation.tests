import ./samples { agreement, announcement, day, lot, sale, transfer }

fn refusal(records: Records) -> Text? {
  validate(records) catch problem { return "{problem}" }
  none
}

test "a supplier has one agreement at a time" {
  first = agreement(30, starts: 1, ends: 10)
  others = [agreement(30, starts: 11), agreement(30, supplier: "Bolt")]
  expect refusal(Records { agreements: others + [first] }) is none
  expect refusal(Records { agreements: [agreement(30, starts: 10), first] })
    == "agreement with Acme: two are in force on 2026-01-10"
  expect refusal(Records { agreements: [agreement(30), agreement(60, starts: 365)] })
    == "agreement with Acme: two are in force on 2026-12-31"
  expect refusal(Records { agreements: [agreement(30, starts: 2, ends: 1)] })
    == "agreement with Acme: it ends before it starts"
}

test "an item has one price a day" {
  expect refusal(Records { announcements: [announcement(5, 9), announcement(5, 9)] }) is none
  expect refusal(Records { announcements: [announcement(5, 9), announcement(5, 8)] })
    == "announcement by Acme: kettle has two prices on 2026-01-05"
}

test "a lot or a sale can't be listed twice" {
  expect refusal(Records { lots: [lot("L1", 1, 5, 10), lot("L1", 2, 5, 10, item: "mug")] })
    == "lot L1: it's listed twice"
  expect refusal(Records { sales: [sale("S1", 1, 5), sale("S1", 1, 5)] })
    == "sale S1: it's listed twice"
}

test "a lot can't arrive before it's bought" {
  expect refusal(Records { lots: [Lot { ..lot("L1", 2, 5, 10), arrived: day(1) }] })
    == "lot L1: it arrives before it leaves"
}

test "a transfer can't be listed twice, or arrive before it's shipped" {
  expect refusal(Records { transfers: [transfer("T1", 2, 3, 5), transfer("T1", 2, none, 5)] })
    == "transfer T1: it's listed twice"
  expect refusal(Records { transfers: [transfer("T1", 2, 1, 5)] })
    == "transfer T1: it arrives before it leaves"
}

test "totals that would overflow are refused" {
  most = Int.max_value()
  message = "lot L2: it makes a total too large to hold"
  expect refusal(Records { lots: [lot("L1", 1, most, 0.01)] }) is none
  expect refusal(Records { lots: [lot("L2", 1, most, 0.02)] }) == message
  expect refusal(Records { lots: [lot("L1", 1, most, 0), lot("L2", 1, 1, 0)] }) == message
  expect refusal(Records { lots: [lot("L1", 1, most / 2, 0.02), lot("L2", 1, 1, 0.02)] }) == message
}
