import ./model
import ./records { Name, Price }
import ./samples { agreement, announcement, claim_on, count, day, lot, sale }
import ./totals { totals_by_lot }

const on_time = Records {
  agreements: [agreement(30)],
  announcements: [announcement(10, 9), announcement(20, 7)],
  lots: [lot("L1", 1, 10, 10), lot("L2", 2, 10, 10)],
}

// Each revision as "L1 day 10: 10 to 7 units, -3.00", or else the reason for refusing.
fn revised(filed: [Claim], records: Records, as_of: Int = 30) -> List<Text> {
  revisions = revise(filed, records, day(as_of)) catch problem { return ["{problem}"] }
  revisions.map(each => {
    "{each.lot} day {each.cut.day_of_year()}: {each.filed_units} to {each.revised_units} units, {each.adjustment()}"
  })
}

test "a late sale revises the cuts after it, and no others" {
  filed = find_claims(on_time, day(30))
  expect revised(filed, on_time) == []
  expect revised(filed, Records { ..on_time, sales: [sale("S1", 20, 3)] }) == []
  expect revised(filed, Records { ..on_time, sales: [sale("S1", 15, 3)] })
    == ["L1 day 20: 10 to 7 units, -6.00"]
  expect revised(filed, Records { ..on_time, sales: [sale("S1", 5, 11)] }) == [
    "L1 day 10: 10 to 0 units, -10.00",
    "L1 day 20: 10 to 0 units, -20.00",
    "L2 day 10: 10 to 9 units, -1.00",
    "L2 day 20: 10 to 9 units, -2.00",
  ]
}

test "a late count revises the cuts after its day" {
  filed = find_claims(on_time, day(30))
  expect revised(filed, Records { ..on_time, counts: [count("K1", 10, 17)] })
    == ["L1 day 20: 10 to 7 units, -6.00"]
}

test "a cut since the filing is added" {
  expect revised(find_claims(on_time, day(15)), on_time)
    == ["L1 day 20: 0 to 10 units, 20.00", "L2 day 20: 0 to 10 units, 20.00"]
}

test "a claim that was filed twice, or for the wrong amount, is put right" {
  first = claim_on("L1", 10, 10)
  filed = [first, first, Claim { ..claim_on("L2", 10, 10), amount: 9.50 }]
  expect revised(filed, on_time, as_of: 10)
    == ["L1 day 10: 20 to 10 units, -10.00", "L2 day 10: 10 to 10 units, 0.50"]
}

test "a change in the units is reported, even if the amount stays the same" {
  filed = [Claim { ..claim_on("L1", 10, 10), units: 5, new_price: 8 }, claim_on("L2", 10, 10)]
  expect revised(filed, on_time, as_of: 10) == ["L1 day 10: 5 to 10 units, 0.00"]
}

test "revisions are listed by supplier, lot and cut, however they were filed" {
  filed = [
    claim_on("L0", 10, 1, supplier: "Bolt"),
    claim_on("L2", 10, 1),
    claim_on("L1", 20, 1),
    claim_on("L1", 10, 1),
  ]

  expect revised(filed, Records {}) == [
    "L1 day 10: 1 to 0 units, -1.00",
    "L1 day 20: 1 to 0 units, -1.00",
    "L2 day 10: 1 to 0 units, -1.00",
    "L0 day 10: 1 to 0 units, -1.00",
  ]
}

test "records that contradict each other revise nothing" {
  expect revised([], Records { ..on_time, sales: [sale("S1", 40, 1), sale("S1", 40, 1)] })
    == ["sale S1: it's listed twice"]
}

test "filed claims that are too late or too large are refused" {
  expect revised([claim_on("L1", 20, 1)], on_time, as_of: 19)
    == ["filed claim on L1: its cut is after 2026-01-19"]

  small = claim_on("L1", 10, 1)
  for large in [
    Claim { ..small, amount: Price.units(Int.max_value()) },
    Claim { ..small, units: Int.max_value() },
  ] {
    expect revised([large, small], on_time)
      == ["filed claim on L1: it makes a total too large to hold"]
  }
}

test "whichever sales are late, each lot ends up with what it's owed" (seed: u64, late: u8) {
  retailer = model.trade(seed)
  var early = copy retailer.records
  late_ids = early.sales.last_items(late).map(each => each.id)

  // A return is refused until its sale has been reported, so those sales come on time.
  returned_ids = early.customer_returns.map(each => each.sale)
  early.sales.retain(each => returned_ids.has(each.id) or not late_ids.has(each.id))

  filed = find_claims(early, day(model.last_day))
  var settled = totals_by_lot(filed)
  for revision in revise(filed, retailer.records, day(model.last_day)) {
    settled.get_or_insert((revision.supplier, revision.lot), 0) += revision.adjustment()
  }

  settled.retain((_, amount) => amount != 0)
  expect settled == totals_by_lot(retailer.owed)
}

// A late sale of kettles revises L1, and the mugs are short.
const short_of_mugs = Records {
  ..on_time,
  announcements: [announcement(10, 9), announcement(10, 9, item: "mug")],
  lots: [lot("L1", 1, 10, 10), lot("M1", 1, 10, 10, item: "mug")],
  sales: [sale("S1", 5, 3), sale("S2", 15, 100, item: "mug")],
}

fn adjusted_without_mugs(filed: [Claim]) -> List<Text> {
  report = report_revisions(filed, short_of_mugs, day(30), :skip)
  report.lines.map(each => "{each.lot} {each.adjustment()}")
}

test "a lot waits if its item is skipped, or if it was filed under one that is" {
  item: Name = each("kettle", "mug")
  filed = [
    Claim { ..claim_on("L1", 10, 10), item },
    Claim { ..claim_on("M1", 10, 10), item: each("mug", "kettle") },
  ]

  expect adjusted_without_mugs(filed) == if item == "kettle" { ["L1 -3.00"] } else { [] }
}

test "one line under a skipped item makes all of its lot wait, whatever the supplier or the cut" {
  id: Name = each("L1", "L9")
  for_mugs = Claim { ..claim_on(id, 20, 1, supplier: "Bolt"), item: "mug" }
  expect adjusted_without_mugs([claim_on("L1", 10, 7), claim_on(id, 10, 2), for_mugs]) == []
}

test "a claim on a lot that's no longer listed is withdrawn, unless its item is skipped" {
  filed = [
    claim_on("L1", 10, 7),
    claim_on("L9", 10, 1),
    Claim { ..claim_on("M9", 10, 90), item: "mug" },
  ]
  expect adjusted_without_mugs(filed) == ["L9 -1.00"]
}

test "a skipped item's filed claim is still refused if its cut is too late" {
  filed = [Claim { ..claim_on("M1", 31, 10), item: "mug" }]
  expect adjusted_without_mugs(filed) fails Problem { id: "M1", reason: :cut_after(_), .. }
}
