import ./model { Unit }
import ./problem { Problem }
import ./samples { agreement, announcement, day, lot, sale, supplier_return, transfer }

// Each holding that morning as "L1 North 2".
pub fn held(records: Records, on: Int = 30) -> List<Text> {
  find_holdings(records, day(on)).map(each => "{each.lot} {each.name} {each.units}")
}

test "stock is listed where it was the night before, at its cost after the day's cut" {
  records = Records {
    agreements: [agreement(30)],
    announcements: [announcement(10, 9)],
    lots: [Lot { ..lot("L2", 2, 5, 8), arrived: day(10) }, lot("L1", 1, 10, 10)],
    sales: [sale("S1", 9, 1), sale("S2", 10, 2)],
    transfers: [transfer("T1", 9, 10, 3)],
  }

  holdings = find_holdings(records, day(10))
  expect holdings.map(
    each => "{each.lot} {each.location.name} {each.name}: {each.units} at {each.unit_cost else 0}"
  )
    == [
      "L1 store North: 6 at 9.00",
      "L1 transfer_truck T1: 3 at 9.00",
      "L2 supplier_truck L2: 5 at 8.00",
    ]
}

test "a lot's stores are listed before its trucks, whatever their names" {
  records = Records { lots: [lot("L1", 1, 3, 10)], transfers: [transfer("A1", 2, none, 1)] }
  expect find_holdings(records, day(3)).map(each => each.name) == ["North", "A1"]
}

test "records that contradict each other have no stock, even before the bad record's day" {
  twice = Records { lots: [lot("L1", 1, 5, 10), lot("L1", 20, 5, 10)] }
  expect find_holdings(twice, day(each(10, 30))) fails Problem {
    kind: :lot,
    id: "L1",
    reason: :repeated_id,
  }
}

test "a store that sells too much is refused only once that day is over" {
  records = Records { lots: [lot("L1", 1, 5, 10)], sales: [sale("S1", 10, 6)] }
  expect find_holdings(records, day(10)).map(each => each.units) == [5]
  expect find_holdings(records, day(11)) fails Problem {
    kind: :sale,
    id: "S1",
    reason: :too_few("North", "kettle", _, 5),
  }
}

test "a swap's extra units can be sold, however many units were bought" {
  third = Int.max_value() / 3
  records = Records {
    lots: [lot("A", 1, third, 0), lot("B", 2, third, 0), lot("L1", 5, third, 0)],
    transfers: [transfer("T1", 3, 4, third)],
    sales: [sale("S1", 6, third), sale("S2", 8, third, store: "South")],
    supplier_returns: [supplier_return("R1", "A", 7, third)],
  }

  expect find_holdings(records, day(9)) == []
}

test "each unit is where a retailer that follows every unit has it" (seed: u64) {
  retailer = model.trade(seed)
  var expected = Map<(Text, Text, Text, Price?), Int>()
  for Unit { lot: from, cost, holder, is_unsold } in retailer.units {
    if not is_unsold { continue }
    if from.id == model.extra_id {
      expected.increment(("", from.item, holder, none))
    } else {
      expected.increment((from.id, from.item, holder, cost))
    }
  }

  holdings = find_holdings(retailer.records, day(model.last_day + 1))
  expect Map.of(
    holdings,
    each => ((each.lot, each.item, each.name, each.unit_cost), Int(each.units)),
  ) == expected
  expect holdings.size == expected.size
  expect holdings
    .map(
      each => (
        each.supplier,
        each.lot,
        each.item,
        Int(each.location),
        each.name,
        -(each.unit_cost else 0),
      )
    )
    .is_sorted()
}

test "no unit is ever listed in a place that its lot couldn't have reached" (seed: u64) {
  records = model.trade(seed).records
  for eve in 2..=model.last_day by 2 {
    for each in find_holdings(records, day(eve + 1)) {
      expect each.lot == "" or model.could_hold(records, each.name, each.lot, day(eve))
    }
  }
}
