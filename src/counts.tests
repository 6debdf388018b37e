import ./claims { find_claims }
import ./holdings { held }
import ./problem { Problem }
import ./records { Records }
import ./samples { agreement, announcement, count, day, lot, sale, supplier_return, transfer }

// North's count overlooks all of A and of B, and finds the two units of C.
const overlooked = Records {
  lots: [lot("A", 1, 2, 10), lot("B", 2, 2, 10), lot("C", 3, 2, 10)],
  counts: [count("K1", 5, 2)],
}

test "just enough missing units come back, the latest bought first" {
  records = Records { ..overlooked, transfers: [transfer("T1", 10, each(10, 11), 5)] }
  expect held(records) == ["A South 1", "B South 2", "C South 2"]
}

test "nothing comes back if the day's records cover each other" {
  records = Records {
    ..overlooked,
    lots: overlooked.lots + [lot("D", 4, 3, 10, store: "South")],
    transfers: [transfer("T1", 10, 10, 5), transfer("T2", 10, 10, 3, from: "South", to: "North")],
  }

  expect held(records) == ["C South 2", "D South 3"]
}

test "units come back at the start of the day, so they needn't be the last to leave" {
  records = Records {
    ..overlooked,
    transfers: [transfer("T1", 10, none, 1)],
    sales: [sale("S1", 10, 2)],
  }

  expect held(records) == ["B T1 1"]
}

test "a return to the supplier can be what needs them" {
  records = Records {
    ..overlooked,
    supplier_returns: [supplier_return("R1", "C", 10, 2), supplier_return("R2", "A", 10, 1)],
  }

  expect held(records) == []
  expect held(Records { ..records, counts: records.counts + [count("K2", 20, 3)] })
    == ["A North 1", "B North 2"]
}

test "units that come back miss that day's cut and its stock list, and earn from the next" {
  records = Records {
    ..overlooked,
    agreements: [agreement(30)],
    announcements: [announcement(10, 9), announcement(11, 8)],
    transfers: [transfer("T1", 10, none, 3)],
  }

  expect held(records, on: 10) == ["C North 2"]
  expect find_claims(records, day(11))
      .map(each => "{each.lot} {each.cut.day_of_year()} {each.amount}")
    == ["B 11 2.00", "C 10 2.00", "C 11 2.00"]
}

test "another store's missing units don't cover a shortage" {
  records = Records { ..overlooked, sales: [sale("S1", 10, 1, store: "South")] }
  expect held(records) fails Problem { id: "S1", reason: :too_few("South", "kettle", _, 0), .. }
}

test "a day's records may add up to more than a number holds" {
  most = Int.max_value()
  there = [transfer("T1", 10, 10, most), transfer("T2", 10, 10, most)]
  back = there.map(each => transfer("{each.id}b", 10, 10, most, from: "South", to: "North"))
  expect held(Records { ..overlooked, transfers: there + back }) == ["C North 2"]
  expect held(Records { ..overlooked, transfers: there }) fails Problem {
    id: "T1",
    reason: :too_few("North", "kettle", _, 6),
    ..,
  }
}
