import random
import ./problem { Problem }
import ./records { Name, Records, Transfer }
import ./samples { customer_return, day, lot, sale, supplier_return, transfer }
import ./validation { validate }

const stores: List<Name> = ["North", "South", "East", "West", "Depot"]
const items: List<Name> = ["kettle", "kettle", "kettle", "mug"]
const last_day = 6

// One lot of kettles, and a few days of trips between stores, with no regard for their stock.
fn trips(seed: u64) -> Records {
  var rng = random.new(seed)
  var records = Records { lots: [Lot { ..lot("L1", 1, 1, 10), arrived: day(1 + rng.below(2)) }] }
  for number in 0..rng.below(24) {
    (from, to) = (stores[rng.below(stores.size)], stores[rng.below(stores.size)])
    item = items[rng.below(items.size)]
    left = 1 + rng.below(last_day)
    arrived = left + rng.below(3)
    if rng.below(3) == 0 {
      records.sales.push(sale("S{number}", left, 1, from, item))
      records.customer_returns.push(customer_return("C{number}", "S{number}", arrived, 1, to))
    } else {
      trip =
        transfer("T{number}", left, if rng.below(6) == 0 { none } else { arrived }, 1, from, to)
      records.transfers.push(Transfer { ..trip, item })
    }
  }

  records
}

// Every store and day on which the lot could be there, found by adding to them again and again.
fn whereabouts(records: Records) -> Set<(Text, Date)> {
  var found = Set<(Text, Date)>()
  found.add(("North", records.lots[0].arrived else panic("it has arrived")))
  for today in 1..=last_day {
    for _ in stores {
      for each in records.transfers {
        if each.item == "kettle"
            and each.arrived == day(today)
            and found.has((each.from, each.shipped)) {
          found.add((each.to, day(today)))
        }
      }

      for at, each in records.sales {
        back = records.customer_returns[at]
        if each.item == "kettle"
            and back.returned == day(today)
            and found.has((each.store, each.sold)) {
          found.add((back.store, day(today)))
        }
      }
    }

    for store in stores {
      if found.has((store, day(today))) { found.add((store, day(today + 1))) }
    }
  }

  found
}

test "a lot can be sent back from just the stores where it could be that day" (seed: u64) {
  var records = trips(seed)
  possible = whereabouts(records)
  for store in stores {
    for today in 1..=last_day {
      records.supplier_returns = [supplier_return("R1", "L1", today, 1, store)]
      if possible.has((store, day(today))) {
        expect validate(records) succeeds
      } else {
        expect validate(records) fails Problem { kind: :supplier_return, id: "R1", .. }
      }
    }
  }
}

test "a search that's taken up again gives the same answers, in any order" (seed: u64) {
  var records = trips(seed), rng = random.new(seed)
  records.supplier_returns = [supplier_return("R1", "L1", last_day, 1)]
  lots = [1, 2, 3].map(arrived => Lot { ..records.lots[0], arrived: day(arrived) })
  possible = lots.map(each => whereabouts(Records { ..records, lots: [each] }))
  routes = Routes(records)
  var tracer = Tracer(routes)
  for _ in 0..60 {
    (at, store) = (rng.below(lots.size), stores[rng.below(stores.size)])
    today = day(1 + rng.below(last_day))
    expect tracer.can_bring(lots[at], store, today) == possible[at].has((store, today))
    if rng.below(40) == 0 { tracer.stores_kept = max_stores_kept + 1 }
  }
}
