import random
import time
import ./corrections { find_corrections }
import ./holdings { find_holdings }
import ./model
import ./records { Name, Records }
import ./samples { count, customer_return, day, lot, sale, supplier_return, transfer }
import ./timeline { timelines }
import ./validation { validate }

// Each cut and each swap looks at every place, so the places mustn't pile up as the years go by.
test "a replay keeps track of just the sold units that are still to come back" (
  seed: u64,
  number: u8,
) {
  records = model.trade(seed).records
  today = day(1 + number % model.last_day)
  var tracked = 0
  for item, events in timelines(records) {
    for place, pile in replay(item, events, Routes(records), today).piles {
      expect pile.units > 0
      if not place.is_unsold() and place is not :gone | :missing(_) { tracked += pile.units }
    }
  }

  sold = Set.of(records.sales.filter(each => each.sold < today).map(each => each.id))
  to_come = records.customer_returns.filter(each => sold.has(each.sale) and each.returned >= today)
  expect tracked == to_come.sum(each => each.units)
}

const stores: List<Name> = ["North", "South", "East", "West"]
const last_day = 3

// A few busy days, with no regard for the stock and with ids in any order. Many of the moves are
// parts of one journey, so that the days often add up.
fn busy_days(seed: u64) -> Records {
  var rng = random.new(seed), records = Records {}
  for store in stores {
    records.lots.push(lot(store, 1 + rng.below(4) / 3, 1 + rng.below(6), 10, store))
  }

  for number in 0..1 + rng.below(6) {
    (today, units) = (1 + rng.below(last_day), 1 + rng.below(5))
    var journey = List.filled_by(2 + rng.below(3), _ => stores[rng.below(stores.size)])
    if rng.below(3) > 0 { journey.push(journey[0]) }
    for step in 1..journey.size {
      (id, from, to) = ("{rng.below(99)}.{number}.{step}", journey[step - 1], journey[step])
      arrived = today + rng.below(12) / 11
      if rng.below(4) == 0 {
        records.sales.push(sale(id, today, units + rng.below(4) / 3, from))
        records.customer_returns.push(customer_return(id, id, arrived, units, to))
      } else {
        records.transfers.push(transfer(id, today, arrived, units, from, to))
      }
    }
  }

  sent = records.lots[rng.below(stores.size)]
  records.supplier_returns = [supplier_return("R1", sent.id, 2 + rng.below(2), 1, sent.store)]
  records
}

// The units that a store has at the end of a day, by adding up its records.
fn closing_units(records: Records, store: Str, today: Date) -> Int {
  Records { lots, sales, transfers, customer_returns, supplier_returns, .. } = records
  entries: List<(Name, Date?, Int)> = lots.map(each => (each.store, each.arrived, each.units))
    + sales.map(each => (each.store, each.sold, -each.units))
    + transfers.map(each => (each.from, each.shipped, -each.units))
    + transfers.map(each => (each.to, each.arrived, each.units))
    + customer_returns.map(each => (each.store, each.returned, each.units))
    + supplier_returns.map(each => (each.store, each.shipped, -each.units))
  entries.sum(((at, on, units)) => if at == store and on is some(date) and date <= today {
    units
  } else {
    0
  })
}

test "records are refused just if a store ends a day below zero, and that store is named" (
  seed: u64,
) {
  records = busy_days(seed)
  for number in 1..=last_day {
    today = day(number)
    holdings = find_holdings(records, day(number + 1)) catch problem {
      expect problem.reason is :too_few(store, "kettle", on, _)
        and on == today
        and closing_units(records, store, today) < 0
      return
    }

    for store in stores {
      held = holdings.filter(each => each.location == :store and each.name == store)
      expect held.sum(each => each.units) == closing_units(records, store, today)
    }
  }
}

test "a guess never puts a lot in a store that it couldn't have reached" (seed: u64) {
  records = Records { ..busy_days(seed), supplier_returns: [] }
  holdings = find_holdings(records, day(last_day + 1)) catch Problem {
    reason: :too_few(_, _, _, _),
    ..,
  } {
    return
  }

  for each in holdings.filter(each => each.location == :store) {
    sent = supplier_return("R1", each.lot, last_day, 1, each.name)
    expect validate(Records { ..records, supplier_returns: [sent] }) succeeds
  }
}

test "the busy days are often accepted, and often refused" {
  var refused = 0
  for seed in 0..100 {
    _ = find_holdings(busy_days(u64(seed)), day(last_day + 1)) catch _ { refused += 1 }
  }

  expect 20 <= refused <= 80
}

// The same days, with counts that have no regard for the stock either.
fn counted_days(seed: u64) -> Records {
  var rng = random.new(~seed), records = busy_days(seed)
  for store in stores {
    for number in 0..=last_day {
      if rng.below(3) == 0 {
        records.counts.push(count("{store}{number}", number, rng.below(7), store))
      }
    }
  }

  records
}

fn units_in_store(records: Records, store: Str, morning: Int) -> Int {
  holdings = find_holdings(records, day(morning))
  holdings.filter(each => each.location == :store and each.name == store).sum(each => each.units)
}

test "records that are accepted without counts are accepted with them" (seed: u64) {
  as_of = day(each(2..=last_day + 1))
  _ = find_holdings(busy_days(seed), as_of) catch _ { return }
  expect find_holdings(counted_days(seed), as_of) succeeds
}

test "after a count the store holds just what was counted, whichever sales were reported" (
  seed: u64,
) {
  var records = counted_days(seed)
  if each(false, true) { records.sales.push(sale("late", 2, 1)) }
  for taken in records.counts {
    morning = time.days_between(day(0), taken.counted) + 1
    units = units_in_store(records, taken.store, morning) catch _ { continue }
    expect units == taken.units
  }
}

test "with counts, a store is short just if its missing units can't cover a day" (seed: u64) {
  records = counted_days(seed)
  var extra = Map.of(stores, store => (store, 0))
  for number in 0..=last_day {
    today = day(number)
    short = stores.filter(store => closing_units(records, store, today) + extra[store] < 0)
    _ = find_corrections(records, day(number + 1)) catch problem {
      expect problem.reason is :too_few(store, "kettle", on, _)
        and on == today
        and short.any(each => each == store)
      return
    }

    expect short == []
    for taken in records.counts.filter(each => each.counted == today) {
      unexplained = taken.units - closing_units(records, taken.store, today)
      extra[taken.store] = max(extra[taken.store], unexplained)
    }
  }
}

test "the counted days are often accepted, and often refused" {
  var refused = 0
  for seed in 0..100 {
    _ = find_holdings(counted_days(u64(seed)), day(last_day + 1)) catch _ { refused += 1 }
  }

  expect 20 <= refused <= 80
}
