// Lists the unsold stock on a day, which is the evidence for that day's claims.
import csv { Csv }
import time { Date }
import ./pile { no_lot }
import ./problem { Problem }
import ./record_balances { Account }
import ./records { Lot, Price, Records, Units }
import ./reports {
  OnShortage, Report, all_lines, is_skipped, join, one_items_total, refuses_rightly,
  report_each_item, skips_rightly,
}
import ./routes { Routes }
import ./stock { Place, Stock }
import ./timeline { timelines }
import ./validation { is_consistent }

pub type Location = store | supplier_truck | transfer_truck

// `name` is the store's name, or the id of the lot or the transfer that the truck carries. Extra
// units have an empty supplier and lot, and no date or cost.
pub data Holding is Csv {
  supplier: Text,
  lot: Text,
  item: Text,
  bought: Date?,
  location: Location,
  name: Text,
  units: Units,
  unit_cost: Price?,
}

spec fn Holding.place(self) -> Place {
  match @location {
    :store => :store(@name)
    :supplier_truck => :supplier_truck(@name)
    :transfer_truck => :transfer_truck(@name)
  }
}

spec fn Holding.units_at(self, item: Str, place: Place) -> Int {
  if @item == item and @place() == place { @units } else { 0 }
}

pub spec fn units_listed(holdings: [Holding], item: Str, place: Place) -> Int {
  holdings.sum(line => line.units_at(item, place))
}

// Returns what's unsold at the start of `day`, by supplier, lot, item and location, so extra units
// come first. Costs are as that day's cuts left them. It fails with a `Problem` if the records
// contradict each other.
pub fn find_holdings(records: Records, day: Date) -> List<Holding> {
  claim if succeeds { is_consistent(records) }
  claim if fails Problem(problem) { refuses_rightly(problem, :refuse, records) }
  claim if succeeds {
    report_holdings(records, day, :refuse) returns report
      and result == report.lines
      and report.skipped.is_empty()
  }

  report_holdings(records, day, :refuse).lines
}

// This is `find_holdings`, for a caller that may want short items skipped.
pub fn report_holdings(records: Records, day: Date, on_shortage: OnShortage) -> Report<Holding> {
  claim if fails Problem(problem) { refuses_rightly(problem, on_shortage, records) }
  claim if succeeds {
    skips_rightly(result.skipped, on_shortage, records, timelines(records), Routes(records), day)
  }

  // Each store and truck is listed with all that the records and counts put there, and no more.
  claim if succeeds {
    every account: Account {
      if account.day == day {
        units_listed(result.lines, account.item, account.place)
          == if is_skipped(result.skipped, account.item) {
            0
          } else {
            account.corrected_balance(records)
          }
      }
    }
  }

  items = report_each_item(records, day, on_shortage, holdings_in)
  prove every item, own in items.lines { lists_the_balances(own, item, records, day) }
  prove every account: Account {
    timelines(records).has(account.item) or account.corrected_balance(records) == 0
  }

  spec grouped = items.lines
  var report = join(items)
  report.lines.sort_by(
    each => (each.supplier[..], each.lot[..], each.item[..], Int(each.location), each.name[..])
  )
  proof joining_keeps_the_balances(grouped, report.lines, records, day)
  report
}

spec fn lists_the_balances(lines: [Holding], item: Text, records: Records, day: Date) -> Bool {
  opaque
  (every line in lines { line.item == item }) and every account: Account {
    if account.day == day and account.item == item {
      units_listed(lines, item, account.place) == account.corrected_balance(records)
    }
  }
}

fn holdings_in(stock: Stock, item: Str) -> List<Holding> {
  claim every line in result { line.item == item }
  claim every other: Text, place: Place {
    units_listed(result, other, place)
      == if other == item and place.is_unsold() { stock.units_at(place) } else { 0 }
  }

  var holdings = List<Holding>()
  for place, pile in stock.piles {
    invariant every other: Text, done: Place {
      units_listed(holdings, other, done)
        == if other == item and done.is_unsold() and not _rest.has(done) {
          stock.units_at(done)
        } else {
          0
        }
    }

    (location, name) = locate(place) else continue
    spec earlier = holdings

    // A cut can bring two parcels of a lot to the same cost.
    runs = pile.parcels.chunks_by(parcel => (parcel.lot, parcel.cost))
    proof sum_by_pieces(
      pile.parcels,
      pile.parcels.chunks_by(parcel => (parcel.lot, parcel.cost)),
      parcel => parcel.units,
    )
    for at, alike in runs {
      invariant every other: Text, done: Place {
        units_listed(holdings, other, done)
          == units_listed(earlier, other, done)
            + if other == item and done == place {
              runs[..at].sum(run => run.sum(parcel => parcel.units))
            } else {
              0
            }
      }

      units = alike.sum(parcel => parcel.units)
      extra = Holding {
        supplier: "",
        lot: "",
        item,
        bought: none,
        location,
        name,
        units,
        unit_cost: none,
      }

      if alike[0].lot == no_lot {
        holdings.push(extra)
      } else {
        Lot { id, supplier, bought, .. } = stock.lots[alike[0].lot]
        holdings.push(Holding { ..extra, supplier, lot: id, bought, unit_cost: alike[0].cost })
      }
    }
  }

  holdings
}

fn locate(place: Place) -> (Location, Text)? {
  claim (result is not none) == place.is_unsold()

  match place {
    :store(name) => (:store, name)
    :supplier_truck(lot) => (:supplier_truck, lot)
    :transfer_truck(transfer) => (:transfer_truck, transfer)
    :missing(_) | :till(_) | :customer(_, _) | :gone => none
  }
}

proof fn joining_keeps_the_balances(
  by_item: Map<Text, List<Holding>>,
  lines: [Holding],
  records: Records,
  day: Date,
) {
  require is_permutation(lines, all_lines(by_item))
  require every item, own in by_item { lists_the_balances(own, item, records, day) }
  claim every account: Account {
    if account.day == day {
      units_listed(lines, account.item, account.place)
        == if by_item.has(account.item) { account.corrected_balance(records) } else { 0 }
    }
  } by {
    one_items_total(by_item, account.item, line => line.units_at(account.item, account.place))
  }
}
