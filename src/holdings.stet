// Lists the unsold stock on a day, which is the evidence for that day's claims.
import csv { Csv }
import time { Date }
import ./books { Account, is_true_shortage }
import ./pile { no_lot }
import ./problem { Problem }
import ./records { Lot, Price, Records, Units }
import ./replay { replay }
import ./routes { Routes }
import ./shortages { OnShortage, Report, Skipped, are_the_short_items, is_skipped, replay_or_skip }
import ./stock { Place, Stock }
import ./timeline { timelines }
import ./validation { is_consistent, validate }

pub type Location = store | supplier_truck | transfer_truck

// `name` is the store's name, or the id of the lot or the transfer that the truck carries. Extra
// units have an empty supplier and lot, and no date or cost.
pub data Holding is Csv {
  supplier: Text,
  lot: Text,
  item: Text,
  bought: Date?,
  location: Location,
  name: Text,
  units: Units,
  unit_cost: Price?,
}

spec fn Holding.place(self) -> Place {
  match @location {
    :store => :store(@name)
    :supplier_truck => :supplier_truck(@name)
    :transfer_truck => :transfer_truck(@name)
  }
}

pub spec fn units_listed(holdings: [Holding], item: Str, place: Place) -> Int {
  holdings.sum(each => if each.item == item and each.place() == place { each.units } else { 0 })
}

// Returns what's unsold at the start of `day`, by supplier, lot, item and location, so extra units
// come first. Costs are as that day's cuts left them. It fails with a `Problem` if the records
// contradict each other.
pub fn find_holdings(records: Records, day: Date) -> List<Holding> {
  claim if succeeds { is_consistent(records) }
  claim if fails Problem(problem) {
    not is_consistent(records) or is_true_shortage(problem, records)
  }

  claim if succeeds {
    report_holdings(records, day, :refuse) returns report
      and result == report.lines
      and report.skipped.is_empty()
  }

  report_holdings(records, day, :refuse).lines
}

// This is `find_holdings`, for a caller that may want short items skipped.
pub fn report_holdings(records: Records, day: Date, on_shortage: OnShortage) -> Report<Holding> {
  claim if succeeds { is_consistent(records) }
  claim if fails Problem(problem) {
    not is_consistent(records) or (on_shortage == :refuse and is_true_shortage(problem, records))
  }

  claim if succeeds { on_shortage == :skip or result.skipped.is_empty() }
  claim if succeeds {
    are_the_short_items(result.skipped, records, timelines(records), Routes(records), day)
  }

  // Each store and truck is listed with all that the records and counts put there, and no more.
  claim if succeeds {
    every account: Account {
      if account.day == day {
        units_listed(result.lines, account.item, account.place)
          == if is_skipped(result.skipped, account.item) {
            0
          } else {
            account.corrected_balance(records)
          }
      }
    }
  }

  routes = validate(records)
  var holdings = List<Holding>(), skipped = List<Skipped>()
  by_item = timelines(records)
  for item, events in by_item {
    invariant on_shortage == :skip or skipped.is_empty()
    invariant every each in skipped {
      not _rest.has(each.item) and each.is_short(records, by_item, routes, day)
    }

    invariant every other, own in by_item {
      _rest.has(other) or is_skipped(skipped, other) or replay(other, own, routes, day) returns _
    }

    invariant every account: Account {
      if account.day == day {
        units_listed(holdings, account.item, account.place)
          == if _rest.has(account.item) or is_skipped(skipped, account.item) {
            0
          } else {
            account.corrected_balance(records)
          }
      }
    }

    stock = replay_or_skip(item, events, routes, day, on_shortage, edit skipped) else continue
    holdings.append(holdings_in(stock, item))
  }

  holdings.sort_by(
    each => (each.supplier[..], each.lot[..], each.item[..], Int(each.location), each.name[..])
  )
  Report(holdings, skipped)
}

fn holdings_in(stock: Stock, item: Str) -> List<Holding> {
  claim every other: Text, place: Place {
    units_listed(result, other, place)
      == if other == item and place.is_unsold() { stock.units_at(place) } else { 0 }
  }

  var holdings = List<Holding>()
  for place, pile in stock.piles {
    invariant every other: Text, done: Place {
      units_listed(holdings, other, done)
        == if other == item and done.is_unsold() and not _rest.has(done) {
          stock.units_at(done)
        } else {
          0
        }
    }

    (location, name) = locate(place) else continue
    spec earlier = holdings

    // A cut can bring two parcels of a lot to the same cost.
    runs = pile.parcels.chunks_by(parcel => (parcel.lot, parcel.cost))
    proof sum_by_pieces(
      pile.parcels,
      pile.parcels.chunks_by(parcel => (parcel.lot, parcel.cost)),
      parcel => parcel.units,
    )
    for at, alike in runs {
      invariant every other: Text, done: Place {
        units_listed(holdings, other, done)
          == units_listed(earlier, other, done)
            + if other == item and done == place {
              runs[..at].sum(run => run.sum(parcel => parcel.units))
            } else {
              0
            }
      }

      units = alike.sum(parcel => parcel.units)
      extra = Holding {
        supplier: "",
        lot: "",
        item,
        bought: none,
        location,
        name,
        units,
        unit_cost: none,
      }

      if alike[0].lot == no_lot {
        holdings.push(extra)
      } else {
        Lot { id, supplier, bought, .. } = stock.lots[alike[0].lot]
        holdings.push(Holding { ..extra, supplier, lot: id, bought, unit_cost: alike[0].cost })
      }
    }
  }

  holdings
}

fn locate(place: Place) -> (Location, Text)? {
  claim (result is not none) == place.is_unsold()

  match place {
    :store(name) => (:store, name)
    :supplier_truck(lot) => (:supplier_truck, lot)
    :transfer_truck(transfer) => (:transfer_truck, transfer)
    :missing(_) | :till(_) | :customer(_, _) | :gone => none
  }
}
