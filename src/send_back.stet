// Takes a return to the supplier out of stock. It names its lot, so it's the one record that can
// show that "earliest first" was the wrong guess about which units went where.
import time { Date }
import ./holders { swap_order, swap_turn }
import ./pile { Order, no_lot }
import ./records { Quantity, Records, Units }
import ./routes { Tracer, could_hold }
import ./stock { Place, Stock, gain, lot_units_in }

// Removes `units` from the store, and leaves no more than `kept` of the lot anywhere that a cut
// could ever find them. If the store has too few units on `day`, it returns false. The stock has
// to be tracking the lot.
pub fn send_back(
  edit stock: Stock,
  store: Place,
  lot: Size,
  units: Units,
  kept: Int,
  edit tracer: Tracer,
  day: Date,
) -> Bool {
  spec here = lot_units_in(old stock.piles, store, lot)
  claim result == ((old stock).units_at(store) >= units)
  claim if not result { identical(stock, old stock) }
  claim stock.lots == old stock.lots and stock.refunds == old stock.refunds
  claim stock.cuts == old stock.cuts

  // The store has that many fewer units, and every other place has as many as it had.
  claim if result {
    every place: Place {
      stock.units_at(place) == (old stock).units_at(place) + gain(place, store, :gone, units)
    }
  }

  // The lot loses its units in the store, and others only as far as it takes to get down to `kept`.
  claim if result and store != :gone and 0 <= kept and (old stock).units_left(lot) <= kept + units {
    stock.units_left(lot) == min((old stock).units_left(lot) - min(units, here), kept)
  }

  // The lot loses missing units only if no customer is left with any, and it loses units in another
  // store or on a truck only if none is left missing either.
  claim if store != :gone and (old stock).units_left(lot) <= kept + units {
    every other: Place, sooner: Place {
      if other != store
          and lot_units_in(stock.piles, other, lot) < lot_units_in(old stock.piles, other, lot)
          and swap_turn(sooner) < swap_turn(other)
          and sooner != :gone {
        lot_units_in(stock.piles, sooner, lot) == 0
      }
    }
  }

  // No place gets a unit of a lot that couldn't have been there.
  claim gained_within_reach(old stock, stock, tracer.routes.records, day)

  // Nothing that was gone comes back.
  claim if store != :gone {
    every any_lot: Int { stock.units_left(any_lot) <= (old stock).units_left(any_lot) }
  }

  if stock.units_at(store) < units { return false }
  own = min(units, stock.lot_units_at(store, lot))
  shift(edit stock, store, :gone, own, :lot_first(lot))

  // Units of the lot that were taken to be elsewhere must really have been here, and the store's
  // earliest units must have gone there in their place.
  var gaps = remove_strays(edit stock, lot, kept)
  gaps.sort_by(gap => swap_order(gap.place))
  var left = units - own
  spec emptied = stock
  prove every gap in gaps { gap.place != :gone }
  prove if store != :gone and own < units { lot_units_in(stock.piles, store, lot) == 0 }
  prove if store != :gone and own == units and (old stock).units_left(lot) <= kept + units {
    gaps.is_empty()
  }

  for at, gap in gaps {
    invariant left == units - own - gaps[..at].sum(each => each.units)
    invariant every other: Place {
      stock.units_at(other)
        == emptied.units_at(other)
          + missing_from(gaps[..at], other)
          - if other == store { units - own - left } else { 0 }
    }

    invariant if store != :gone {
      every any_lot: Int { stock.units_left(any_lot) <= emptied.units_left(any_lot) }
    }

    invariant gained_within_reach(old stock, stock, tracer.routes.records, day)

    invariant if at == 0 or lot_units_in(emptied.piles, store, lot) == 0 {
      stock.units_left(lot) == emptied.units_left(lot) and every other: Place {
        lot_units_in(stock.piles, other, lot) == lot_units_in(emptied.piles, other, lot)
      }
    }

    fill(edit stock, gap, store, edit tracer, day)
    left -= gap.units
  }

  // The rest of the lot was taken to be sold, so these must have been sold in its place.
  shift(edit stock, store, :gone, left)
  true
}

// How many units were taken from a place, which is still to get others instead.
data Gap { place: Place, units: Quantity }

spec fn missing_from(gaps: [Gap], place: Place) -> Int {
  gaps.sum(gap => if gap.place == place { gap.units } else { 0 })
}

spec fn gained_within_reach(before: Stock, after: Stock, records: Records, day: Date) -> Bool {
  every place: Place, lot: Size {
    if place != :gone
        and lot_units_in(after.piles, place, lot) > lot_units_in(before.piles, place, lot) {
      before.lots.get(lot) is some(bought) and could_hold(place, bought, day, records)
    }
  }
}

// Gives a gap the store's earliest units. Those whose lot couldn't have been there count as sold,
// and the gap gets extra units instead.
fn fill(edit stock: Stock, gap: Gap, store: Place, edit tracer: Tracer, day: Date) {
  claim stock.lots == old stock.lots and stock.refunds == old stock.refunds
  claim stock.cuts == old stock.cuts
  claim has_filled(old stock, stock, store, gap.place, gap.units)
  claim gained_within_reach(old stock, stock, tracer.routes.records, day)

  var left: Int = gap.units
  while left > 0 {
    invariant has_filled(old stock, stock, store, gap.place, gap.units - left)
    invariant gained_within_reach(old stock, stock, tracer.routes.records, day)

    lot = stock.next_lot(store)
    is_possible = lot == no_lot or tracer.can_hold(gap.place, stock.lots[lot], day)
    left -= stock.move_next(store, gap.place, left, displace: not is_possible)
  }
}

// That many units have moved, nothing has come back, and the lots that `from` lacked are untouched.
spec fn has_filled(before: Stock, after: Stock, from: Place, to: Place, units: Int) -> Bool {
  (every place: Place {
    after.units_at(place) == before.units_at(place) + gain(place, from, to, units)
  })
    and (every lot: Int { after.units_left(lot) <= before.units_left(lot) })
    and every lot: Size {
      if lot_units_in(before.piles, from, lot) == 0 {
        after.units_left(lot) == before.units_left(lot) and every place: Place {
          lot_units_in(after.piles, place, lot) == lot_units_in(before.piles, place, lot)
        }
      }
    }
}

// Takes units of the lot from wherever they are, until no more than `kept` are left.
fn remove_strays(edit stock: Stock, lot: Size, kept: Int) -> List<Gap> {
  claim stock.lots == old stock.lots and stock.refunds == old stock.refunds
  claim stock.cuts == old stock.cuts
  claim every gap in result { gap.place != :gone }
  claim if (old stock).units_left(lot) <= kept { result.is_empty() }
  claim if 0 <= kept {
    stock.units_left(lot) == min((old stock).units_left(lot), kept)
  }

  claim has_lost(old stock, stock, result)
  claim took_in_turn(old stock, stock, lot)

  var misplaced = stock.count_left(lot) - kept
  var gaps = List<Gap>()
  if misplaced <= 0 { return gaps }

  while misplaced > 0 {
    invariant has_lost(old stock, stock, gaps)
    invariant took_in_turn(old stock, stock, lot)
    invariant 0 <= misplaced and stock.units_left(lot) == kept + misplaced

    place = stock.first_holder(lot)
    units = min(misplaced, stock.lot_units_at(place, lot))
    shift(edit stock, place, :gone, units, :lot_first(lot))
    gaps.push(Gap { place, units })
    misplaced -= units
  }

  gaps
}

// The gaps' units are gone, and no place has gained any units.
spec fn has_lost(before: Stock, after: Stock, gaps: [Gap]) -> Bool {
  (every place: Place {
    after.units_at(place) + missing_from(gaps, place)
      == before.units_at(place) + if place == :gone { gaps.sum(gap => gap.units) } else { 0 }
  })
    and (every place: Place, lot: Int {
      place == :gone
        or lot_units_in(after.piles, place, lot) <= lot_units_in(before.piles, place, lot)
    })
    and every any_lot: Int { after.units_left(any_lot) <= before.units_left(any_lot) }
}

spec fn took_in_turn(before: Stock, after: Stock, lot: Int) -> Bool {
  every place: Place, sooner: Place {
    if lot_units_in(after.piles, place, lot) < lot_units_in(before.piles, place, lot)
        and swap_turn(sooner) < swap_turn(place)
        and sooner != :gone {
      lot_units_in(after.piles, sooner, lot) == 0
    }
  }
}

fn shift(edit stock: Stock, from: Place, to: Place, units: Int, order: Order = :earliest_first) {
  if units != 0 and not stock.move(from, to, units, order) { panic("the units were counted first") }
}
