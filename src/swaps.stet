// Takes a return to the supplier out of stock. It names its lot, so it's the one record that can
// show that "earliest first" was the wrong guess about which units went where.
//
// If the stock would still have more of the lot than the retailer kept, the surplus units are
// strays: they must really have been in the store that sent the lot back. A swap removes them, and
// fills the gaps that they leave with that store's earliest units.
part of stock

// Removes `units` from the store, and leaves no more than `kept` of the lot anywhere that a cut
// could ever find them. If the store has too few units on `day`, it returns false.
pub fn send_back(
  edit stock: Stock,
  store: Place,
  lot: Size,
  units: Units,
  kept: Quantity,
  edit tracer: Tracer,
  day: Date,
) -> Bool {
  proved require stock.is_recalled(lot)
  spec here = lot_units_in(old stock.piles, store, lot)
  claim result == ((old stock).units_at(store) >= units)
  claim if not result { identical(stock, old stock) }
  claim stock.lots == old stock.lots and stock.refunds == old stock.refunds
  claim stock.cuts == old stock.cuts

  // The store has that many fewer units, and every other place has as many as it had.
  claim if result {
    every place: Place {
      stock.units_at(place) == (old stock).units_at(place) + gain(place, store, :gone, units)
    }
  }

  // The lot loses its units in the store, and others only as far as it takes to get down to `kept`.
  claim if result and store != :gone and (old stock).units_left(lot) <= kept + units {
    stock.units_left(lot) == min((old stock).units_left(lot) - min(units, here), kept)
  }

  // The lot loses missing units only if no customer is left with any, and it loses units in another
  // store or on a truck only if none is left missing either.
  claim if store != :gone and (old stock).units_left(lot) <= kept + units {
    every other: Place, sooner: Place {
      if other != store
          and lot_units_in(stock.piles, other, lot) < lot_units_in(old stock.piles, other, lot)
          and swap_turn(sooner) < swap_turn(other)
          and sooner != :gone {
        lot_units_in(stock.piles, sooner, lot) == 0
      }
    }
  }

  // No place gets a unit of a lot that couldn't have been there.
  claim gained_within_reach(old stock, stock, tracer.routes.records, day)

  // Nothing that was gone comes back.
  claim if store != :gone {
    every any_lot: Int { stock.units_left(any_lot) <= (old stock).units_left(any_lot) }
  }

  if stock.units_at(store) < units { return false }
  own = min(units, stock.lot_units_at(store, lot))
  ship_to_supplier(edit stock, store, own, :lot_first(lot))

  // Units of the lot that were taken to be elsewhere must really have been here, and the store's
  // earliest units must have gone there in their place.
  var gaps = remove_strays(edit stock, lot, kept)
  gaps.sort_with((a, b) => is_filled_before(a.place, b.place))
  var left = units - own
  spec emptied = stock
  prove every gap in gaps { gap.place != :gone }
  prove if store != :gone and own < units { lot_units_in(stock.piles, store, lot) == 0 }
  prove if store != :gone and own == units and (old stock).units_left(lot) <= kept + units {
    gaps.is_empty()
  }

  for at, gap in gaps {
    invariant left == units - own - gaps[..at].sum(each => each.units)
    invariant every other: Place {
      stock.units_at(other)
        == emptied.units_at(other)
          + taken_from(gaps[..at], other)
          - if other == store { units - own - left } else { 0 }
    }

    invariant if store != :gone {
      every any_lot: Int { stock.units_left(any_lot) <= emptied.units_left(any_lot) }
    }

    invariant gained_within_reach(old stock, stock, tracer.routes.records, day)

    invariant if at == 0 or lot_units_in(emptied.piles, store, lot) == 0 {
      stock.units_left(lot) == emptied.units_left(lot) and every other: Place {
        lot_units_in(stock.piles, other, lot) == lot_units_in(emptied.piles, other, lot)
      }
    }

    fill(edit stock, gap, store, edit tracer, day)
    left -= gap.units
  }

  // The rest of the lot was taken to be sold, so these must have been sold in its place.
  ship_to_supplier(edit stock, store, left, :earliest_first)
  true
}

spec fn Stock.is_recalled(self, lot: Int) -> Bool {
  @lots.get(lot) is some(bought) and @recalled.has(bought.id)
}

// How many units were taken from a place, which is still to get others instead.
data Gap { place: Place, units: Quantity }

spec fn taken_from(gaps: [Gap], place: Place) -> Int {
  gaps.sum(gap => if gap.place == place { gap.units } else { 0 })
}

spec fn gained_within_reach(before: Stock, after: Stock, records: Records, day: Date) -> Bool {
  every place: Place, lot: Size {
    if place != :gone
        and lot_units_in(after.piles, place, lot) > lot_units_in(before.piles, place, lot) {
      before.lots.get(lot) is some(bought) and could_hold(place, bought, day, records)
    }
  }
}

// Gives a gap the store's earliest units. Those whose lot couldn't have been there count as sold,
// and the gap gets extra units instead.
fn fill(edit stock: Stock, gap: Gap, store: Place, edit tracer: Tracer, day: Date) {
  claim stock.lots == old stock.lots and stock.refunds == old stock.refunds
  claim stock.cuts == old stock.cuts
  claim has_filled(old stock, stock, store, gap.place, gap.units)
  claim gained_within_reach(old stock, stock, tracer.routes.records, day)

  var left: Int = gap.units
  while left > 0 {
    invariant has_filled(old stock, stock, store, gap.place, gap.units - left)
    invariant gained_within_reach(old stock, stock, tracer.routes.records, day)

    lot = stock.next_lot(store)
    if lot == no_lot or tracer.can_hold(gap.place, stock.lots[lot], day) {
      left -= stock.move_next(store, gap.place, left)
    } else {
      left -= stock.displace_next(store, gap.place, left)
    }
  }
}

// That many units have moved, nothing has come back, and the lots that `from` lacked are untouched.
spec fn has_filled(before: Stock, after: Stock, from: Place, to: Place, units: Int) -> Bool {
  (every place: Place {
    after.units_at(place) == before.units_at(place) + gain(place, from, to, units)
  })
    and (every lot: Int { after.units_left(lot) <= before.units_left(lot) })
    and every lot: Size {
      if lot_units_in(before.piles, from, lot) == 0 {
        after.units_left(lot) == before.units_left(lot) and every place: Place {
          lot_units_in(after.piles, place, lot) == lot_units_in(before.piles, place, lot)
        }
      }
    }
}

// The lot of the units that are next to leave a place, which has to have some.
fn Stock.next_lot(self, place: Place) -> LotNumber {
  claim lot_units_in(@piles, place, result) > 0

  @piles[place].parcels[0].lot
}

// Moves up to `wanted` units of the next lot to leave `from`, and returns how many.
fn Stock.move_next(edit self, from: Place, to: Place, wanted: Units) -> Units {
  require from != :gone and to != :gone and @units_at(from) > 0
  spec next = (old self).next_lot(from)
  claim result <= wanted and has_filled(old self, self, from, to, result)
  claim @lots == old @lots and @refunds == old @refunds and @cuts == old @cuts
  claim every place: Place, lot: Size {
    lot_units_in(@piles, place, lot)
      == lot_units_in(old @piles, place, lot)
        + if lot == next { gain(place, from, to, result) } else { 0 }
  }

  claim every lot: Int { @units_left(lot) == (old self).units_left(lot) }

  parcel = remove_next(edit @piles, from, wanted, :earliest_first)
  prove was_paid_for(parcel, @lots)  // This saves the prover a long search.
  add(edit @piles, edit @tracked, to, parcel)
  parcel.units
}

// Counts up to `wanted` units of the next lot to leave `from` as sold, gives `to` as many extra
// units, and returns how many.
fn Stock.displace_next(edit self, from: Place, to: Place, wanted: Units) -> Units {
  require from != :gone and to != :gone and @units_at(from) > 0
  spec next = (old self).next_lot(from)
  claim result <= wanted and has_filled(old self, self, from, to, result)
  claim @lots == old @lots and @refunds == old @refunds and @cuts == old @cuts
  claim every place: Place, lot: Size {
    lot_units_in(@piles, place, lot)
      == lot_units_in(old @piles, place, lot)
        - if lot == next and place == from { result } else { 0 }
  }

  claim every lot: Int {
    lot == next or @units_left(lot) == (old self).units_left(lot)
  }

  parcel = remove_next(edit @piles, from, wanted, :earliest_first)
  prove is_within_cost(@piles, @lots)  // This saves the prover a long search.
  @displaced.add(parcel)
  add(edit @piles, edit @tracked, to, extra_parcel(parcel.units))
  parcel.units
}

// Takes units of the lot from wherever they are, until no more than `kept` are left.
fn remove_strays(edit stock: Stock, lot: Size, kept: Quantity) -> List<Gap> {
  proved require stock.is_recalled(lot)
  claim stock.lots == old stock.lots and stock.refunds == old stock.refunds
  claim stock.cuts == old stock.cuts
  claim every gap in result { gap.place != :gone }
  claim if (old stock).units_left(lot) <= kept { result.is_empty() }
  claim stock.units_left(lot) == min((old stock).units_left(lot), kept)
  claim has_lost(old stock, stock, result)
  claim took_in_turn(old stock, stock, lot)

  var strays = stock.count_left(lot) - kept
  var gaps = List<Gap>()
  if strays <= 0 { return gaps }

  while strays > 0 {
    invariant has_lost(old stock, stock, gaps)
    invariant took_in_turn(old stock, stock, lot)
    invariant 0 <= strays and stock.units_left(lot) == kept + strays

    place = stock.first_holder(lot)
    units = min(strays, stock.lot_units_at(place, lot))
    ship_to_supplier(edit stock, place, units, :lot_first(lot))
    gaps.push(Gap { place, units })
    strays -= units
  }

  gaps
}

// The gaps' units are gone, and no place has gained any units.
spec fn has_lost(before: Stock, after: Stock, gaps: [Gap]) -> Bool {
  (every place: Place {
    after.units_at(place) + taken_from(gaps, place)
      == before.units_at(place) + if place == :gone { gaps.sum(gap => gap.units) } else { 0 }
  })
    and (every place: Place, lot: Int {
      place == :gone
        or lot_units_in(after.piles, place, lot) <= lot_units_in(before.piles, place, lot)
    })
    and every any_lot: Int { after.units_left(any_lot) <= before.units_left(any_lot) }
}

spec fn took_in_turn(before: Stock, after: Stock, lot: Int) -> Bool {
  every place: Place, sooner: Place {
    if lot_units_in(after.piles, place, lot) < lot_units_in(before.piles, place, lot)
        and swap_turn(sooner) < swap_turn(place)
        and sooner != :gone {
      lot_units_in(after.piles, sooner, lot) == 0
    }
  }
}

// The place has to have that many units.
fn ship_to_supplier(edit stock: Stock, from: Place, units: Int, order: Order) {
  if units != 0 and not stock.move(from, :gone, units, order) {
    panic("the units were counted first")
  }
}

fn Stock.count_left(self, lot: Size) -> Int {
  claim result == @units_left(lot)

  @lots[lot].units - @lot_units_at(:gone, lot) - @displaced.lot_units(lot)
}

// Of the places that have the lot, the one that a swap takes it from first.
fn Stock.first_holder(edit self, lot: Size) -> Place {
  proved require @is_recalled(lot) and @units_left(lot) > 0
  claim identical(self, Stock { ..old self, tracked: @tracked })
  claim result != :gone and lot_units_in(@piles, result, lot) > 0
  claim every sooner: Place {
    if sooner != :gone and swap_turn(sooner) < swap_turn(result) {
      lot_units_in(@piles, sooner, lot) == 0
    }
  }

  loop {
    // The lot's holders can't run out, since they'd then leave none of its units anywhere.
    proof none_left(self, lot)
    prove @tracked.has(lot)
    place = @tracked[lot].first()
    if place != :gone and @lot_units_at(place, lot) > 0 { return place }
    @tracked[lot].remove_first()
  }
}

proof fn none_left(stock: Stock, lot: Int) {
  claim if every place: Place { place == :gone or lot_units_in(stock.piles, place, lot) == 0 } {
    stock.units_left(lot) == 0
  }

  entries = stock.piles.entry_list()
  prove every entry in entries {
    entry.value.units_of(lot) == lot_units_in(stock.piles, entry.key, lot)
  }

  prove units_of(stock.piles, lot) == entries.sum(entry => entry.value.units_of(lot))
}

// A tracked lot's holders have every place that it's in, and maybe some that it has left.
spec fn are_complete(tracked: Map<Int, Holders>, piles: Piles) -> Bool {
  every lot: Int, place: Place {
    if tracked.get(lot) is some(places) and place != :gone and lot_units_in(piles, place, lot) > 0 {
      places.has(place)
    }
  }
}

// The places that have had units of a lot, in the order that a swap takes its strays.
type Holders { places: Heap<Place> = Heap() }
  claim is_heap(@places.items(), (a, b) => is_taken_before(a, b))

fn Holders.new() -> Holders { Holders {} }

spec fn Holders.has(self, place: Place) -> Bool { @places.items().has(place) }

fn Holders.add(edit self, place: Place) {
  claim every other: Place { @has(other) == (other == place or (old self).has(other)) }

  @places.push(place, (a, b) => is_taken_before(a, b))
}

fn Holders.first(self) -> Place {
  proved require not @places.is_empty()
  claim never panics
  claim every other: Place {
    if @has(other) { swap_turn(result) <= swap_turn(other) }
  }

  @places.peek() else never
}

fn Holders.remove_first(edit self) {
  claim every other: Place {
    if (old self).has(other) { @has(other) or other == (old self).first() }
  }

  @places.pop((a, b) => is_taken_before(a, b))
}

// Sold units are swapped first, then missing ones, and then unsold ones.
spec fn swap_turn(place: Place) -> Int {
  if place.is_unsold() { 2 } else if place is :missing(_) { 1 } else { 0 }
}

// When each group of places gives up its strays, and when its gaps are filled.
table Group | taken: Int | filled: Int {
  sold      | 1          | 3
  missing   | 2          | 1
  unsold    | 3          | 2
}

table group_of(place: Place) -> Group {
  :till(_) or :customer(_, _) or :gone => :sold
  :missing(_)                          => :missing
  :store(_) or :supplier_truck(_) or :transfer_truck(_) => :unsold
}

// A place's position in its group. Customers go in the order that they come back, and other places
// by name. `kind` puts a store before a truck that has the same name.
data Rank is Ordered { return_day: Int = 0, name: Str = "", kind: Int = 0 }

fn rank_of(place: Place) -> Rank {
  match place {
    :store(name) | :missing(name) => Rank { name }
    :supplier_truck(lot) => Rank { name: lot, kind: 1 }
    :transfer_truck(transfer) => Rank { name: transfer, kind: 2 }
    :customer(returned, id) => Rank { return_day: returned.day_number(), name: id }
    :till(_) | :gone => Rank {}  // A swap never finds a stray here.
  }
}

fn is_taken_before(a: Place, b: Place) -> Bool {
  if group_of(a) != group_of(b) { return group_of(a).taken < group_of(b).taken }
  match group_of(a) {
    // The last customer to come back goes first, so that whether a sale will come back makes no
    // difference to anything before it does.
    :sold => rank_of(a) > rank_of(b)
    :missing | :unsold => rank_of(a) < rank_of(b)
  }
}

fn is_filled_before(a: Place, b: Place) -> Bool {
  if group_of(a) != group_of(b) { return group_of(a).filled < group_of(b).filled }
  rank_of(a) < rank_of(b)
}
