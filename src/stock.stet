// Where each unit of one item is. A unit is never dropped, even when it's sold: it only moves from
// one place to another.
part swaps

import csv { Csv }
import time { Date }
import ./pile {
  LotNumber, Order, Parcel, Pile, Refund, cents_refunded_by_lot_number, is_marked_down, no_lot,
  units_refunded_like,
}
import ./protection { Cut }
import ./reach { could_hold }
import ./records { Count, Lot, Quantity, Records, Units }
import ./tracer { Tracer }

pub type Place =
  | supplier_truck(lot: Text)
  | store(name: Text)
  | transfer_truck(transfer: Text)
  | missing(store: Text)  // What this store's counts have lost, and it hasn't found again.
  | till(sale: Text)  // A sale's units, while those that will come back are set apart.
  | customer(returned: Date, id: Text)  // The units that this customer's return will bring back.
  | gone  // What sales and returns to the supplier have taken for good. See also `displaced`.

pub table Place.is_unsold(self) -> Bool {
  :supplier_truck(_) or :store(_) or :transfer_truck(_) => true
  :missing(_) or :till(_) or :customer(_, _) or :gone   => false
}

pub type Piles = Map<Place, Pile>

// What a count changed. The books had `expected` units in the store, and `units` were counted.
pub data Correction is Csv {
  id: Text,
  item: Text,
  store: Text,
  counted: Date,
  expected: Quantity,
  units: Quantity,
  missing: Quantity,
  found: Quantity,
  extra: Quantity,
}

// A parcel's lot is a position in `lots`, or `no_lot`.
pub type Stock {
  pub readonly lots: List<Lot> = [],
  pub readonly piles: Piles = Map(),
  // Units that a swap counted as sold, and put extra ones in the place of. They're kept out of
  // `:gone` so that it has just as many units as the records put there. With both these and their
  // replacements, its total could overflow.
  pub readonly displaced: Pile = Pile(),
  pub readonly refunds: List<Refund> = [],
  pub readonly corrections: List<Correction> = [],
  pub readonly cuts: ProofOnly<List<Cut>> = proof_only([]),  // Those that have been applied.
  pub readonly recalled: Set<Text> = Set(),  // The ids of the lots that may go back to a supplier.
  tracked: Map<Int, Holders> = Map(),  // Where each of those is, so that a swap needn't search.
}
  // Every unit that was bought is displaced or in exactly one place, and any other is an extra one.
  claim every lot: Int {
    lot == no_lot
      or units_of(@piles, lot) + @displaced.units_of(lot)
        == if 0 <= lot < @lots.size { @lots[lot].units } else { 0 }
  }
  // No drop is refunded twice: a lot's refunds and its units' present costs add up to what was
  // paid.
  claim every lot: Int {
    cents_refunded_by_lot_number(@refunds, lot) + cents_of(@piles, lot) + @displaced.cents_of(lot)
      == if 0 <= lot < @lots.size { @lots[lot].units * @lots[lot].unit_cost.units } else { 0 }
  }
  // No unit costs more than was paid for it, and each refund is what one of the cuts earned.
  claim is_within_cost(@piles, @lots)
  claim every refund in @refunds {
    was_paid_for(refund.parcel, @lots) and any cut in @cuts { refund.is_from(cut, @lots) }
  }
  claim every number, lot in @lots { @tracked.has(number) or not @recalled.has(lot.id) }
  claim are_complete(@tracked, @piles)

spec fn was_paid_for(parcel: Parcel, lots: [Lot]) -> Bool {
  if parcel.lot == no_lot { return parcel.cost == 0 }
  lots.get(parcel.lot) is some(lot) and parcel.cost <= lot.unit_cost
}

spec fn is_within_cost(piles: Piles, lots: [Lot]) -> Bool {
  every _, pile in piles {
    every parcel in pile.parcels { was_paid_for(parcel, lots) }
  }
}

spec fn units_of(piles: Piles, lot: Int) -> Int { piles.values().sum(pile => pile.units_of(lot)) }
spec fn cents_of(piles: Piles, lot: Int) -> Int { piles.values().sum(pile => pile.cents_of(lot)) }

// Tracking a lot slows its moves a little, so only the recalled ones are tracked.
pub fn Stock.new(take recalled: Set<Text>) -> Stock { Stock { recalled } }

// Puts a lot on its supplier's truck. Lots have to be bought in the order that they're to be sold.
pub fn Stock.buy(edit self, lot: Lot) {
  claim @lots == old @lots + [lot] and @refunds == old @refunds and @cuts == old @cuts
  claim every place: Place {
    @units_at(place)
      == (old self).units_at(place) + if place == :supplier_truck(lot.id) { lot.units } else { 0 }
  }

  claim every number: Int {
    lot_units_in(@piles, :gone, number) == lot_units_in(old @piles, :gone, number)
  }

  parcel = Parcel { lot: @lots.size, cost: lot.unit_cost, units: lot.units }
  prove every place: Place { lot_units_in(@piles, place, parcel.lot) == 0 }
  if @recalled.has(lot.id) { @tracked[parcel.lot] = Holders() }
  add(edit @piles, edit @tracked, :supplier_truck(lot.id), parcel)
  @lots.push(lot)
}

pub fn Stock.units_at(self, place: Place) -> Int {
  claim result
    == if @piles.get(place) is some(pile) { pile.parcels.sum(each => each.units) } else { 0 }

  units_in(@piles, place)
}

pub spec fn Stock.units_with_missing(self, store: Str) -> Int {
  @units_at(:store(store)) + @units_at(:missing(store))
}

pub fn Stock.lot_units_at(self, place: Place, lot: Size) -> Int {
  claim result == lot_units_in(@piles, place, lot)

  if @piles.get(place) is some(pile) { pile.lot_units(lot) } else { 0 }
}

pub spec fn lot_units_in(piles: Piles, place: Place, lot: Int) -> Int {
  claim result >= 0

  if piles.get(place) is some(pile) { pile.units_of(lot) } else { 0 }
}

// How many of a lot's units a cut could still find, now or once they're returned or found.
pub spec fn Stock.units_left(self, lot: Int) -> Int {
  if not 0 <= lot < @lots.size { return 0 }
  @lots[lot].units - lot_units_in(@piles, :gone, lot) - @displaced.units_of(lot)
}

spec fn units_like(piles: Piles, place: Place, sample: Parcel) -> Int {
  claim result >= 0

  if piles.get(place) is some(pile) { pile.units_like(sample) } else { 0 }
}

// Moves the units that are next to leave `from`. If there are too few, it returns false.
pub fn Stock.move(
  edit self,
  from: Place,
  to: Place,
  units: Units,
  order: Order = :earliest_first,
) -> Bool {
  claim result == ((old self).units_at(from) >= units)
  claim if not result { identical(self, old self) }
  claim @lots == old @lots and @refunds == old @refunds and @cuts == old @cuts
  claim if result {
    every place: Place {
      @units_at(place) == (old self).units_at(place) + gain(place, from, to, units)
    }
  }

  claim only_moved(old @piles, @piles, from, to) and @displaced == old @displaced
  claim took_the_first(old @piles, @piles, from, order)
  claim if result and from != to and order is :lot_first(lot) {
    lot_units_in(@piles, from, lot) == max(lot_units_in(old @piles, from, lot) - units, 0)
  }

  if @units_at(from) < units { return false }

  // The loop would take the same parcel again and again, however small it is.
  if from == to { return true }

  var left: Int = units
  while left > 0 {
    invariant every place: Place {
      units_in(@piles, place) == units_in(old @piles, place) + gain(place, from, to, units - left)
    }

    invariant is_within_cost(@piles, @lots) and are_complete(@tracked, @piles)
    invariant only_moved(old @piles, @piles, from, to)
    invariant took_the_first(old @piles, @piles, from, order)
    invariant if order is :lot_first(lot) {
      lot_units_in(@piles, from, lot)
        == max(lot_units_in(old @piles, from, lot) - (units - left), 0)
    }

    parcel = remove_next(edit @piles, from, left, order)
    add(edit @piles, edit @tracked, to, parcel)
    left -= parcel.units
  }

  true
}

// What left `from` is now at `to`, with the same lots and costs, and no other place has changed.
spec fn only_moved(before: Piles, after: Piles, from: Place, to: Place) -> Bool {
  every place: Place {
    (every sample: Parcel {
      moved = units_like(before, from, sample) - units_like(after, from, sample)
      moved >= 0
        and units_like(after, place, sample)
          == units_like(before, place, sample) + gain(place, from, to, moved)
    })
      and every lot: Int {
        moved = lot_units_in(before, from, lot) - lot_units_in(after, from, lot)
        moved >= 0
          and lot_units_in(after, place, lot)
            == lot_units_in(before, place, lot) + gain(place, from, to, moved)
      }
  }
}

// No unit is left at `from` that was ahead of one that was taken.
spec fn took_the_first(before: Piles, after: Piles, from: Place, order: Order) -> Bool {
  every taken: Parcel, other: Parcel {
    if units_like(after, from, taken) < units_like(before, from, taken)
        and other.is_ahead_of(taken, order) {
      units_like(after, from, other) == 0
    }
  }
}

pub spec fn gain(place: Place, from: Place, to: Place, units: Int) -> Int {
  (if place == to { units } else { 0 }) - (if place == from { units } else { 0 })
}

fn extra_parcel(units: Units) -> Parcel { Parcel { lot: no_lot, cost: 0, units } }

// Makes the store hold just what was counted.
pub fn Stock.correct(edit self, count: Count) {
  spec shelf = Place.store(count.store)
  spec lost = Place.missing(count.store)
  claim @units_at(shelf) == count.units

  // No unit is extra while any of the store's is still missing, and no other place changes.
  claim @units_with_missing(count.store)
    == max((old self).units_with_missing(count.store), count.units)
  claim every place: Place {
    place == shelf or place == lost or @units_at(place) == (old self).units_at(place)
  }

  // Its line says what the books had, and what has changed.
  claim @corrections.last() is some(line)
    and @corrections == old @corrections + [line]
    and (line.id, line.item, line.store, line.counted)
      == (count.id, count.item, count.store, count.counted)
    and line.expected == (old self).units_at(shelf)
    and line.units == count.units
    and line.missing == max(@units_at(lost) - (old self).units_at(lost), 0)
    and line.found == max((old self).units_at(lost) - @units_at(lost), 0)
    and line.extra == @units_with_missing(count.store) - (old self).units_with_missing(count.store)

  // The earliest units go missing, and the latest are found.
  claim if count.units <= (old self).units_at(shelf) {
    only_moved(old @piles, @piles, shelf, lost)
      and took_the_first(old @piles, @piles, shelf, :earliest_first)
  } else {
    took_the_first(old @piles, @piles, lost, :latest_first)
  }

  claim @lots == old @lots and @refunds == old @refunds and @cuts == old @cuts
  claim every lot: Int { @units_left(lot) == (old self).units_left(lot) }

  Count { id, item, units, store, counted } = count
  expected = @units_at(:store(store))
  var missing = 0, found = 0, extra = 0
  if units < expected {
    missing = expected - units
    _ = @move(:store(store), :missing(store), missing)
  } else if units > expected {
    found = @bring_back(store, units - expected)
    extra = units - expected - found
    if extra > 0 {
      add(edit @piles, edit @tracked, :store(store), extra_parcel(extra))
    }
  }

  @corrections.push(Correction { id, item, store, counted, expected, units, missing, found, extra })
}

// Brings back up to `wanted` of the store's missing units, and returns how many.
pub fn Stock.bring_back(edit self, store: Str, wanted: i128) -> Quantity {
  require wanted >= 0
  spec shelf = Place.store(store)
  spec lost = Place.missing(store)
  claim result == min(wanted, (old self).units_at(lost))
  claim every place: Place {
    @units_at(place) == (old self).units_at(place) + gain(place, lost, shelf, result)
  }

  claim only_moved(old @piles, @piles, lost, shelf)
  claim took_the_first(old @piles, @piles, lost, :latest_first)
  claim @lots == old @lots and @refunds == old @refunds and @cuts == old @cuts
  claim every lot: Int { @units_left(lot) == (old self).units_left(lot) }

  found = Int(min(wanted, @units_at(:missing(store))))
  if found > 0 {
    _ = @move(:missing(store), :store(store), found, :latest_first)
  }

  found
}

// Refunds the drop on every unsold unit that earns one, and lowers its cost by as much.
pub fn Stock.apply(edit self, cut: Cut) {
  // With the claims on Stock, this also settles how much each lot is refunded.
  claim @lots == old @lots and @cuts == old @cuts + [cut]
  claim every place: Place { @units_at(place) == (old self).units_at(place) }
  claim every lot: Int { @units_left(lot) == (old self).units_left(lot) }
  claim every place, after in @piles {
    (old @piles).get(place) is some(before) and has_had_cut(place, before, after, cut, @lots)
  }

  // It adds refunds for this cut alone, on all the unsold units that qualify, and on each once.
  claim (old @refunds).is_prefix_of(@refunds)
  claim every refund in @refunds[(old @refunds).size..] { refund.is_from(cut, @lots) }
  claim every sample: Parcel {
    units_refunded_like(@refunds, sample) - units_refunded_like(old @refunds, sample)
      == if sample.qualifies(cut, @lots) { unsold_like(old @piles, sample) } else { 0 }
  }

  for place, edit pile in @piles {
    invariant (old @refunds).is_prefix_of(@refunds)
    invariant every refund in @refunds[(old @refunds).size..] {
      refund.is_from(cut, @lots) and was_paid_for(refund.parcel, @lots)
    }

    invariant every other, after in @piles {
      (old @piles).get(other) is some(before)
        and if _rest.has(other) {
          after == before
        } else {
          has_had_cut(other, before, after, cut, @lots)
        }
    }

    if place.is_unsold() { pile.mark_down(cut, @lots, edit @refunds) }
  }

  @cuts = proof_only(@cuts + [cut])
}

spec fn unsold_like(piles: Piles, sample: Parcel) -> Int {
  piles.entry_list().sum(entry => if entry.key is :missing(_) | :till(_) | :customer(_, _) | :gone {
    0
  } else {
    entry.value.units_like(sample)
  })
}

spec fn has_had_cut(place: Place, before: Pile, after: Pile, cut: Cut, lots: [Lot]) -> Bool {
  if place is :missing(_) | :till(_) | :customer(_, _) | :gone {
    return after.parcels == before.parcels
  }

  is_marked_down(before.parcels, after.parcels, cut, lots)
}

fn units_in(piles: Piles, place: Place) -> Int {
  if piles.get(place) is some(pile) { pile.units } else { 0 }
}

// One place has gained the parcel, or lost it if `sign` is -1, and no other has changed.
spec fn has_gained(before: Piles, after: Piles, changed: Place, parcel: Parcel, sign: Int) -> Bool {
  every place: Place {
    times = if place == changed { sign } else { 0 }
    (every sample: Parcel {
      units_like(after, place, sample)
        == units_like(before, place, sample) + times * parcel.units_like(sample)
    })
      and every lot: Int {
        lot_units_in(after, place, lot)
          == lot_units_in(before, place, lot) + times * parcel.units_of(lot)
      }
  }
}

fn add(edit piles: Piles, edit tracked: Map<Int, Holders>, to: Place, parcel: Parcel) {
  claim every lot: Int {
    units_of(piles, lot) == units_of(old piles, lot) + parcel.units_of(lot)
  }

  claim every lot: Int {
    cents_of(piles, lot) == cents_of(old piles, lot) + parcel.cents_of(lot)
  }

  claim every place: Place {
    units_in(piles, place)
      == units_in(old piles, place) + if place == to { parcel.units } else { 0 }
  }

  claim has_gained(old piles, piles, to, parcel, 1)
  claim if are_complete(old tracked, old piles) { are_complete(tracked, piles) }
  claim every lot: Int { tracked.has(lot) == (old tracked).has(lot) }

  edit pile = piles.get_or_insert(to, Pile())
  if to != :gone and edit tracked.get(parcel.lot) is some(places) {
    if pile.lot_units(parcel.lot) == 0 { places.add(to) }
  }

  pile.add(parcel)
}

fn remove_next(edit piles: Piles, from: Place, wanted: Units, order: Order) -> Parcel {
  claim result.units <= wanted
  claim every lot: Int {
    units_of(piles, lot) == units_of(old piles, lot) - result.units_of(lot)
  }

  claim every lot: Int {
    cents_of(piles, lot) == cents_of(old piles, lot) - result.cents_of(lot)
  }

  claim every place: Place {
    units_in(piles, place)
      == units_in(old piles, place) - if place == from { result.units } else { 0 }
  }

  claim has_gained(old piles, piles, from, result, -1)
  claim if order == :earliest_first { result.lot == (old piles)[from].parcels[0].lot }
  claim every sample: Parcel {
    if sample.is_ahead_of(result, order) { units_like(old piles, from, sample) == 0 }
  }

  claim if order is :lot_first(lot) and result.lot != lot {
    lot_units_in(old piles, from, lot) == 0
  }

  edit source = piles.get(from) else panic("the place has units")
  parcel = source.remove_next(wanted, order)

  // Without this, every cut would visit each truck that there has ever been.
  if source.parcels.is_empty() { _ = piles.swap_remove(from) }
  parcel
}
