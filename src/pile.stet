// The units of one item that are in one place, in the order that they'll leave it.
import time { Date }
import ./protection { Cut }
import ./records { Lot, Price, Units }

// Lots are numbered from 0 in the order that they were bought. Extra units, which come from a count
// or a swap, have no lot and count as bought before them all.
pub const no_lot = -1
pub type LotNumber = Int where no_lot <= it <= 1 << 56

// Units that are alike. `cost` is what's left of a unit's cost after the cuts that it has earned
// from, and is 0 for an extra unit.
pub data Parcel { lot: LotNumber, cost: Price, units: Units }

// The earliest lot comes first. Within a lot the dearest units do, which keeps claims low.
pub type Pile { pub readonly parcels: List<Parcel> = [], pub readonly units: Int = 0 }
  claim @units == @parcels.sum(parcel => parcel.units)
  claim is_in_leaving_order(@parcels)

spec fn is_in_leaving_order(parcels: [Parcel]) -> Bool {
  every later in 0..parcels.size {
    every earlier in 0..later {
      not parcels[later].is_ahead_of(parcels[earlier], :earliest_first)
    }
  }
}

pub spec fn Parcel.units_of(self, lot: Int) -> Int {
  if @lot == lot { @units } else { 0 }
}

pub spec fn Parcel.cents_of(self, lot: Int) -> Int { @units_of(lot) * @cost.units }
pub spec fn Pile.units_of(self, lot: Int) -> Int { @parcels.sum(parcel => parcel.units_of(lot)) }
pub spec fn Pile.cents_of(self, lot: Int) -> Int { @parcels.sum(parcel => parcel.cents_of(lot)) }

// Counts the units that have the same lot and cost as the sample.
pub spec fn Parcel.units_like(self, sample: Parcel) -> Int {
  if @lot == sample.lot and @cost == sample.cost { @units } else { 0 }
}

pub spec fn Pile.units_like(self, sample: Parcel) -> Int {
  @parcels.sum(parcel => parcel.units_like(sample))
}

// Which units leave a place first. `latest_first` is the exact reverse of `earliest_first`.
pub type Order = earliest_first | lot_first(Size) | latest_first

// Units leave in this order: any preferred lot, then the earliest, then the dearest, or in reverse.
pub spec fn Parcel.is_ahead_of(self, other: Parcel, order: Order) -> Bool {
  if order == :latest_first {
    return if @lot == other.lot { @cost < other.cost } else { @lot > other.lot }
  }

  if @lot == other.lot { return @cost > other.cost }
  if order is :lot_first(lot) and (lot == @lot or lot == other.lot) { return lot == @lot }
  @lot < other.lot
}

pub fn Pile.new() -> Pile { Pile {} }

fn Parcel.leaves_before(self, other: Parcel) -> Bool {
  @lot < other.lot or (@lot == other.lot and @cost > other.cost)
}

pub fn Pile.lot_units(self, lot: Size) -> Int {
  claim result == @units_of(lot)

  first = @parcels.partition_point(each => each.lot < lot)
  end = @parcels.partition_point(each => each.lot <= lot)
  @parcels[first..end].sum(each => each.units)
}

pub fn Pile.add(edit self, parcel: Parcel) {
  claim every lot: Int {
    @units_of(lot) == (old self).units_of(lot) + parcel.units_of(lot)
  }

  claim every lot: Int {
    @cents_of(lot) == (old self).cents_of(lot) + parcel.cents_of(lot)
  }

  claim every sample: Parcel {
    @units_like(sample) == (old self).units_like(sample) + parcel.units_like(sample)
  }

  at = @parcels.partition_point(each => each.leaves_before(parcel))
  if at < @parcels.size and @parcels[at].lot == parcel.lot and @parcels[at].cost == parcel.cost {
    @parcels[at].units += parcel.units
  } else {
    @parcels.insert(at, parcel)
  }

  @units += parcel.units
}

// Removes the next parcel to leave, or as much of it as is wanted.
pub fn Pile.remove_next(edit self, wanted: Units, order: Order = :earliest_first) -> Parcel {
  require @units > 0
  claim result.units <= wanted and @units == old @units - result.units
  claim every lot: Int {
    @units_of(lot) == (old self).units_of(lot) - result.units_of(lot)
  }

  claim every lot: Int {
    @cents_of(lot) == (old self).cents_of(lot) - result.cents_of(lot)
  }

  claim every sample: Parcel {
    @units_like(sample) == (old self).units_like(sample) - result.units_like(sample)
  }

  claim every sample: Parcel {
    if sample.is_ahead_of(result, order) { (old self).units_like(sample) == 0 }
  }

  claim if order is :lot_first(lot) and result.lot != lot { (old self).units_of(lot) == 0 }
  claim if order == :earliest_first { result.lot == (old @parcels)[0].lot }

  at = match order {
    :earliest_first => 0
    :lot_first(lot) => @parcels.find_where(each => each.lot == lot) else 0
    :latest_first => @parcels.size - 1
  }

  parcel = Parcel { ..@parcels[at], units: min(wanted, @parcels[at].units) }
  if parcel.units == @parcels[at].units {
    _ = @parcels.remove(at)
  } else {
    @parcels[at].units -= parcel.units
  }

  @units -= parcel.units
  parcel
}

// What a parcel earned from the cut on `day`, with the cost that it had before.
pub data Refund { day: Date, parcel: Parcel, drop: Price }

pub spec fn cents_refunded_by_lot_number(refunds: [Refund], lot: Int) -> Int {
  refunds.sum(refund => refund.parcel.units_of(lot) * refund.drop.units)
}

pub spec fn units_refunded_like(refunds: [Refund], sample: Parcel) -> Int {
  refunds.sum(refund => refund.parcel.units_like(sample))
}

// Whether these units earn from the cut, if they're unsold.
pub spec fn Parcel.qualifies(self, cut: Cut, lots: [Lot]) -> Bool {
  lots.get(@lot) is some(lot) and cut.covers(lot) and @cost > cut.price
}

pub spec fn Refund.is_from(self, cut: Cut, lots: [Lot]) -> Bool {
  @day == cut.day
    and @parcel.qualifies(cut, lots)
    and @parcel.cost.units - @drop.units == cut.price.units
}

// The parcels are the same, except that those that qualify now cost the new price.
pub spec fn is_marked_down(before: [Parcel], after: [Parcel], cut: Cut, lots: [Lot]) -> Bool {
  after.size == before.size and every at, parcel in before {
    after[at].lot == parcel.lot
      and after[at].units == parcel.units
      and parcel.lot < lots.size
      and after[at].cost == if parcel.qualifies(cut, lots) { cut.price } else { parcel.cost }
  }
}

// Lowers the cost of each parcel that earns from the cut, and records what it earned.
pub fn Pile.mark_down(edit self, cut: Cut, lots: [Lot], edit refunds: List<Refund>) {
  claim @units == old @units
  claim every lot: Int { @units_of(lot) == (old self).units_of(lot) }
  claim every lot: Int {
    @cents_of(lot) + cents_refunded_by_lot_number(refunds, lot)
      == (old self).cents_of(lot) + cents_refunded_by_lot_number(old refunds, lot)
  }

  claim is_marked_down(old @parcels, @parcels, cut, lots)
  claim (old refunds).is_prefix_of(refunds)
  claim every refund in refunds[(old refunds).size..] {
    refund.is_from(cut, lots) and (old @parcels).has(refund.parcel)
  }

  claim every sample: Parcel {
    units_refunded_like(refunds, sample) - units_refunded_like(old refunds, sample)
      == if sample.qualifies(cut, lots) { (old self).units_like(sample) } else { 0 }
  }

  for edit parcel in @parcels {
    if parcel.lot == no_lot { continue }
    drop = cut.drop(lots[parcel.lot].supplier, lots[parcel.lot].bought, parcel.cost)
    if drop > 0 {
      refunds.push(Refund { day: cut.day, parcel, drop })
      parcel.cost -= drop
    }
  }
}
