// The units of one item that are in one place, in the order that they'll leave it.
import ./records { Price, Units }

// Units that are alike. Lots are numbered in the order that they were bought, and `cost` is what's
// left of a unit's cost after the cuts that it has earned from.
pub data Parcel { lot: Size, cost: Price, units: Units }

// The earliest lot comes first. Within a lot the dearest units do, which keeps claims low.
pub type Pile { pub readonly parcels: List<Parcel> = [], pub readonly units: Int = 0 }
  claim @units == @parcels.sum(parcel => parcel.units)

pub spec fn Parcel.units_of(self, lot: Int) -> Int {
  if @lot == lot { @units } else { 0 }
}

pub spec fn Parcel.cents_of(self, lot: Int) -> Int { @units_of(lot) * @cost.units }
pub spec fn Pile.units_of(self, lot: Int) -> Int { @parcels.sum(parcel => parcel.units_of(lot)) }
pub spec fn Pile.cents_of(self, lot: Int) -> Int { @parcels.sum(parcel => parcel.cents_of(lot)) }

pub fn Pile.new() -> Pile { Pile {} }

fn Parcel.leaves_before(self, other: Parcel) -> Bool {
  @lot < other.lot or (@lot == other.lot and @cost > other.cost)
}

pub fn Pile.add(edit self, parcel: Parcel) {
  claim every lot: Int {
    @units_of(lot) == (old self).units_of(lot) + parcel.units_of(lot)
  }

  claim every lot: Int {
    @cents_of(lot) == (old self).cents_of(lot) + parcel.cents_of(lot)
  }

  at = @parcels.partition_point(each => each.leaves_before(parcel))
  if at < @parcels.size and @parcels[at].lot == parcel.lot and @parcels[at].cost == parcel.cost {
    @parcels[at].units += parcel.units
  } else {
    @parcels.insert(at, parcel)
  }

  @units += parcel.units
}

// Removes the next parcel to leave, or as much of it as is wanted. That's one of the preferred lot
// if there's any here, and otherwise one of the earliest.
pub fn Pile.remove_next(edit self, wanted: Units, preferred_lot: Size? = none) -> Parcel {
  require @units > 0
  claim result.units <= wanted and @units == old @units - result.units
  claim every lot: Int {
    @units_of(lot) == (old self).units_of(lot) - result.units_of(lot)
  }

  claim every lot: Int {
    @cents_of(lot) == (old self).cents_of(lot) - result.cents_of(lot)
  }

  at = if preferred_lot is some(lot) {
    @parcels.find_where(each => each.lot == lot) else 0
  } else {
    0
  }

  parcel = Parcel { ..@parcels[at], units: min(wanted, @parcels[at].units) }
  if parcel.units == @parcels[at].units {
    _ = @parcels.remove(at)
  } else {
    @parcels[at].units -= parcel.units
  }

  @units -= parcel.units
  parcel
}
