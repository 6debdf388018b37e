// Decides which announcements are protected cuts, and what a unit earns from one.
import time { Date }
import ./records { Agreement, Announcement, Days, Lot, Price }

// A lowered price that an agreement protects. It takes effect at the start of its day.
pub data Cut { supplier: Text, item: Text, day: Date, price: Price, window_days: Days }

// The lot is the supplier's, and was bought before the cut and within its window.
pub spec fn Cut.covers(self, lot: Lot) -> Bool {
  lot.supplier == @supplier and 1 <= @day.day_number() - lot.bought.day_number() <= @window_days
}

// What a unit earns from this cut if it's unsold. `cost` is its cost after any earlier cuts.
pub fn Cut.drop(self, supplier: Str, bought: Date, cost: Price) -> Price {
  spec age = @day.day_number() - bought.day_number()
  claim if supplier != @supplier or age < 1 or age > @window_days { result == 0 }
  claim if cost <= @price { result == 0 }
  claim if supplier == @supplier and 1 <= age <= @window_days and cost > @price {
    cost - result == @price
  }

  // The retailer never owes the supplier, and never gets back more than the unit cost.
  claim 0 <= result <= cost

  is_young = 1 <= time.days_between(bought, @day) <= @window_days
  if supplier == @supplier and is_young and cost > @price { cost - @price } else { 0 }
}

// Returns the protected cuts, earliest first. An item's first announcement counts as a cut, since
// the only earlier prices that are known are those of its lots.
pub fn find_cuts(announcements: [Announcement], agreements: [Agreement]) -> List<Cut> {
  by_supplier = agreements.group_by(agreement => agreement.supplier)
  var latest = Map<(Text, Text), Price>(), cuts = List<Cut>()
  for announcement in announcements.sorted_by(each => each.effective) {
    Announcement { supplier, item, effective, price } = announcement
    is_cut = if latest.get((supplier, item)) is some(before) { price < before } else { true }
    latest[(supplier, item)] = price
    if not is_cut { continue }

    promised = by_supplier.get(supplier) else continue
    agreement = promised.first_where(each => each.is_in_force(effective)) else continue
    cuts.push(Cut { supplier, item, day: effective, price, window_days: agreement.window_days })
  }

  cuts
}
