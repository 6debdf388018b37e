// Decides which announcements are protected cuts, and what a unit earns from one.
import time { Date }
import ./records { Agreement, Announcement, Days, Lot, Price }

// A lowered price that an agreement protects. It takes effect at the start of its day.
pub data Cut { supplier: Text, item: Text, day: Date, price: Price, window_days: Days }

// The lot is the supplier's, and was bought before the cut and within its window.
pub spec fn Cut.covers(self, lot: Lot) -> Bool {
  lot.supplier == @supplier and 1 <= @day.day_number() - lot.bought.day_number() <= @window_days
}

// What a unit earns from this cut if it's unsold. `cost` is its cost after any earlier cuts.
pub fn Cut.drop(self, supplier: Str, bought: Date, cost: Price) -> Price {
  spec age = @day.day_number() - bought.day_number()
  claim if supplier != @supplier or age < 1 or age > @window_days { result == 0 }
  claim if cost <= @price { result == 0 }
  claim if supplier == @supplier and 1 <= age <= @window_days and cost > @price {
    cost - result == @price
  }

  // The retailer never owes the supplier, and never gets back more than the unit cost.
  claim 0 <= result <= cost

  is_young = 1 <= time.days_between(bought, @day) <= @window_days
  if supplier == @supplier and is_young and cost > @price { cost - @price } else { 0 }
}

pub spec fn Cut.was_announced_as(self, announcement: Announcement) -> Bool {
  announcement.supplier == @supplier
    and announcement.item == @item
    and announcement.effective == @day
    and announcement.price == @price
}

pub spec fn promises(agreement: Agreement, supplier: Str, day: Date) -> Bool {
  agreement.supplier == supplier and agreement.starts <= day <= (agreement.ends else day)
}

// The supplier announced this price for this day, and had promised this window for it.
pub spec fn Cut.is_backed_by(self, announcements: [Announcement], agreements: [Agreement]) -> Bool {
  (any announcement in announcements { @was_announced_as(announcement) })
    and any agreement in agreements {
      promises(agreement, @supplier, @day) and agreement.window_days == @window_days
    }
}

spec fn are_alike(a: Announcement, b: Announcement) -> Bool {
  a.supplier == b.supplier and a.item == b.item
}

pub spec fn has_one_price_a_day(announcements: [Announcement]) -> Bool {
  every a in announcements {
    every b in announcements {
      if are_alike(a, b) and a.effective == b.effective { a.price == b.price }
    }
  }
}

// Any earlier price that's no higher than this one had been replaced before this one's day.
pub spec fn lowers_price(new: Announcement, announcements: [Announcement]) -> Bool {
  every earlier in announcements {
    if are_alike(earlier, new)
        and earlier.effective < new.effective
        and earlier.price <= new.price {
      any between in announcements {
        are_alike(between, new) and earlier.effective < between.effective < new.effective
      }
    }
  }
}

// We paid more than this price for a lot, and this is the first announcement since that day.
spec fn undercuts_a_lot(new: Announcement, announcements: [Announcement], lots: [Lot]) -> Bool {
  any lot in lots {
    lot.supplier == new.supplier
      and lot.item == new.item
      and lot.unit_cost > new.price
      and lot.bought < new.effective
      and every between in announcements {
        not (are_alike(between, new) and lot.bought < between.effective < new.effective)
      }
  }
}

spec fn shows_a_cut(new: Announcement, announcements: [Announcement], lots: [Lot]) -> Bool {
  opaque
  lowers_price(new, announcements) or undercuts_a_lot(new, announcements, lots)
}

spec fn cuts_due(
  each: Announcement,
  announcements: [Announcement],
  agreements: [Agreement],
  lots: [Lot],
) -> Int {
  opaque
  is_protected = any agreement in agreements { promises(agreement, each.supplier, each.effective) }
  if is_protected and shows_a_cut(each, announcements, lots) { 1 } else { 0 }
}

// Returns the protected cuts, earliest first. An item's first announcement counts as a cut, since
// the only earlier prices that are known are those of its lots. Suppliers don't always announce a
// rise, so a lot's cost also counts as an earlier price.
pub fn find_cuts(announcements: [Announcement], agreements: [Agreement], lots: [Lot]) -> List<Cut> {
  claim every cut in result { cut.is_backed_by(announcements, agreements) }

  // An announcement makes one cut if it shows one under an agreement, and otherwise none.
  claim if has_one_price_a_day(announcements) {
    every each in announcements {
      result.count(cut => cut.was_announced_as(each))
        == cuts_due(each, announcements, agreements, lots)
    }
  }

  by_supplier = agreements.group_by(agreement => agreement.supplier)
  purchases = Purchases(lots)
  var latest = Map<(Text, Text), Announcement>(), cuts = List<Cut>()
  by_date = announcements.sorted_by(each => each.effective)
  for at, announcement in by_date {
    invariant every cut in cuts { cut.is_backed_by(announcements, agreements) }
    invariant every i in 0..at { latest.has((by_date[i].supplier, by_date[i].item)) }
    invariant every key, last in latest {
      any i in 0..at {
        (by_date[i].supplier, by_date[i].item) == key
          and by_date[i] == last
          and every j in i + 1..at { not are_alike(by_date[i], by_date[j]) }
      }
    }

    invariant if has_one_price_a_day(announcements) {
      every each in announcements {
        cuts.count(cut => cut.was_announced_as(each))
          == if by_date[..at].has(each) {
            cuts_due(each, announcements, agreements, lots)
          } else {
            0
          }
      }
    }

    Announcement { supplier, item, effective, price } = announcement
    is_cut = if latest.get((supplier, item)) is some(last) {
      prove every between in announcements {
        not (are_alike(between, announcement) and last.effective < between.effective < effective)
      }

      prove if has_one_price_a_day(announcements) {
        by_date[..at].has(announcement) == (last.effective == effective)
      }

      proof follows_the_last(announcement, last, announcements, lots)
      price < last.price or purchases.cost_more_than(announcement, since: last.effective)
    } else {
      true
    }

    prove if has_one_price_a_day(announcements) {
      is_cut
        == (not by_date[..at].has(announcement) and shows_a_cut(announcement, announcements, lots))
    }

    latest[(supplier, item)] = announcement
    if not is_cut { continue }

    promised = by_supplier.get(supplier) else continue
    agreement = promised.first_where(each => each.is_in_force(effective)) else continue
    prove agreements.has(agreement) and promises(agreement, supplier, effective)
    prove if has_one_price_a_day(announcements) {
      cuts_due(announcement, announcements, agreements, lots) == 1
    }

    cuts.push(Cut { supplier, item, day: effective, price, window_days: agreement.window_days })
  }

  cuts
}

spec fn is_dearer(lot: Lot, new: Announcement, since: Date) -> Bool {
  lot.supplier == new.supplier
    and lot.item == new.item
    and since <= lot.bought < new.effective
    and lot.unit_cost > new.price
}

// Each supplier's lots of each item, earliest first.
type Purchases { by_item: Map<(Text, Text), List<Lot>>, lots: ProofOnly<List<Lot>> }
  claim every lot in @lots {
    @by_item.get((lot.supplier, lot.item)) is some(group) and group.has(lot)
  }
  claim every key, group in @by_item {
    every later, lot in group {
      @lots.has(lot)
        and key == (lot.supplier, lot.item)
        and every earlier in group[..later] { earlier.bought <= lot.bought }
    }
  }

fn Purchases.new(lots: [Lot]) -> Purchases {
  claim result.lots == lots

  var by_item: Map<(Text, Text), List<Lot>> = lots.group_by(lot => (lot.supplier, lot.item))
  for _, edit group in by_item { group.sort_by(lot => lot.bought) }
  Purchases { by_item, lots: proof_only(lots) }
}

// Whether we paid more than the new price, on or after `since` and before it took effect.
fn Purchases.cost_more_than(self, new: Announcement, since: Date) -> Bool {
  claim result == any lot in @lots { is_dearer(lot, new, since) }

  lots = @by_item.get((new.supplier, new.item)) else return false
  first = lots.partition_point(lot => lot.bought < since)
  end = lots.partition_point(lot => lot.bought < new.effective)
  first < end and lots[first..end].any(lot => lot.unit_cost > new.price)
}

proof fn follows_the_last(
  new: Announcement,
  last: Announcement,
  announcements: [Announcement],
  lots: [Lot],
) {
  require announcements.has(last) and are_alike(last, new)
  require every between in announcements {
    not (are_alike(between, new) and last.effective < between.effective < new.effective)
  }

  claim if has_one_price_a_day(announcements) and last.effective < new.effective {
    shows_a_cut(new, announcements, lots)
      == (new.price < last.price or any lot in lots { is_dearer(lot, new, last.effective) })
  }
}
