// Applies a day's counts to the stock, and brings back the units that an earlier count overlooked
// when a day's records can't do without them.
import ./event_balances { counts_agree }
import ./stock { Place, Stock }
import ./timeline { Event, change_by }

pub fn take_counts(edit stock: Stock, events: [Event]) {
  proved require counts_agree(events) and every event in events { event.day == events[0].day }
  claim stock.lots == old stock.lots and stock.cuts == old stock.cuts
  claim every lot: Int { stock.units_left(lot) == (old stock).units_left(lot) }
  claim has_counted(events, old stock, stock)

  for at, event in events {
    invariant has_counted(events[..at], old stock, stock)
    invariant stock.lots == old stock.lots and stock.cuts == old stock.cuts
    invariant every lot: Int { stock.units_left(lot) == (old stock).units_left(lot) }

    if event.action is :count(count) { stock.correct(count) }
  }
}

// Each store that's counted holds what was counted, and nothing else has changed.
spec fn has_counted(events: [Event], before: Stock, after: Stock) -> Bool {
  (every place: Place {
    place is :missing(_)
      or (any event in events { event.is_count_at(place) })
      or after.units_at(place) == before.units_at(place)
  })
    and (every store: Text {
      after.units_with_missing(store) == before.units_with_missing(store)
        or (after.units_with_missing(store) > before.units_with_missing(store)
          and any event in events { event.is_count_at(:store(store)) })
    })
    and every event in events {
      if event.action is :count(count) { after.units_at(:store(count.store)) == count.units }
    }
}

// Gives each store just enough of its missing units for these events, all taken together, not to
// leave it below zero. A store that has too few gets them all.
pub fn cover_shortfalls(edit stock: Stock, events: [Event]) {
  claim stock.lots == old stock.lots and stock.cuts == old stock.cuts
  claim every lot: Int { stock.units_left(lot) == (old stock).units_left(lot) }
  claim every place: Place {
    stock.units_at(place)
      == (old stock).units_at(place) + match place {
        :store(store) => units_needed(old stock, events, store)
        :missing(store) => -units_needed(old stock, events, store)
        else => 0
      }
  }

  changes = store_changes(events)
  for store, change in changes {
    invariant stock.lots == old stock.lots and stock.cuts == old stock.cuts
    invariant every lot: Int { stock.units_left(lot) == (old stock).units_left(lot) }
    invariant every place: Place {
      stock.units_at(place)
        == (old stock).units_at(place) + match place {
          :store(name) if not _rest.has(name) => units_needed(old stock, events, name)
          :missing(name) if not _rest.has(name) => -units_needed(old stock, events, name)
          else => 0
        }
    }

    shortfall = -(change + stock.units_at(:store(store)))
    if shortfall > 0 { _ = stock.bring_back(store, shortfall) }
  }
}

spec fn units_needed(stock: Stock, events: [Event], store: Str) -> Int {
  closing = stock.units_at(:store(store)) + change_by(events, :store(store))
  min(max(-closing, 0), stock.units_at(:missing(store)))
}

// A day's moves may add up to more than an Int holds, since a round trip can be of any size.
fn store_changes(events: [Event]) -> Map<Text, i128> {
  claim every store: Text {
    (result.get(store) else 0) == change_by(events, :store(store))
  }

  var changes = Map<Text, i128>()
  for at, event in events {
    invariant every store: Text {
      (changes.get(store) else 0) == change_by(events[..at], :store(store))
    }

    match event.action {
      :move(move) => {
        if move.from is :store(store) { changes.get_or_insert(store, 0) -= move.units }
        if move.to is :store(store) { changes.get_or_insert(store, 0) += move.units }
      }
      :send_back(sent) => changes.get_or_insert(sent.store, 0) -= sent.units
      :cut(_) | :buy(_) | :count(_) => {}
    }
  }

  changes
}
