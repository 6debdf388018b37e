// How many units an item's events leave in each place, once counts have corrected the stores. Only
// claims use this, and it follows no unit.
import time { Date }
import ./record_balances { Account, has_one_count_a_day }
import ./records { Records }
import ./stock { Place, Stock }
import ./timeline { Event, change_by, net_change }

pub spec fn counts_agree(events: [Event]) -> Bool {
  opaque
  every a in events {
    every b in events {
      if a.action is :count(count) and b.is_count_at(:store(count.store)) and a.day == b.day {
        b.units_counted() == count.units
      }
    }
  }
}

spec fn was_counted(events: [Event], place: Place, day: Date) -> Bool {
  any event in events { event.is_count_at(place) and event.day < day }
}

// This is `Account.corrected_balance`, in terms of events.
pub spec fn units_held(events: [Event], place: Place, day: Date) -> Int {
  decreases day.day_number() + 1_000_000

  if not was_counted(events, place, day) { return net_change(events, place, day) }
  eve = day.plus_days(-1) else return 0
  if events.first_where(event => event.is_count_at(place) and event.day == eve) is some(event) {
    return event.units_counted()
  }

  change = net_change(events, place, day) - net_change(events, place, eve)
  max(units_held(events, place, eve) + change, 0)
}

// This is `Account.ends_short`, in terms of events.
pub spec fn ends_short(events: [Event], place: Place, day: Date) -> Bool {
  opaque
  morning = day.plus_days(1) else return false
  net_change(events, place, morning) < 0 and every event in events {
    if event.is_count_at(place) and event.day < day and event.day.plus_days(1) is some(next) {
      event.units_counted() + net_change(events, place, morning) - net_change(events, place, next)
        < 0
    }
  }
}

// The stock is as the events before `day` leave it.
pub spec fn is_morning(stock: Stock, events: [Event], day: Date) -> Bool {
  opaque
  (every place: Place {
    place is :missing(_) or stock.units_at(place) == units_held(events, place, day)
  }) and every store: Text { explains_counts(stock, events, store, day) }
}

// The store has had enough extra units for each of its counts, and only a count has lost any.
spec fn explains_counts(stock: Stock, events: [Event], store: Text, day: Date) -> Bool {
  place = Place.store(store)
  extra = stock.units_with_missing(store) - net_change(events, place, day)
  extra >= 0
    and (was_counted(events, place, day) or stock.units_at(:missing(store)) == 0)
    and every event in events {
      if event.is_count_at(place) and event.day < day and event.day.plus_days(1) is some(next) {
        net_change(events, place, next) + extra >= event.units_counted()
      }
    }
}

// What one day's events do to each place.
pub spec fn has_had_day(today: [Event], before: Stock, after: Stock) -> Bool {
  opaque
  (every place: Place {
    place is :store(_) | :missing(_)
      or after.units_at(place) == before.units_at(place) + change_by(today, place)
  }) and every store: Text { store_has_had_day(today, before, after, store) }
}

pub spec fn store_has_had_day(today: [Event], before: Stock, after: Stock, store: Text) -> Bool {
  place = Place.store(store)
  booked = before.units_with_missing(store) + change_by(today, place)
  if any event in today { event.is_count_at(place) } {
    after.units_with_missing(store) >= booked and every event in today {
      if event.is_count_at(place) { after.units_at(place) == event.units_counted() }
    }
  } else {
    after.units_with_missing(store) == booked
      and after.units_at(place) == max(before.units_at(place) + change_by(today, place), 0)
  }
}

// `today` has all that the events do on `day`, apart from cuts.
pub spec fn is_day_of(today: [Event], events: [Event], day: Date) -> Bool {
  opaque
  morning = day.plus_days(1) else return false
  (every place: Place {
    net_change(events, place, morning) == net_change(events, place, day) + change_by(today, place)
  })
    and (every event in today { event.day == day and events.has(event) })
    and every event in events {
      if event.day == day and event.action is :count(_) { today.has(event) }
    }
}

pub proof fn day_passes(events: [Event], today: [Event], day: Date, before: Stock, after: Stock) {
  require is_day_of(today, events, day)
  require is_morning(before, events, day), has_had_day(today, before, after)
  claim day.plus_days(1) is some(morning) and is_morning(after, events, morning)

  if day.plus_days(1) is some(morning) {
    prove morning.plus_days(-1) == day
    prove every other: Date { (other < morning) == (other <= day) }
    prove every place: Place {
      was_counted(events, place, morning)
        == (was_counted(events, place, day) or any event in today { event.is_count_at(place) })
    }

    prove every store: Text {
      after.units_at(:store(store)) == units_held(events, :store(store), morning)
    } by {
      place = Place.store(store)
      prove store_has_had_day(today, before, after, store)
      prove explains_counts(before, events, store, day)
      prove before.units_at(place) == units_held(events, place, day)
      prove net_change(events, place, morning)
        == net_change(events, place, day) + change_by(today, place)
    }

    prove every place: Place {
      place is :store(_) | :missing(_)
        or after.units_at(place) == units_held(events, place, morning)
    }
  }
}

pub proof fn nothing_yet(stock: Stock, events: [Event], day: Date) {
  require stock.piles.is_empty() and every event in events { event.day >= day }
  claim is_morning(stock, events, day)
}

pub proof fn same_morning(before: Stock, after: Stock, events: [Event], day: Date) {
  require is_morning(before, events, day)
  require every place: Place { after.units_at(place) == before.units_at(place) }
  claim is_morning(after, events, day)
}

pub proof fn holds_its_units(stock: Stock, events: [Event], day: Date) {
  require is_morning(stock, events, day)
  claim every place: Place {
    place is :missing(_) or stock.units_at(place) == units_held(events, place, day)
  }
}

pub proof fn quiet_days_pass(stock: Stock, events: [Event], from: Date, to: Date) {
  require is_morning(stock, events, from) and from <= to
  require every event in events { event.day < from or event.day >= to }
  claim is_morning(stock, events, to)
  decreases to.day_number() - from.day_number()

  if from < to and to.plus_days(-1) is some(eve) {
    quiet_days_pass(stock, events, from, eve)
    prove every place: Place {
      net_change(events, place, to) == net_change(events, place, eve)
    }
  }
}

pub proof fn short_since_every_count(stock: Stock, events: [Event], today: [Event], day: Date) {
  require is_morning(stock, events, day), is_day_of(today, events, day)
  claim every store: Text {
    if stock.units_with_missing(store) + change_by(today, :store(store)) < 0 {
      ends_short(events, :store(store), day)
    }
  }
}

// The events have just the item's moves and counts.
pub spec fn are_from(events: [Event], item: Text, records: Records) -> Bool {
  (every account: Account {
    if account.item == item {
      net_change(events, account.place, account.day) == account.balance(records)
    }
  })
    and (every event in events {
      if event.action is :count(count) {
        event.day == count.counted and count.item == item and records.counts.has(count)
      }
    })
    and every count in records.counts {
      if count.item == item {
        any event in events { event.action == :count(count) }
      }
    }
}

pub proof fn holds_the_balance(events: [Event], account: Account, records: Records) {
  require are_from(events, account.item, records), has_one_count_a_day(records.counts)
  claim units_held(events, account.place, account.day) == account.corrected_balance(records)
  decreases account.day.day_number() + 1_000_000

  if account.day.plus_days(-1) is some(eve) {
    holds_the_balance(events, Account { ..account, day: eve }, records)
  }
}
