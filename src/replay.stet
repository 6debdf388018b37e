// Reconstructs an item's stock by playing its events in order, a day at a time.
part one_day, lemmas/one_day, lemmas/replay

import time { Date }
import ./counts { cover_shortfalls, take_counts }
import ./event_balances {
  counts_agree, day_passes, ends_short, has_had_day, holds_its_units, is_day_of, is_morning,
  nothing_yet, quiet_days_pass, same_morning, short_since_every_count, store_has_had_day,
  units_held,
}
import ./problem { Kind, Problem }
import ./protection { Cut }
import ./records { Lot, Quantity, SupplierReturn }
import ./round_trips { changes }
import ./routes { Routes }
import ./stock { Place, Stock, send_back }
import ./timeline { Event, Move, change_by, is_chronological, net_change, times_bought, times_cut }
import ./tracer { Tracer }
import ./waiting_moves { make_waiting_moves }

// Returns the stock at the start of `day`, just after any cuts on that day.
pub fn replay(item: Str, events: [Event], routes: Routes, day: Date) -> Stock {
  proved require is_chronological(events) and every event in events { event.is_sound() }
  proved require counts_agree(events)

  // Each move, purchase, count and cut that's due has been played once, and no later one has.
  claim if succeeds {
    every place: Place {
      place is :missing(_) or result.units_at(place) == units_held(events, place, day)
    }
  }

  claim if succeeds {
    every lot: Lot {
      result.lots.count_of(lot) == if lot.bought < day { times_bought(events, lot) } else { 0 }
    }
  }

  claim if succeeds {
    every cut: Cut {
      result.cuts.count_of(cut) == if cut.day <= day { times_cut(events, cut) } else { 0 }
    }
  }

  // Lots leave a place in the order of their numbers, which is the order that they were bought in.
  claim if succeeds { is_earliest_first(result.lots) }

  // A cut finds in each place what the events of the days before it left there.
  claim before Stock.apply(stock, cut) {
    every place: Place {
      place is :missing(_) or stock.units_at(place) == units_held(events, place, cut.day)
    }
  }

  // It fails only for a store that ends a day below zero, and names that store and day.
  claim if fails Problem(problem) {
    problem.reason is :too_few(store, short_of, short_on, _)
      and short_of == item
      and ends_short(events, :store(store), short_on)
  }

  var state = Replay { item, tracer: Tracer(routes), stock: Stock(recalled_lots(events)) }
  spec empty = state.stock
  spec var done = 0
  spec var morning = if events.first() is some(first) and first.day < day { first.day } else { day }
  proof nothing_yet(state.stock, events, morning)
  days = events.chunks_by(event => event.day)
  for at, today in days {
    invariant 0 <= done <= events.size
      and events[done..].chunks_by(event => event.day) == days[at..]
    invariant morning <= day and splits_at(events, done, morning)
    invariant is_morning(state.stock, events, morning)
    invariant has_bought_and_cut(events[..done], empty, state.stock)
    invariant state.stock.lots == purchases(events[..done])
    invariant state.item == item and are_recalled(events, state.stock.recalled)

    spec end = done + today.size
    prove events[done..end] == today
    prove every event in today { event.day == today[0].day }
    prove end == events.size or events[end].day != today[0].day
    proof next_day_is_whole(events, done, end, morning)
    if today[0].day > day { break }
    proof quiet_days_pass(state.stock, events, morning, today[0].day)
    spec morning = today[0].day

    cuts = today.partition_point(event => event.phase == :cut)
    proof cuts_come_first(today, cuts)
    spec before_cuts = state.stock
    proof holds_its_units(before_cuts, events, morning)
    state.apply_cuts(today[..cuts])
    proof same_morning(before_cuts, state.stock, events, morning)
    prove events[..done + cuts] == events[..done] + today[..cuts]
    proof played_in_turn(events[..done], today[..cuts], empty, before_cuts, state.stock)
    spec start = done
    spec done += cuts
    prove events[done..end] == today[cuts..]
    prove events[start..done] == today[..cuts]
    proof up_to_the_cuts(events, start, done, end, morning)
    if today[0].day == day { break }

    spec after_cuts = state.stock
    proof rest_of_the_day(events, done, end, morning, day)
    proof short_since_every_count(after_cuts, events, today[cuts..], morning)
    state.play_rest_of_day(today[cuts..])
    proof day_passes(events, today[cuts..], morning, after_cuts, state.stock)
    prove events[..end] == events[..done] + today[cuts..]
    proof played_in_turn(events[..done], today[cuts..], empty, after_cuts, state.stock)
    spec done = end
    spec morning = morning.plus_days(1) else day
  }

  prove every event in events[..done] { is_due(event, day) }
  prove every event in events[done..] { not is_due(event, day) }
  prove is_morning(state.stock, events, day) by {
    if morning < day { quiet_days_pass(state.stock, events, morning, day) }
  }

  proof holds_its_units(state.stock, events, day)
  proof only_the_due_count(events, done, day)
  proof bought_in_order(events[..done])
  take state.stock
}

fn recalled_lots(events: [Event]) -> Set<Text> {
  claim are_recalled(events, result)

  var lots = Set<Text>()
  for event in events {
    if event.action is :send_back(sent) { lots.add(sent.lot) }
  }

  lots
}

// Each lot that these events send back is in the set.
spec fn are_recalled(events: [Event], recalled: Set<Text>) -> Bool {
  every event in events {
    if event.action is :send_back(sent) { recalled.has(sent.lot) }
  }
}

spec fn is_earliest_first(lots: [Lot]) -> Bool {
  every later, b in lots {
    every a in lots[..later] { (a.bought, a.id) <= (b.bought, b.id) }
  }
}
