// Reconstructs an item's stock by playing its events in order.
import time { Date }
import ./counts { cover_shortfalls, take_counts }
import ./event_balances {
  counts_agree, day_passes, ends_short, has_had_day, holds_its_units, is_day_of, is_morning,
  nothing_yet, quiet_days_pass, same_morning, short_since_every_count, store_has_had_day,
  units_held,
}
import ./problem { Kind, Problem }
import ./protection { Cut }
import ./records { Lot, Quantity, SupplierReturn }
import ./round_trips { changes }
import ./routes { Routes }
import ./stock { Place, Stock, send_back }
import ./timeline { Event, Move, change_by, is_chronological, net_change, times_bought, times_cut }
import ./tracer { Tracer }
import ./waiting_moves { make_waiting_moves }

type Replay { item: Str, tracer: Tracer, stock: Stock, lots: Map<Text, BoughtLot> = Map() }
  // No later cut can find more of a lot than the retailer kept.
  claim every id, lot in @lots {
    lot.number < @stock.lots.size
      and @stock.lots[lot.number].id == id
      and @stock.units_left(lot.number) <= lot.kept
  }

// A lot's position in the stock, and how many of its units haven't gone back to the supplier.
type BoughtLot { number: Size, kept: Quantity }

// Returns the stock at the start of `day`, just after any cuts on that day.
pub fn replay(item: Str, events: [Event], routes: Routes, day: Date) -> Stock {
  proved require is_chronological(events) and every event in events { event.is_sound() }
  proved require counts_agree(events)

  // Each move, purchase, count and cut that's due has been played once, and no later one has.
  claim if succeeds {
    every place: Place {
      place is :missing(_) or result.units_at(place) == units_held(events, place, day)
    }
  }

  claim if succeeds {
    every lot: Lot {
      result.lots.count_of(lot) == if lot.bought < day { times_bought(events, lot) } else { 0 }
    }
  }

  claim if succeeds {
    every cut: Cut {
      result.cuts.count_of(cut) == if cut.day <= day { times_cut(events, cut) } else { 0 }
    }
  }

  // Lots leave a place in the order of their numbers, which is the order that they were bought in.
  claim if succeeds { is_earliest_first(result.lots) }

  // A cut finds in each place what the events of the days before it left there.
  claim before Stock.apply(stock, cut) {
    every place: Place {
      place is :missing(_) or stock.units_at(place) == units_held(events, place, cut.day)
    }
  }

  // It fails only for a store that ends a day below zero, and names that store and day.
  claim if fails Problem(problem) {
    problem.reason is :too_few(store, short_of, short_on, _)
      and short_of == item
      and ends_short(events, :store(store), short_on)
  }

  var state = Replay { item, tracer: Tracer(routes), stock: Stock(recalled_lots(events)) }
  spec empty = state.stock
  spec var done = 0
  spec var morning = if events.first() is some(first) and first.day < day { first.day } else { day }
  proof nothing_yet(state.stock, events, morning)
  days = events.chunks_by(event => event.day)
  for at, today in days {
    invariant 0 <= done <= events.size
      and events[done..].chunks_by(event => event.day) == days[at..]
    invariant morning <= day and splits_at(events, done, morning)
    invariant is_morning(state.stock, events, morning)
    invariant has_bought_and_cut(events[..done], empty, state.stock)
    invariant state.stock.lots == purchases(events[..done])
    invariant state.item == item and are_recalled(events, state.stock.recalled)

    spec end = done + today.size
    prove events[done..end] == today
    prove every event in today { event.day == today[0].day }
    prove end == events.size or events[end].day != today[0].day
    proof one_day(events, done, end, morning)
    if today[0].day > day { break }
    proof quiet_days_pass(state.stock, events, morning, today[0].day)
    spec morning = today[0].day

    cuts = today.partition_point(event => event.phase == :cut)
    proof cuts_come_first(today, cuts)
    spec before_cuts = state.stock
    proof holds_its_units(before_cuts, events, morning)
    state.apply_cuts(today[..cuts])
    proof same_morning(before_cuts, state.stock, events, morning)
    prove events[..done + cuts] == events[..done] + today[..cuts]
    proof played_in_turn(events[..done], today[..cuts], empty, before_cuts, state.stock)
    spec start = done
    spec done += cuts
    prove events[done..end] == today[cuts..]
    prove events[start..done] == today[..cuts]
    proof up_to_the_cuts(events, start, done, end, morning)
    if today[0].day == day { break }

    spec after_cuts = state.stock
    proof rest_of_the_day(events, done, end, morning, day)
    proof short_since_every_count(after_cuts, events, today[cuts..], morning)
    state.play_rest_of_day(today[cuts..])
    proof day_passes(events, today[cuts..], morning, after_cuts, state.stock)
    prove events[..end] == events[..done] + today[cuts..]
    proof played_in_turn(events[..done], today[cuts..], empty, after_cuts, state.stock)
    spec done = end
    spec morning = morning.plus_days(1) else day
  }

  prove every event in events[..done] { is_due(event, day) }
  prove every event in events[done..] { not is_due(event, day) }
  prove is_morning(state.stock, events, day) by {
    if morning < day { quiet_days_pass(state.stock, events, morning, day) }
  }

  proof holds_its_units(state.stock, events, day)
  proof only_the_due_count(events, done, day)
  proof bought_in_order(events[..done])
  take state.stock
}

fn recalled_lots(events: [Event]) -> Set<Text> {
  claim are_recalled(events, result)

  var lots = Set<Text>()
  for event in events {
    if event.action is :send_back(sent) { lots.add(sent.lot) }
  }

  lots
}

// Each lot that these events send back is in the set.
spec fn are_recalled(events: [Event], recalled: Set<Text>) -> Bool {
  every event in events {
    if event.action is :send_back(sent) { recalled.has(sent.lot) }
  }
}

// The first `done` events are those before this day.
spec fn splits_at(events: [Event], done: Int, day: Date) -> Bool {
  0 <= done <= events.size
    and (every event in events[..done] { event.day < day })
    and every event in events[done..] { event.day >= day }
}

spec fn is_earliest_first(lots: [Lot]) -> Bool {
  every later, b in lots {
    every a in lots[..later] { (a.bought, a.id) <= (b.bought, b.id) }
  }
}

spec fn purchases(events: [Event]) -> [Lot] {
  events.flat_map(event => if event.action is :buy(lot) { [lot] } else { [] })
}

spec fn is_due(event: Event, day: Date) -> Bool {
  event.day < day or (event.day == day and event.phase == :cut)
}

// The stock has had all these events, apart from the moves that are still waiting.
spec fn has_played(events: [Event], before: Stock, after: Stock, waiting: [Move]) -> Bool {
  (every place: Place {
    after.units_at(place) + changes(waiting, place)
      == before.units_at(place) + change_by(events, place)
  }) and has_bought_and_cut(events, before, after)
}

spec fn has_bought_and_cut(events: [Event], before: Stock, after: Stock) -> Bool {
  (every lot: Lot {
    after.lots.count_of(lot) == before.lots.count_of(lot) + times_bought(events, lot)
  })
    and every cut: Cut {
      after.cuts.count_of(cut) == before.cuts.count_of(cut) + times_cut(events, cut)
    }
}

// The problem names a store that these events of one day, all taken together, leave below zero.
spec fn is_overdrawn(problem: Problem, item: Str, before: Stock, batch: [Event]) -> Bool {
  problem.reason is :too_few(store, short_of, day, _)
    and short_of == item
    and batch.first() is some(first)
    and day == first.day
    and before.units_at(:store(store)) + change_by(batch, :store(store)) < 0
}

fn Replay.apply_cuts(edit self, events: [Event]) {
  proved require every event in events { event.action is :cut(_) }
  claim @item == old @item and @stock.lots == old @stock.lots + purchases(events)
  claim has_bought_and_cut(events, old @stock, @stock)
  claim every place: Place { @stock.units_at(place) == (old @stock).units_at(place) }
  claim before Stock.apply(stock, cut) {
    (any event in events { event.action == :cut(cut) })
      and every place: Place { stock.units_at(place) == (old @stock).units_at(place) }
  }

  for at, event in events {
    invariant @item == old @item and @stock.lots == old @stock.lots + purchases(events[..at])
    invariant has_bought_and_cut(events[..at], old @stock, @stock)
    invariant every place: Place { @stock.units_at(place) == (old @stock).units_at(place) }

    if event.action is :cut(cut) { @stock.apply(cut) }
  }
}

// Plays all that follows a day's cuts: it brings back the missing units that the day needs, moves
// the goods, and then takes the counts.
fn Replay.play_rest_of_day(edit self, events: [Event]) {
  proved require are_recalled(events, @stock.recalled)
  proved require is_chronological(events) and counts_agree(events)
  proved require every event in events {
    event.is_sound() and event.day == events[0].day and event.phase != :cut
  }

  claim @item == old @item
  claim if succeeds { has_had_day(events, old @stock, @stock) }
  claim if succeeds { has_bought_and_cut(events, old @stock, @stock) }
  claim if succeeds { @stock.lots == old @stock.lots + purchases(events) }

  // The store would be short even with all of its missing units.
  claim if fails Problem(problem) {
    problem.reason is :too_few(store, item, day, _)
      and item == old @item
      and events.first() is some(first)
      and day == first.day
      and (old @stock).units_with_missing(store) + change_by(events, :store(store)) < 0
  }

  cover_shortfalls(edit @stock, events)
  proof none_goes_missing(events)
  @play_each_phase(events)
  take_counts(edit @stock, events)
  prove every store: Text { store_has_had_day(events, old @stock, @stock, store) }
}

// Buys, moves and sends back a day's goods, one phase after another.
fn Replay.play_each_phase(edit self, events: [Event]) {
  proved require are_recalled(events, @stock.recalled)
  proved require is_chronological(events)
  proved require every event in events {
    event.is_sound() and event.day == events[0].day and event.phase != :cut
  }

  claim @item == old @item
  claim if fails Problem(problem) { is_overdrawn(problem, old @item, old @stock, events) }
  claim if succeeds { has_played(events, old @stock, @stock, []) }
  claim if succeeds { @stock.lots == old @stock.lots + purchases(events) }

  spec var done = 0
  batches = events.chunks_by(event => event.phase)
  for at, batch in batches {
    invariant 0 <= done <= events.size
      and events[done..].chunks_by(event => event.phase) == batches[at..]
    invariant has_played(events[..done], old @stock, @stock, [])
    invariant @stock.lots == old @stock.lots + purchases(events[..done])
    invariant @item == old @item

    spec end = done + batch.size
    prove events[done..end] == batch
    prove every event in batch {
      event.is_sound() and event.day == events[0].day and event.phase == batch[0].phase
    }

    prove end == events.size or events[end].phase != events[done].phase
    prove events[..end] == events[..done] + batch
    proof stays_short(events, done, end)
    spec earlier = @stock
    @play_phase(batch)
    proof moved_in_turn(events[..done], batch, old @stock, earlier, @stock)
    spec done = end
  }
}

// Plays the events of one phase of a day. A move that's short of units waits for the others.
fn Replay.play_phase(edit self, batch: [Event]) {
  proved require are_recalled(batch, @stock.recalled)
  proved require every event in batch {
    event.is_sound()
      and event.day == batch[0].day
      and event.phase == batch[0].phase
      and event.phase != :cut
  }

  claim @item == old @item
  claim if fails Problem(problem) { is_overdrawn(problem, old @item, old @stock, batch) }
  claim if succeeds { has_played(batch, old @stock, @stock, []) }
  claim if succeeds { @stock.lots == old @stock.lots + purchases(batch) }

  var waiting = List<Move>()
  for at, event in batch {
    invariant has_played(batch[..at], old @stock, @stock, waiting)
    invariant @stock.lots == old @stock.lots + purchases(batch[..at])
    invariant @item == old @item
    invariant batch.size == 0 or batch[0].phase != :supplier_return or waiting.is_empty()

    prove if event.action is :send_back(sent) {
      store = Place.store(sent.store)
      (old @stock).units_at(store) + change_by(batch, store) <= @stock.units_at(store) - sent.units
    } by {
      if event.action is :send_back(sent) {
        store = Place.store(sent.store)
        prove every each in batch[at + 1..] { each.action.change_at(store) <= 0 }
        prove change_by(batch[at + 1..], store) <= 0
      }
    }

    spec earlier = @stock
    spec waited = waiting
    match event.action {
      :buy(lot) => @buy(lot)
      :move(move) => if not @try_move(move) { waiting.push(move) }
      :send_back(sent) => @send_back(sent)
      :cut(_) | :count(_) => {}  // These start and end a day, and have their own steps.
    }

    // Each event changes the stock, or else waits to.
    prove every place: Place {
      @stock.units_at(place) + changes(waiting, place)
        == earlier.units_at(place) + changes(waited, place) + event.action.change_at(place)
    }

    proof one_more_played(batch, at, old @stock, earlier, @stock, waited, waiting)
  }

  if waiting.is_empty() { return }
  if make_waiting_moves(edit @stock, waiting) is some(short) {
    fail @shortage(short.kind, short.id, short.from, batch[0].day)
  }
}

fn Replay.buy(edit self, lot: Lot) {
  claim @lots[lot.id].kept == lot.units and @stock.lots[@lots[lot.id].number] == lot

  @lots[lot.id] = BoughtLot { number: @stock.lots.size, kept: lot.units }
  @stock.buy(lot)
}

fn Replay.try_move(edit self, move: Move) -> Bool {
  proved require move.from != :gone

  @stock.move(move.from, move.to, move.units)
}

fn Replay.send_back(edit self, sent: SupplierReturn) {
  proved require @stock.recalled.has(sent.lot)
  claim if succeeds {
    @lots[sent.lot].kept == (old @lots)[sent.lot].kept - sent.units
  }

  edit lot = @lots.get(sent.lot) else panic("valid records return only lots that were bought")
  kept = lot.kept - sent.units
  if not send_back(
    edit @stock,
    :store(sent.store),
    lot.number,
    sent.units,
    kept,
    edit @tracer,
    sent.shipped,
  ) {
    fail @shortage(:supplier_return, sent.id, :store(sent.store), sent.shipped)
  }

  lot.kept = kept
}

fn Replay.shortage(self, kind: Kind, id: Str, place: Place, day: Date) -> Problem {
  :store(store) = place else panic("valid records never overdraw a truck or a customer")
  Problem { kind, id, reason: :too_few(store, @item, day, @stock.units_at(place)) }
}

proof fn played_in_turn(first: [Event], second: [Event], start: Stock, middle: Stock, end: Stock) {
  require has_bought_and_cut(first, start, middle), has_bought_and_cut(second, middle, end)
  claim has_bought_and_cut(first + second, start, end)
}

proof fn moved_in_turn(first: [Event], second: [Event], start: Stock, middle: Stock, end: Stock) {
  require has_played(first, start, middle, []), has_played(second, middle, end, [])
  claim has_played(first + second, start, end, [])
}

proof fn one_more_played(
  batch: [Event],
  at: Int,
  start: Stock,
  middle: Stock,
  end: Stock,
  waited: [Move],
  waiting: [Move],
) {
  require 0 <= at < batch.size and has_played(batch[..at], start, middle, waited)
  require has_bought_and_cut([batch[at]], middle, end)
  require every place: Place {
    end.units_at(place) + changes(waiting, place)
      == middle.units_at(place) + changes(waited, place) + batch[at].action.change_at(place)
  }

  claim has_played(batch[..at + 1], start, end, waiting)
}

proof fn none_goes_missing(events: [Event]) {
  require every event in events { event.is_sound() }
  claim every store: Text { change_by(events, :missing(store)) == 0 }
}

proof fn one_day(events: [Event], start: Int, end: Int, morning: Date) {
  require is_chronological(events)
    and counts_agree(events)
    and every event in events { event.is_sound() }
  require splits_at(events, start, morning) and start < end <= events.size
  require every event in events[start..end] { event.day == events[start].day }
  require end == events.size or events[end].day != events[start].day
  claim morning <= events[start].day and splits_at(events, start, events[start].day)
  claim every event in events { event.day < morning or event.day >= events[start].day }
  claim every event in events[end..] { event.day > events[start].day }
  claim is_chronological(events[start..end]) and counts_agree(events[start..end])
  claim every event in events[start..end] { event.is_sound() }
}

proof fn cuts_come_first(today: [Event], cuts: Int) {
  require is_chronological(today) and counts_agree(today)
  require every event in today { event.is_sound() and event.day == today[0].day }
  require cuts == today.partition_point(event => event.phase == :cut)
  claim every event in today[..cuts] {
    event.is_sound()
      and event.day == today[0].day
      and event.phase == :cut
      and event.action is :cut(_)
  }

  claim every event in today[cuts..] {
    event.is_sound() and event.day == today[0].day and event.phase != :cut
  }

  claim is_chronological(today[cuts..]) and counts_agree(today[cuts..])
}

proof fn up_to_the_cuts(events: [Event], start: Int, done: Int, end: Int, day: Date) {
  require splits_at(events, start, day) and start <= done <= end <= events.size
  require every event in events[start..done] { event.day == day and event.phase == :cut }
  require every event in events[done..end] { event.day == day and event.phase != :cut }
  require every event in events[end..] { event.day > day }
  claim every event in events[..done] { is_due(event, day) }
  claim every event in events[done..] { not is_due(event, day) }
}

proof fn rest_of_the_day(events: [Event], start: Int, end: Int, day: Date, until: Date) {
  require 0 <= start <= end <= events.size and day < until
  require every event in events { event.is_sound() }
  require every event in events[..start] { is_due(event, day) }
  require every event in events[start..end] { event.day == day }
  require every event in events[end..] { event.day > day }
  claim is_day_of(events[start..end], events, day)
  claim day.plus_days(1) is some(morning) and morning <= until and splits_at(events, end, morning)

  prove day.plus_days(1) is not none

  if day.plus_days(1) is some(morning) {
    prove every other: Date { (other < morning) == (other <= day) }
    only_earlier_days_move(events, start, day)
    only_earlier_days_move(events, end, morning)
    prove events[..end] == events[..start] + events[start..end]
  }
}

proof fn only_earlier_days_move(events: [Event], done: Int, day: Date) {
  require 0 <= done <= events.size and every event in events { event.is_sound() }
  require every event in events[..done] { is_due(event, day) }
  require every event in events[done..] { event.day >= day }
  claim every place: Place {
    net_change(events, place, day) == change_by(events[..done], place)
  }
}

proof fn only_the_due_count(events: [Event], done: Int, day: Date) {
  require 0 <= done <= events.size and every event in events { event.is_sound() }
  require every event in events[..done] { is_due(event, day) }
  require every event in events[done..] { not is_due(event, day) }
  claim every lot: Lot {
    times_bought(events[..done], lot)
      == if lot.bought < day { times_bought(events, lot) } else { 0 }
  }

  claim every cut: Cut {
    times_cut(events[..done], cut) == if cut.day <= day { times_cut(events, cut) } else { 0 }
  }
}

proof fn bought_in_order(events: [Event]) {
  require is_chronological(events) and every event in events { event.is_sound() }
  claim is_earliest_first(purchases(events))
  claim every lot in purchases(events) {
    any event in events { event.action == :buy(lot) }
  }

  if events.size > 0 { bought_in_order(events[..events.size - 1]) }
}

// A store that loses units in one part of a day gets nothing more that day.
proof fn stays_short(events: [Event], start: Int, end: Int) {
  require is_chronological(events)
  require every event in events { event.is_sound() and event.day == events[0].day }
  require 0 <= start < end <= events.size
  require every event in events[start..end] { event.phase == events[start].phase }
  require end == events.size or events[end].phase != events[start].phase
  claim every store: Text {
    place = Place.store(store)
    if change_by(events[start..end], place) < 0 {
      change_by(events, place)
        <= change_by(events[..start], place) + change_by(events[start..end], place)
    }
  } by {
    place = Place.store(store)
    if change_by(events[start..end], place) < 0 {
      prove any event in events[start..end] { event.action.change_at(place) < 0 }
      prove every event in events[end..] { event.action.change_at(place) <= 0 }
    }
  }
}
