// Reconstructs an item's stock by playing its events in order.
import time { Date }
import ./miscounts { cover_shortfalls }
import ./problem { Kind, Problem }
import ./protection { Cut }
import ./records { Lot, SupplierReturn }
import ./round_trips { changes, without_round_trips }
import ./send_back { send_back }
import ./stock { Place, Stock }
import ./timeline { Event, Move, is_in_order, net_change, times_bought, times_cut }

type Replay { item: Str, stock: Stock, lots: Map<Text, BoughtLot> = Map() }
  // No later cut can find more of a lot than the retailer kept. `kept` is only negative if more
  // went back than was bought, which `validate` refuses.
  claim every _, lot in @lots {
    lot.number < @stock.lots.size and (lot.kept < 0 or @stock.units_left(lot.number) <= lot.kept)
  }

// A lot's position in the stock, and how many of its units haven't gone back to the supplier.
type BoughtLot { number: Size, kept: Int }

// Returns the stock at the start of `day`, just after any cuts on that day.
pub fn replay(item: Str, events: [Event], day: Date) -> Stock {
  proved require is_in_order(events) and every event in events { event.is_sound() }

  // Each move, purchase and cut that's due has been played once, and no later one has.
  claim if succeeds {
    every place: Place { result.units_at(place) == net_change(events, place, day) }
  }

  claim if succeeds {
    every lot: Lot {
      result.lots.count_of(lot) == if lot.bought < day { times_bought(events, lot) } else { 0 }
    }
  }

  claim if succeeds {
    every cut: Cut {
      result.cuts.count_of(cut) == if cut.day <= day { times_cut(events, cut) } else { 0 }
    }
  }

  // Lots leave a place in the order of their numbers, which is the order that they were bought in.
  claim if succeeds { is_earliest_first(result.lots) }

  // A cut finds in each place what the events of the days before it left there.
  claim before Stock.apply(stock, cut) {
    every place: Place { stock.units_at(place) == net_change(events, place, cut.day) }
  }

  // It fails only for a store that ends a day below zero, and names that store and day.
  claim if fails Problem(problem) {
    problem.reason is :too_few(store, short_of, short_on, _)
      and short_of == item
      and short_on.plus_days(1) is some(morning)
      and net_change(events, :store(store), morning) < 0
  }

  var state = Replay { item, stock: Stock() }
  for today in events.chunks_by(event => event.day) {
    if today[0].day > day { break }
    cuts = today.partition_point(event => event.phase == :cut)
    state.play(today[..cuts])
    if today[0].day == day { break }
    state.play_day(today[cuts..])
  }

  take state.stock
}

spec fn is_earliest_first(lots: [Lot]) -> Bool {
  every later, b in lots {
    every a in lots[..later] { (a.bought, a.id) <= (b.bought, b.id) }
  }
}

spec fn purchases(events: [Event]) -> [Lot] {
  events.flat_map(event => if event.action is :buy(lot) { [lot] } else { [] })
}

spec fn is_due(event: Event, day: Date) -> Bool {
  event.day < day or (event.day == day and event.phase == :cut)
}

// The stock has had all these events, apart from the moves that are still waiting.
spec fn has_played(events: [Event], before: Stock, after: Stock, waiting: [Move]) -> Bool {
  (every place: Place {
    after.units_at(place) + changes(waiting, place)
      == before.units_at(place) + events.sum(event => event.action.change_at(place))
  })
    and (every lot: Lot {
      after.lots.count_of(lot) == before.lots.count_of(lot) + times_bought(events, lot)
    })
    and every cut: Cut {
      after.cuts.count_of(cut) == before.cuts.count_of(cut) + times_cut(events, cut)
    }
}

// The problem names a store that these events of one day, all taken together, leave below zero.
spec fn is_overdrawn(problem: Problem, item: Str, before: Stock, batch: [Event]) -> Bool {
  problem.reason is :too_few(store, short_of, day, _)
    and short_of == item
    and batch.first() is some(first)
    and day == first.day
    and before.units_at(:store(store)) + batch.sum(event => event.action.change_at(:store(store)))
      < 0
}

// Plays the events that follow a day's cuts.
fn Replay.play_day(edit self, events: [Event]) {
  cover_shortfalls(edit @stock, events)
  for batch in events.chunks_by(event => event.phase) { @play(batch) }
  for event in events {
    if event.action is :count(count) { @stock.correct(count) }
  }
}

// Plays the events of one phase of a day. A move that's short of units waits for the others, since
// goods may pass through several stores in a day, or leave one and come back.
fn Replay.play(edit self, batch: [Event]) {
  proved require every event in batch {
    event.is_sound() and event.day == batch[0].day and event.phase == batch[0].phase
  }

  claim @item == old @item
  claim if fails Problem(problem) { is_overdrawn(problem, old @item, old @stock, batch) }
  claim if succeeds { has_played(batch, old @stock, @stock, []) }
  claim if succeeds { @stock.lots == old @stock.lots + purchases(batch) }
  claim before Stock.apply(stock, cut) {
    (any event in batch { event.action == :cut(cut) })
      and if batch.all(event => event.action is :cut(_)) {
        every place: Place { stock.units_at(place) == (old @stock).units_at(place) }
      }
  }

  var waiting = List<Move>()
  for at, event in batch {
    invariant has_played(batch[..at], old @stock, @stock, waiting)
    invariant @stock.lots == old @stock.lots + purchases(batch[..at])
    invariant @item == old @item
    invariant batch.size == 0 or batch[0].phase != :supplier_return or waiting.is_empty()
    invariant if batch.all(each => each.action is :cut(_)) {
      every place: Place { @stock.units_at(place) == (old @stock).units_at(place) }
    }

    prove if event.action is :send_back(sent) {
      store = Place.store(sent.store)
      (old @stock).units_at(store) + batch.sum(each => each.action.change_at(store))
        <= @stock.units_at(store) - sent.units
    } by {
      if event.action is :send_back(sent) {
        store = Place.store(sent.store)
        prove every each in batch[at + 1..] { each.action.change_at(store) <= 0 }
        prove batch[at + 1..].sum(each => each.action.change_at(store)) <= 0
      }
    }

    match event.action {
      :cut(cut) => @stock.apply(cut)
      :buy(lot) => @buy(lot)
      :move(move) => if not @try_move(move) { waiting.push(move) }
      :send_back(sent) => @send_back(sent)
      :count(_) => {}  // `play_day` ends with these.
    }
  }

  if waiting.is_empty() { return }
  waiting = @settle(waiting)
  waiting = @settle(without_round_trips(waiting))
  if waiting.is_empty() { return }

  // A store that's still waiting for goods may only be short because another one is.
  awaiting = Set.of(waiting.map(move => move.to))
  short = waiting.first_where(move => not awaiting.has(move.from)) else panic("no loop is left")
  prove every move in waiting { move.to != short.from }
  prove changes(waiting, short.from) <= -short.units
  fail @shortage(short.kind, short.id, short.from, batch[0].day)
}

// Retries the moves until none of the rest can be made, and returns those.
fn Replay.settle(edit self, take moves: List<Move>) -> List<Move> {
  proved require every move in moves { move.from != :gone }
  claim every move in result {
    move.from != :gone and @stock.units_at(move.from) < move.units
  }

  claim @item == old @item and @stock.lots == old @stock.lots and @stock.cuts == old @stock.cuts
  claim every place: Place {
    @stock.units_at(place) + changes(result, place)
      == (old @stock).units_at(place) + changes(old moves, place)
  }

  var waiting = take moves
  loop {
    before = waiting.size
    waiting = @retry(waiting)
    if waiting.size == before { return waiting }
  }
}

// Makes the moves that it can, and returns the others.
fn Replay.retry(edit self, take moves: List<Move>) -> List<Move> {
  proved require every move in moves { move.from != :gone }
  claim every move in result { move.from != :gone }
  claim result.size <= (old moves).size and @item == old @item
  claim if result.size == (old moves).size {
    every move in result { @stock.units_at(move.from) < move.units }
  }

  claim @stock.lots == old @stock.lots and @stock.cuts == old @stock.cuts
  claim every place: Place {
    @stock.units_at(place) + changes(result, place)
      == (old @stock).units_at(place) + changes(old moves, place)
  }

  var waiting = List<Move>()
  for move in take moves {
    if not @try_move(move) { waiting.push(move) }
  }

  waiting
}

fn Replay.buy(edit self, lot: Lot) {
  claim @lots[lot.id].kept == lot.units and @stock.lots[@lots[lot.id].number] == lot

  @lots[lot.id] = BoughtLot { number: @stock.lots.size, kept: lot.units }
  @stock.buy(lot)
}

fn Replay.try_move(edit self, move: Move) -> Bool {
  proved require move.from != :gone

  @stock.move(move.from, move.to, move.units)
}

fn Replay.send_back(edit self, sent: SupplierReturn) {
  claim if succeeds {
    @lots[sent.lot].kept == (old @lots)[sent.lot].kept - sent.units
  }

  edit lot = @lots.get(sent.lot) else panic("valid records return only lots that were bought")
  kept = lot.kept - sent.units
  if not send_back(edit @stock, :store(sent.store), lot.number, sent.units, kept) {
    fail @shortage(:supplier_return, sent.id, :store(sent.store), sent.shipped)
  }

  lot.kept = kept
}

fn Replay.shortage(self, kind: Kind, id: Str, place: Place, day: Date) -> Problem {
  :store(store) = place else panic("valid records never overdraw a truck or a customer")
  Problem { kind, id, reason: :too_few(store, @item, day, @stock.units_at(place)) }
}

proof fn played_in_turn(first: [Event], second: [Event], start: Stock, middle: Stock, end: Stock) {
  require has_played(first, start, middle, []), has_played(second, middle, end, [])
  claim has_played(first + second, start, end, [])
}

proof fn only_earlier_days_move(events: [Event], done: Int, day: Date) {
  require 0 <= done <= events.size and every event in events { event.is_sound() }
  require every event in events[..done] { is_due(event, day) }
  require every event in events[done..] { event.day >= day }
  claim every place: Place {
    net_change(events, place, day) == events[..done].sum(event => event.action.change_at(place))
  }
}

proof fn only_the_due_count(events: [Event], done: Int, day: Date) {
  require 0 <= done <= events.size and every event in events { event.is_sound() }
  require every event in events[..done] { is_due(event, day) }
  require every event in events[done..] { not is_due(event, day) }
  claim every lot: Lot {
    times_bought(events[..done], lot)
      == if lot.bought < day { times_bought(events, lot) } else { 0 }
  }

  claim every cut: Cut {
    times_cut(events[..done], cut) == if cut.day <= day { times_cut(events, cut) } else { 0 }
  }
}

proof fn bought_in_order(events: [Event]) {
  require is_in_order(events) and every event in events { event.is_sound() }
  claim is_earliest_first(purchases(events))
  claim every lot in purchases(events) {
    any event in events { event.action == :buy(lot) }
  }

  if events.size > 0 { bought_in_order(events[..events.size - 1]) }
}

// A store that one part of a day leaves below zero gets nothing more that day.
proof fn stays_short(events: [Event], start: Int, end: Int, store: Text, until: Date) {
  require is_in_order(events) and every event in events { event.is_sound() }
  require 0 <= start < end <= events.size
  require every event in events[start..end] {
    (event.day, event.phase) == (events[start].day, events[start].phase) and is_due(event, until)
  }

  require end == events.size
    or (events[end].day, events[end].phase) != (events[start].day, events[start].phase)
  require events[..start].sum(event => event.action.change_at(:store(store))) >= 0
  require events[..start].sum(event => event.action.change_at(:store(store)))
      + events[start..end].sum(event => event.action.change_at(:store(store)))
    < 0
  claim events[start].day.plus_days(1) is some(morning)
    and net_change(events, :store(store), morning) < 0

  (day, phase, place) = (events[start].day, events[start].phase, Place.store(store))
  prove any event in events[start..end] { event.action.change_at(place) < 0 }
  prove phase is not :cut | :purchase | :arrival
  prove day < until
  prove day.plus_days(1) is not none
  if day.plus_days(1) is some(morning) {
    prove every other: Date { (other < morning) == (other <= day) }
    prove every event in events[..end] { event.day < morning }
    prove every event in events[end..] {
      event.day >= morning or event.action.change_at(place) <= 0
    }

    prove net_change(events[..end], place, morning)
      == events[..end].sum(event => event.action.change_at(place))
    prove net_change(events[end..], place, morning) <= 0
    prove net_change(events, place, morning)
      == net_change(events[..end], place, morning) + net_change(events[end..], place, morning)
  }
}
