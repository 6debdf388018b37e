// Turns records into what happened to each item, in the order that it happened.
import time { Date }
import ./event_balances { are_from, counts_agree, ends_short, holds_the_balance, units_held }
import ./problem { Kind }
import ./protection { Cut, find_cuts }
import ./record_balances { Account, has_one_count_a_day }
import ./records { Count, CustomerReturn, Lot, Records, Sale, SupplierReturn, Transfer, Units }
import ./stock { Place, gain }

// Records have dates and no times, so each day is taken to go in this order. A cut sees the stock
// as it was the night before, and goods reach a store before any leave it.
pub type Phase =
  | cut
  | purchase
  | arrival
  | between_stores
  | supplier_return
  | shipment
  | sale
  | count

// `kind` and `id` name the record that the move comes from.
pub data Move { kind: Kind, id: Text, from: Place, to: Place, units: Units }

pub type Action = cut(Cut) | buy(Lot) | move(Move) | send_back(SupplierReturn) | count(Count)
pub data Event { day: Date, phase: Phase, action: Action }

type Timelines { by_item: Map<Text, List<Event>> = Map() }
  claim every _, events in @by_item {
    every event in events { event.is_sound() }
  }

// Events are on their own days, only cuts start a day, and no record moves what's gone or missing.
// Stores only gain units before the same-day transfers, and only lose them afterwards.
pub spec fn Event.is_sound(self) -> Bool {
  match @action {
    :cut(cut) => @phase == :cut and @day == cut.day
    :buy(lot) => @phase == :purchase and @day == lot.bought
    :move(move) => move.from is not :gone | :missing(_)
      and move.to is not :missing(_)
      and match @phase {
        :arrival => move.from is not :store(_)
        :between_stores => true
        :shipment | :sale => move.to is not :store(_)
        :cut | :purchase | :supplier_return | :count => false
      }
    :send_back(sent) => @phase == :supplier_return and @day == sent.shipped
    :count(count) => @phase == :count and @day == count.counted
  }
}

pub spec fn Event.is_count_at(self, place: Place) -> Bool {
  @action is :count(count) and place == :store(count.store)
}

pub spec fn Event.units_counted(self) -> Int {
  if @action is :count(count) { count.units } else { 0 }
}

pub spec fn times_bought(events: [Event], lot: Lot) -> Int {
  events.count(event => event.action is :buy(bought) and bought == lot)
}

pub spec fn times_cut(events: [Event], cut: Cut) -> Int {
  events.count(event => event.action is :cut(made) and made == cut)
}

spec fn times_counted(events: [Event], count: Count) -> Int {
  events.count(event => event.action is :count(taken) and taken == count)
}

// Apart from moves and returns, only the purchases of these lots have been added.
spec fn Timelines.has_bought(self, lots: [Lot], before: Timelines) -> Bool {
  every item: Text {
    (now, then) = (events_of(@by_item, item), events_of(before.by_item, item))
    (every cut: Cut { times_cut(now, cut) == times_cut(then, cut) })
      and (every count: Count { times_counted(now, count) == times_counted(then, count) })
      and every lot: Lot {
        times_bought(now, lot) - times_bought(then, lot)
          == if lot.item == item { lots.count_of(lot) } else { 0 }
      }
  }
}

// The timelines have these lots, cuts and counts, each under its item, and no others.
pub spec fn has_events_for(
  by_item: Map<Text, List<Event>>,
  lots: [Lot],
  cuts: [Cut],
  counts: [Count],
) -> Bool {
  every item: Text {
    (every lot: Lot {
      times_bought(events_of(by_item, item), lot)
        == if lot.item == item { lots.count_of(lot) } else { 0 }
    })
      and (every count: Count {
        times_counted(events_of(by_item, item), count)
          == if count.item == item { counts.count_of(count) } else { 0 }
      })
      and every cut: Cut {
        times_cut(events_of(by_item, item), cut)
          == if cut.item == item { cuts.count_of(cut) } else { 0 }
      }
  }
}

// The order that NOTES.md gives: by day, by the part of the day, by id, and then by the id's file.
pub spec fn Event.rank(self) -> (Date, Int, Text, Int) {
  part = match @phase {
    :cut => 0
    :purchase => 1
    :arrival => 2
    :between_stores => 3
    :supplier_return => 4
    :shipment => 5
    :sale => 6
    :count => 7
  }

  match @action {
    :cut(cut) => (@day, part, cut.supplier, 0)
    :buy(lot) => (@day, part, lot.id, 0)
    :move(move) => (@day, part, move.id, Int(move.kind))
    :send_back(sent) => (@day, part, sent.id, 0)
    :count(count) => (@day, part, count.id, 0)
  }
}

pub spec fn is_chronological(events: [Event]) -> Bool {
  every later in 0..events.size {
    every earlier in 0..later { events[earlier].rank() <= events[later].rank() }
  }
}

// This leaves out what a count corrects, which depends on the stock.
pub spec fn Action.change_at(self, place: Place) -> Int {
  match self {
    :cut(_) | :count(_) => 0
    :buy(lot) => if place is :supplier_truck(id) and id == lot.id { lot.units } else { 0 }
    :move(move) => gain(place, move.from, move.to, move.units)
    :send_back(sent) => gain(place, :store(sent.store), :gone, sent.units)
  }
}

pub spec fn change_by(events: [Event], place: Place) -> Int {
  events.sum(event => event.action.change_at(place))
}

// How many units the events before `day` leave at a place.
pub spec fn net_change(events: [Event], place: Place, day: Date) -> Int {
  events.sum(event => if event.day < day { event.action.change_at(place) } else { 0 })
}

pub spec fn events_of(by_item: Map<Text, List<Event>>, item: Str) -> [Event] {
  if by_item.get(item) is some(events) { events } else { [] }
}

spec fn Timelines.net(self, account: Account) -> Int {
  net_change(events_of(@by_item, account.item), account.place, account.day)
}

// Returns each item's events, earliest first. The records have to be valid.
pub fn timelines(records: Records) -> Map<Text, List<Event>> {
  claim every _, events in result {
    is_chronological(events) and every event in events { event.is_sound() }
  }

  claim has_events_for(
    result,
    records.lots,
    find_cuts(records.announcements, records.agreements, records.lots),
    records.counts,
  )

  // The events move just what the records say, on the days that they say.
  claim every account: Account {
    net_change(events_of(result, account.item), account.place, account.day)
      == account.balance(records)
  }

  // So they make the same corrections and show the same shortages.
  claim if has_one_count_a_day(records.counts) {
    (every _, events in result { counts_agree(events) }) and every account: Account {
      units_held(events_of(result, account.item), account.place, account.day)
        == account.corrected_balance(records)
    }
  }

  claim every account: Account {
    if ends_short(events_of(result, account.item), account.place, account.day) {
      account.ends_short(records)
    }
  }

  var all = Timelines {}
  protected = find_cuts(records.announcements, records.agreements, records.lots)
  for at, cut in protected {
    invariant has_events_for(all.by_item, [], protected[..at], [])
    invariant every account: Account { all.net(account) == 0 }

    all.add(cut.item, cut.day, :cut, :cut(cut))
  }

  all.add_lots(records.lots, records.supplier_returns)
  prove has_events_for(all.by_item, records.lots, protected, [])
  all.add_sales(records.sales, records.customer_returns)
  all.add_transfers(records.transfers)
  prove has_events_for(all.by_item, records.lots, protected, [])
  for at, count in records.counts {
    invariant has_events_for(all.by_item, records.lots, protected, records.counts[..at])
    invariant every account: Account { all.net(account) == account.balance(records) }

    all.add(count.item, count.counted, :count, :count(count))
  }

  all.sort()
  prove has_events_for(all.by_item, records.lots, protected, records.counts)
  prove every account: Account { all.net(account) == account.balance(records) }
  proof balances_agree(all, records, protected)
  take all.by_item
}

proof fn balances_agree(all: Timelines, records: Records, cuts: [Cut]) {
  require has_events_for(all.by_item, records.lots, cuts, records.counts)
  require every account: Account { all.net(account) == account.balance(records) }
  claim if has_one_count_a_day(records.counts) {
    (every _, events in all.by_item { counts_agree(events) }) and every account: Account {
      units_held(events_of(all.by_item, account.item), account.place, account.day)
        == account.corrected_balance(records)
    }
  }

  claim every account: Account {
    if ends_short(events_of(all.by_item, account.item), account.place, account.day) {
      account.ends_short(records)
    }
  }

  prove every item: Text { are_from(events_of(all.by_item, item), item, records) }

  if has_one_count_a_day(records.counts) {
    prove every account: Account {
      units_held(events_of(all.by_item, account.item), account.place, account.day)
        == account.corrected_balance(records)
    } by {
      holds_the_balance(events_of(all.by_item, account.item), account, records)
    }
  }
}

fn Timelines.sort(edit self) {
  claim every _, events in @by_item { is_chronological(events) }
  claim every item: Text {
    is_permutation(events_of(@by_item, item), events_of(old @by_item, item))
  }

  for _, edit events in @by_item { events.sort_with(comes_before) }
}

fn comes_before(a: Event, b: Event) -> Bool {
  claim result == (a.rank() < b.rank())

  if a.day != b.day { return a.day < b.day }
  if a.phase != b.phase { return Int(a.phase) < Int(b.phase) }
  a.action.tie_break() < b.action.tie_break()
}

// No two records of one item, day and phase have the same key, so their order never matters. One
// sale's moves do, and the sort leaves them in the order that they were added.
fn Action.tie_break(self) -> (Str, Int) {
  match self {
    :cut(cut) => (cut.supplier, 0)
    :buy(lot) => (lot.id, 0)
    :move(move) => (move.id, Int(move.kind))
    :send_back(sent) => (sent.id, 0)
    :count(count) => (count.id, 0)
  }
}

fn Timelines.add(edit self, item: Str, day: Date, phase: Phase, take action: Action) {
  proved require Event { day, phase, action }.is_sound()
  claim every other: Text {
    events_of(@by_item, other)
      == events_of(old @by_item, other)
        + if other == item { [Event { day, phase, action: old action }] } else { [] }
  }

  @by_item.get_or_insert(item, []).push(Event { day, phase, action })
}

fn Timelines.add_lots(edit self, lots: [Lot], sent_back: [SupplierReturn]) {
  claim @has_bought(lots, old self)
  claim every account: Account {
    @net(account) == (old self).net(account) + account.of_lots(lots, sent_back)
  }

  by_lot = sent_back.group_by(each => each.lot)
  for at, lot in lots {
    invariant @has_bought(lots[..at], old self)
    invariant every account: Account {
      @net(account) == (old self).net(account) + account.of_lots(lots[..at], sent_back)
    }

    prove (by_lot.get(lot.id) else []) == sent_back.filter(each => each.lot == lot.id)
    @add_lot(lot, by_lot.get(lot.id) else [])
  }
}

fn Timelines.add_lot(edit self, lot: Lot, sent_back: [SupplierReturn]) {
  claim @has_bought([lot], old self)
  claim every account: Account {
    @net(account) == (old self).net(account) + account.of_lot(lot, sent_back)
  }

  Lot { id, item, units, store, .. } = lot
  @add(item, lot.bought, :purchase, :buy(lot))
  if lot.arrived is some(day) {
    delivery = Move { kind: :lot, id, from: :supplier_truck(id), to: :store(store), units }
    @add(item, day, :arrival, :move(delivery))
  }

  for sent in sent_back { @add(item, sent.shipped, :supplier_return, :send_back(sent)) }
}

fn Timelines.add_sales(edit self, sales: [Sale], brought_back: [CustomerReturn]) {
  claim @has_bought([], old self)
  claim every account: Account {
    @net(account) == (old self).net(account) + account.of_sales(sales, brought_back)
  }

  by_sale = brought_back.group_by(each => each.sale)
  for at, sale in sales {
    invariant every account: Account {
      @net(account) == (old self).net(account) + account.of_sales(sales[..at], brought_back)
    }

    prove (by_sale.get(sale.id) else []) == brought_back.filter(each => each.sale == sale.id)
    @add_sale(sale, by_sale.get(sale.id) else [])
  }
}

fn Timelines.add_sale(edit self, sale: Sale, brought_back: [CustomerReturn]) {
  claim @has_bought([], old self)
  claim every account: Account {
    @net(account) == (old self).net(account) + account.of_sale(sale, brought_back)
  }

  Sale { id, item, store, sold, .. } = sale
  var kept_overnight: Int = sale.units
  for at, brought in brought_back {
    invariant every account: Account {
      still_to_leave = if account.item == item {
        account.entry(:store(store), sold, kept_overnight)
      } else {
        0
      }

      @net(account)
        == (old self).net(account) + account.of_sale(sale, brought_back[..at]) + still_to_leave
    }

    back = Move {
      kind: :customer_return,
      id: brought.id,
      from: :customer(brought.returned, brought.id),
      to: :store(brought.store),
      units: brought.units,
    }

    // Units that come back the same day go straight from store to store, and so can be sold again.
    if brought.returned == sold {
      kept_overnight -= brought.units
      if brought.store != store {
        @add(item, sold, :between_stores, :move(Move { ..back, from: :store(store) }))
      }
    } else {
      @add(item, brought.returned, :arrival, :move(back))
    }
  }

  if kept_overnight == 0 { return }
  later = brought_back.filter(each => each.returned != sold)
  to: Place = if later.is_empty() { :gone } else { :till(id) }
  @add(item, sold, :sale, :move(Move {
    kind: :sale,
    id,
    from: :store(store),
    to,
    units: kept_overnight,
  }))

  if not later.is_empty() { @set_apart(sale, kept_overnight, later) }
}

// Shares out a sale's units at the till. The first return gets the earliest, and so on, and those
// that never come back are gone.
fn Timelines.set_apart(edit self, sale: Sale, units: Units, returns: [CustomerReturn]) {
  claim @has_bought([], old self)
  claim every account: Account { @net(account) == (old self).net(account) }

  Sale { id, item, sold, .. } = sale
  var left: Int = units
  for each in returns.sorted_by(each => (each.returned, each.id[..])) {
    to = Place.customer(each.returned, each.id)
    @add(item, sold, :sale, :move(Move { kind: :sale, id, from: :till(id), to, units: each.units }))
    left -= each.units
  }

  if left == 0 { return }
  @add(item, sold, :sale, :move(Move { kind: :sale, id, from: :till(id), to: :gone, units: left }))
}

fn Timelines.add_transfers(edit self, transfers: [Transfer]) {
  claim @has_bought([], old self)
  claim every account: Account {
    @net(account) == (old self).net(account) + account.of_transfers(transfers)
  }

  for transfer in transfers { @add_transfer(transfer) }
}

fn Timelines.add_transfer(edit self, transfer: Transfer) {
  claim @has_bought([], old self)
  claim every account: Account {
    @net(account) == (old self).net(account) + account.of_transfer(transfer)
  }

  Transfer { id, item, units, from, to, shipped, arrived } = transfer
  trip = Move { kind: :transfer, id, from: :store(from), to: :store(to), units }

  // No cut can find these units on the truck.
  if arrived == shipped { return @add(item, shipped, :between_stores, :move(trip)) }

  truck = Place.transfer_truck(id)
  @add(item, shipped, :shipment, :move(Move { ..trip, to: truck }))
  if arrived is some(day) {
    @add(item, day, :arrival, :move(Move { ..trip, from: truck }))
  }
}
