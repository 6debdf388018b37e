// Turns records into what happened to each item, in the order that it happened.
import time { Date }
import ./problem { Kind }
import ./protection { Cut, find_cuts }
import ./records { CustomerReturn, Lot, Records, Sale, SupplierReturn, Transfer, Units }
import ./stock { Place }

// Records have dates and no times, so each day is taken to go in this order. A cut sees the stock
// as it was the night before, and goods reach a store before any leave it.
pub type Phase = cut | purchase | arrival | between_stores | supplier_return | shipment | sale

// `kind` and `id` name the record that the move comes from.
pub data Move { kind: Kind, id: Text, from: Place, to: Place, units: Units }

pub type Action = cut(Cut) | buy(Lot) | move(Move) | send_back(SupplierReturn)
pub data Event { day: Date, phase: Phase, action: Action }

type Timelines { by_item: Map<Text, List<Event>> = Map() }

// The order that NOTES.md gives: by day, by the part of the day, by id, and then by the id's file.
pub spec fn Event.rank(self) -> (Date, Int, Text, Int) {
  part = match @phase {
    :cut => 0
    :purchase => 1
    :arrival => 2
    :between_stores => 3
    :supplier_return => 4
    :shipment => 5
    :sale => 6
  }

  match @action {
    :cut(cut) => (@day, part, cut.supplier, 0)
    :buy(lot) => (@day, part, lot.id, 0)
    :move(move) => (@day, part, move.id, Int(move.kind))
    :send_back(sent) => (@day, part, sent.id, 0)
  }
}

pub spec fn is_in_order(events: [Event]) -> Bool {
  every later in 0..events.size {
    every earlier in 0..later { events[earlier].rank() <= events[later].rank() }
  }
}

// Returns each item's events, earliest first. The records have to be valid.
pub fn timelines(records: Records) -> Map<Text, List<Event>> {
  claim every _, events in result { is_in_order(events) }

  var all = Timelines {}
  for cut in find_cuts(records.announcements, records.agreements) {
    all.add(cut.item, cut.day, :cut, :cut(cut))
  }

  returns_by_lot = records.supplier_returns.group_by(each => each.lot)
  returns_by_sale = records.customer_returns.group_by(each => each.sale)
  for lot in records.lots { all.add_lot(lot, returns_by_lot.get(lot.id) else []) }
  for sale in records.sales { all.add_sale(sale, returns_by_sale.get(sale.id) else []) }
  for transfer in records.transfers { all.add_transfer(transfer) }

  for _, edit events in all.by_item { events.sort_with(comes_before) }
  take all.by_item
}

fn comes_before(a: Event, b: Event) -> Bool {
  claim result == (a.rank() < b.rank())

  if a.day != b.day { return a.day < b.day }
  if a.phase != b.phase { return Int(a.phase) < Int(b.phase) }
  a.action.tie_break() < b.action.tie_break()
}

// No two events of one item, day and phase have the same key, so the records' order never matters.
fn Action.tie_break(self) -> (Str, Int) {
  match self {
    :cut(cut) => (cut.supplier, 0)
    :buy(lot) => (lot.id, 0)
    :move(move) => (move.id, Int(move.kind))
    :send_back(sent) => (sent.id, 0)
  }
}

fn Timelines.add(edit self, item: Str, day: Date, phase: Phase, take action: Action) {
  @by_item.get_or_insert(item, []).push(Event { day, phase, action })
}

fn Timelines.add_lot(edit self, lot: Lot, returns: [SupplierReturn]) {
  Lot { id, item, units, store, .. } = lot
  @add(item, lot.bought, :purchase, :buy(lot))
  if lot.arrived is some(day) {
    delivery = Move { kind: :lot, id, from: :supplier_truck(id), to: :store(store), units }
    @add(item, day, :arrival, :move(delivery))
  }

  for sent in returns { @add(item, sent.shipped, :supplier_return, :send_back(sent)) }
}

fn Timelines.add_sale(edit self, sale: Sale, returns: [CustomerReturn]) {
  Sale { id, item, store, sold, .. } = sale
  var kept_overnight: Int = sale.units
  for brought in returns {
    back = Move {
      kind: :customer_return,
      id: brought.id,
      from: :customer(id),
      to: :store(brought.store),
      units: brought.units,
    }

    // Units that come back the same day go straight from store to store, and so can be sold again.
    if brought.returned == sold {
      kept_overnight -= brought.units
      if brought.store != store {
        @add(item, sold, :between_stores, :move(Move { ..back, from: :store(store) }))
      }
    } else {
      @add(item, brought.returned, :arrival, :move(back))
    }
  }

  if kept_overnight == 0 { return }
  to: Place = if returns.is_empty() { :gone } else { :customer(id) }
  @add(item, sold, :sale, :move(Move {
    kind: :sale,
    id,
    from: :store(store),
    to,
    units: kept_overnight,
  }))
}

fn Timelines.add_transfer(edit self, transfer: Transfer) {
  Transfer { id, item, units, from, to, shipped, arrived } = transfer
  trip = Move { kind: :transfer, id, from: :store(from), to: :store(to), units }

  // No cut can find these units on the truck.
  if arrived == shipped { return @add(item, shipped, :between_stores, :move(trip)) }

  truck = Place.transfer_truck(id)
  @add(item, shipped, :shipment, :move(Move { ..trip, to: truck }))
  if arrived is some(day) {
    @add(item, day, :arrival, :move(Move { ..trip, from: truck }))
  }
}
