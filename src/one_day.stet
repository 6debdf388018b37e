// Plays one day of a replay: first its cuts, and then the rest of its events.
part of replay

type Replay { item: Str, tracer: Tracer, stock: Stock, lots: Map<Text, BoughtLot> = Map() }
  // No later cut can find more of a lot than the retailer kept.
  claim every id, lot in @lots {
    lot.number < @stock.lots.size
      and @stock.lots[lot.number].id == id
      and @stock.units_left(lot.number) <= lot.kept
  }

// A lot's position in the stock, and how many of its units haven't gone back to the supplier.
type BoughtLot { number: Size, kept: Quantity }

fn Replay.apply_cuts(edit self, events: [Event]) {
  proved require every event in events { event.action is :cut(_) }
  claim @item == old @item and @stock.lots == old @stock.lots + purchases(events)
  claim has_bought_and_cut(events, old @stock, @stock)
  claim every place: Place { @stock.units_at(place) == (old @stock).units_at(place) }
  claim before Stock.apply(stock, cut) {
    (any event in events { event.action == :cut(cut) })
      and every place: Place { stock.units_at(place) == (old @stock).units_at(place) }
  }

  for at, event in events {
    invariant @item == old @item and @stock.lots == old @stock.lots + purchases(events[..at])
    invariant has_bought_and_cut(events[..at], old @stock, @stock)
    invariant every place: Place { @stock.units_at(place) == (old @stock).units_at(place) }

    if event.action is :cut(cut) { @stock.apply(cut) }
  }
}

// Plays all that follows a day's cuts: it brings back the missing units that the day needs, moves
// the goods, and then takes the counts.
fn Replay.play_rest_of_day(edit self, events: [Event]) {
  proved require are_recalled(events, @stock.recalled)
  proved require is_chronological(events) and counts_agree(events)
  proved require every event in events {
    event.is_sound() and event.day == events[0].day and event.phase != :cut
  }

  claim @item == old @item
  claim if succeeds { has_had_day(events, old @stock, @stock) }
  claim if succeeds { has_bought_and_cut(events, old @stock, @stock) }
  claim if succeeds { @stock.lots == old @stock.lots + purchases(events) }

  // The store would be short even with all of its missing units.
  claim if fails Problem(problem) {
    problem.reason is :too_few(store, item, day, _)
      and item == old @item
      and events.first() is some(first)
      and day == first.day
      and (old @stock).units_with_missing(store) + change_by(events, :store(store)) < 0
  }

  cover_shortfalls(edit @stock, events)
  proof none_goes_missing(events)
  @play_each_phase(events)
  take_counts(edit @stock, events)
  prove every store: Text { store_has_had_day(events, old @stock, @stock, store) }
}

// Buys, moves and sends back a day's goods, one phase after another.
fn Replay.play_each_phase(edit self, events: [Event]) {
  proved require are_recalled(events, @stock.recalled)
  proved require is_chronological(events)
  proved require every event in events {
    event.is_sound() and event.day == events[0].day and event.phase != :cut
  }

  claim @item == old @item
  claim if fails Problem(problem) { is_overdrawn(problem, old @item, old @stock, events) }
  claim if succeeds { has_played(events, old @stock, @stock, []) }
  claim if succeeds { @stock.lots == old @stock.lots + purchases(events) }

  spec var done = 0
  batches = events.chunks_by(event => event.phase)
  for at, batch in batches {
    invariant 0 <= done <= events.size
      and events[done..].chunks_by(event => event.phase) == batches[at..]
    invariant has_played(events[..done], old @stock, @stock, [])
    invariant @stock.lots == old @stock.lots + purchases(events[..done])
    invariant @item == old @item

    spec end = done + batch.size
    prove events[done..end] == batch
    prove every event in batch {
      event.is_sound() and event.day == events[0].day and event.phase == batch[0].phase
    }

    prove end == events.size or events[end].phase != events[done].phase
    prove events[..end] == events[..done] + batch
    proof stays_short(events, done, end)
    spec earlier = @stock
    @play_phase(batch)
    proof moved_in_turn(events[..done], batch, old @stock, earlier, @stock)
    spec done = end
  }
}

// Plays the events of one phase of a day. A move that's short of units waits for the others.
fn Replay.play_phase(edit self, batch: [Event]) {
  proved require are_recalled(batch, @stock.recalled)
  proved require every event in batch {
    event.is_sound()
      and event.day == batch[0].day
      and event.phase == batch[0].phase
      and event.phase != :cut
  }

  claim @item == old @item
  claim if fails Problem(problem) { is_overdrawn(problem, old @item, old @stock, batch) }
  claim if succeeds { has_played(batch, old @stock, @stock, []) }
  claim if succeeds { @stock.lots == old @stock.lots + purchases(batch) }

  var waiting = List<Move>()
  for at, event in batch {
    invariant has_played(batch[..at], old @stock, @stock, waiting)
    invariant @stock.lots == old @stock.lots + purchases(batch[..at])
    invariant batch.size == 0 or batch[0].phase != :supplier_return or waiting.is_empty()

    prove if event.action is :send_back(sent) {
      store = Place.store(sent.store)
      (old @stock).units_at(store) + change_by(batch, store) <= @stock.units_at(store) - sent.units
    } by {
      if event.action is :send_back(sent) {
        store = Place.store(sent.store)
        prove every each in batch[at + 1..] { each.action.change_at(store) <= 0 }
      }
    }

    spec earlier = @stock
    spec waited = waiting
    match event.action {
      :buy(lot) => @buy(lot)
      :move(move) => if not @try_move(move) { waiting.push(move) }
      :send_back(sent) => @send_back(sent)
      :cut(_) | :count(_) => {}  // These start and end a day, and have their own steps.
    }

    // Each event changes the stock, or else waits to.
    prove every place: Place {
      @stock.units_at(place) + changes(waiting, place)
        == earlier.units_at(place) + changes(waited, place) + event.action.change_at(place)
    }

    proof one_more_played(batch, at, old @stock, earlier, @stock, waited, waiting)
  }

  if waiting.is_empty() { return }
  if make_waiting_moves(edit @stock, waiting) is some(short) {
    fail @shortage(short.kind, short.id, short.from, batch[0].day)
  }
}

fn Replay.buy(edit self, lot: Lot) {
  claim @lots[lot.id].kept == lot.units and @stock.lots[@lots[lot.id].number] == lot

  @lots[lot.id] = BoughtLot { number: @stock.lots.size, kept: lot.units }
  @stock.buy(lot)
}

fn Replay.try_move(edit self, move: Move) -> Bool {
  proved require move.from != :gone

  @stock.move(move.from, move.to, move.units)
}

fn Replay.send_back(edit self, sent: SupplierReturn) {
  proved require @stock.recalled.has(sent.lot)
  claim if succeeds {
    @lots[sent.lot].kept == (old @lots)[sent.lot].kept - sent.units
  }

  edit lot = @lots.get(sent.lot) else panic("valid records return only lots that were bought")
  kept = lot.kept - sent.units
  if not send_back(
    edit @stock,
    :store(sent.store),
    lot.number,
    sent.units,
    kept,
    edit @tracer,
    sent.shipped,
  ) {
    fail @shortage(:supplier_return, sent.id, :store(sent.store), sent.shipped)
  }

  lot.kept = kept
}

fn Replay.shortage(self, kind: Kind, id: Str, place: Place, day: Date) -> Problem {
  :store(store) = place else panic("valid records never overdraw a truck or a customer")
  Problem { kind, id, reason: :too_few(store, @item, day, @stock.units_at(place)) }
}

spec fn purchases(events: [Event]) -> [Lot] {
  events.flat_map(event => if event.action is :buy(lot) { [lot] } else { [] })
}

// The stock has had all these events, apart from the moves that are still waiting.
spec fn has_played(events: [Event], before: Stock, after: Stock, waiting: [Move]) -> Bool {
  (every place: Place {
    after.units_at(place) + changes(waiting, place)
      == before.units_at(place) + change_by(events, place)
  }) and has_bought_and_cut(events, before, after)
}

spec fn has_bought_and_cut(events: [Event], before: Stock, after: Stock) -> Bool {
  (every lot: Lot {
    after.lots.count_of(lot) == before.lots.count_of(lot) + times_bought(events, lot)
  })
    and every cut: Cut {
      after.cuts.count_of(cut) == before.cuts.count_of(cut) + times_cut(events, cut)
    }
}

// The problem names a store that these events of one day, all taken together, leave below zero.
spec fn is_overdrawn(problem: Problem, item: Str, before: Stock, batch: [Event]) -> Bool {
  problem.reason is :too_few(store, short_of, day, _)
    and short_of == item
    and batch.first() is some(first)
    and day == first.day
    and before.units_at(:store(store)) + change_by(batch, :store(store)) < 0
}
