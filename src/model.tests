// A retailer that trades at random and follows every unit separately. It writes down its records as
// it goes, and what it's owed at each cut. It calls none of the library's code.
import random
import time { Date }
import ./claims { Claim }
import ./records {
  Agreement, Announcement, Count, CustomerReturn, Lot, Name, Price, Records, Sale, SupplierReturn,
  Transfer,
}
import ./samples { day }
import ./stock { Correction }

pub const last_day = 24
const suppliers: List<Name> = ["Acme", "Bolt"]
const items: List<Name> = ["kettle", "mug"]
const stores: List<Name> = ["North", "South", "East"]

// `holder` is a store's name, or the id of the lot, transfer, sale or return that has the unit. A
// missing unit's is its store's name after a question mark, and it doesn't count as unsold.
pub data Unit { lot: Lot, cost: Price, holder: Text, is_unsold: Bool = true }

fn Unit.is_missing(self) -> Bool { @holder.starts_with("?") }

// Extra units are in a lot that's in no record, with an id that sorts before all the others.
pub const extra_id = "!"

fn extra_unit(item: Name, holder: Str) -> Unit {
  Unit { lot: samples.lot(extra_id, 0, 1, 0, "nowhere", "nobody", item), cost: 0, holder }
}

// A return to the supplier, after the first `sales` sales. Customers can bring back just `room` of
// the lot's units from those, and any more must be the units that were sent in the lot's place.
pub data Shipment { id: Text, lot: Text, sales: Int, room: Int }

pub data Retailer {
  rng: random.Rng,
  today: Int = 0,
  parts_left: Int = 0,  // How many parts of today are still to come.
  ids_used: Int = 0,
  units: List<Unit> = [],
  records: Records = Records {},
  owed: List<Claim> = [],
  takes_counts: Bool,
  corrections: List<Correction> = [],
  miscounts: Int = 0,
  out_of_reach: List<Text> = [],              // The holder of each extra unit that a swap made.
  highest: Map<(Text, Text), Price> = Map(),  // A supplier's last announced price, or more if paid.
  sent_back: List<Shipment> = [],
  visits: Map<Text, Set<Text>> = Map(),  // The lots that each holder may have had, by the records.
  unhappy_sales: Set<Text> = Set(),      // Some of each of these is returned, sooner or later.
}

// One seed in four gives books with no counts.
pub fn trade(seed: u64) -> Retailer {
  var retailer = Retailer { rng: random.new(seed), takes_counts: seed % 4 != 0 }
  retailer.sign_agreements()
  for _ in 0..last_day { retailer.trade_for_a_day() }
  retailer.record_later_returns()

  retailer.owed.sort_by(each => (each.supplier[..], each.lot[..], each.cut, -each.old_cost))
  retailer.shuffle_records()
  retailer
}

fn Retailer.trade_for_a_day(edit self) {
  @today += 1
  for _ in 0..@rng.below(3) { @announce() }
  miscounted = if @takes_counts { @come_across_goods() } else { none }
  @parts_left = 6
  for _ in 0..@rng.below(3) { @buy() }
  @unload_trucks()
  @parts_left -= 1
  for _ in 0..@rng.below(3) { @take_back() }
  @parts_left -= 1
  for _ in 0..@rng.below(3) {
    if @rng.below(3) == 0 { @sell_and_take_back() } else { @transfer(is_same_day: true) }
  }

  if @rng.below(4) == 0 { @record_round_trip() }
  @parts_left -= 1
  for _ in 0..@rng.below(4) { @send_back() }
  @parts_left -= 1
  for _ in 0..@rng.below(3) { @transfer(is_same_day: false) }
  @parts_left -= 1
  for _ in 0..@rng.below(4) { _ = @sell(@pick(items), @pick(stores)) }
  if miscounted is some((item, store)) {
    while @sell(item, store) {}
  }

  @parts_left -= 1
  if @takes_counts {
    for _ in 0..@rng.below(4) { @count() }
  }
}

// Each supplier has two agreements, with a gap between them.
fn Retailer.sign_agreements(edit self) {
  for supplier in suppliers {
    gap = day(8 + @rng.below(8))
    early = Agreement { supplier, starts: day(3), ends: gap, window_days: @rng.below(12) }
    late = Agreement { supplier, starts: day(17), ends: none, window_days: @rng.below(20) }
    @records.agreements.extend([early, late])
  }
}

fn Retailer.announce(edit self) {
  supplier = @pick(suppliers)
  item = @pick(items)
  price = @price()
  before = @records.announcements.filter(each => each.supplier == supplier and each.item == item)
  if before.any(each => each.effective == day(@today)) { return }
  @records.announcements.push(Announcement { supplier, item, effective: day(@today), price })
  if @highest.put((supplier, item), price) is some(known) and known <= price { return }

  for agreement in copy @records.agreements {
    if agreement.supplier == supplier
        and agreement.starts <= day(@today) <= (agreement.ends else day(999)) {
      @refund(supplier, item, price, oldest: @today - agreement.window_days)
    }
  }
}

fn Retailer.refund(edit self, supplier: Name, item: Name, price: Price, oldest: Int) {
  cut = day(@today)
  for edit unit in @units {
    if unit.lot.supplier != supplier or unit.lot.item != item { continue }
    if not unit.is_unsold or unit.lot.bought < day(oldest) or unit.cost <= price { continue }

    amount = unit.cost - price
    if edit @owed.first_where(
      each => each.lot == unit.lot.id and each.cut == cut and each.old_cost == unit.cost
    ) is some(line) {
      line.units += 1
      line.amount += amount
    } else {
      @owed.push(Claim {
        supplier,
        lot: unit.lot.id,
        item,
        cut,
        units: 1,
        old_cost: unit.cost,
        new_price: price,
        amount,
      })
    }

    unit.cost = price
  }
}

fn Retailer.buy(edit self) {
  lot = Lot {
    id: @new_id(),
    supplier: @pick(suppliers),
    item: @pick(items),
    units: 1 + @rng.below(8),
    unit_cost: @price() + 1,
    bought: day(@today),
    store: @pick(stores),
    arrived: none,
  }

  @records.lots.push(lot)
  if edit @highest.get((lot.supplier, lot.item)) is some(known) {
    known = max(known, lot.unit_cost)
  }

  @units.grow_by(lot.units, Unit { lot, cost: lot.unit_cost, holder: lot.id })
}

fn Retailer.unload_trucks(edit self) {
  var unloaded = Map<Text, Text>()
  for edit lot in @records.lots {
    if lot.arrived is none and @rng.below(2) == 0 {
      lot.arrived = day(@today)
      unloaded[lot.id] = lot.store
      @visits.get_or_insert(lot.store, Set()).add(lot.id)
    }
  }

  for edit transfer in @records.transfers {
    if transfer.arrived is none and @rng.below(3) == 0 {
      transfer.arrived = day(@today)
      unloaded[transfer.id] = transfer.to
    }
  }

  for transfer in copy @records.transfers {
    if unloaded.has(transfer.id) { @pass_on(transfer.item, transfer.id, transfer.to) }
  }

  for edit unit in @units {
    if unloaded.get(unit.holder) is some(store) { unit.holder = store }
  }
}

fn Retailer.take_back(edit self) {
  if @records.sales.is_empty() { return }
  number = @rng.below(@records.sales.size)
  sale = copy @records.sales[number]
  if not @unhappy_sales.has(sale.id) { return }

  (id, store) = (@new_id(), @pick(stores))
  units = @hand_over(sale.item, sale.id, id, is_unsold: true) else return
  returned = CustomerReturn { id, sale: sale.id, units, store, returned: day(@today) }
  @records.customer_returns.push(returned)
  @pass_on(sale.item, id, store)

  for at, sent in copy @sent_back {
    if sent.sales <= number { continue }
    own = @find_units(unit => unit.holder == id and unit.lot.id == sent.lot)
    for stray in own.first_items(max(own.size - sent.room, 0)) { @swap_with_sent(stray, sent) }
    @sent_back[at].room = max(sent.room - own.size, 0)
  }

  for edit unit in @units {
    if unit.holder == id { unit.holder = store }
  }
}

// A customer brings a whole sale back on the same day, to any store.
fn Retailer.sell_and_take_back(edit self) {
  (sale, item, store, other) = (@new_id(), @pick(items), @pick(stores), @pick(stores))
  units = @hand_over(item, store, other, is_unsold: true) else return
  @records.sales.push(Sale { id: sale, item, units, store, sold: day(@today) })
  returned = CustomerReturn { id: @new_id(), sale, units, store: other, returned: day(@today) }
  @records.customer_returns.push(returned)
}

fn Retailer.record_later_returns(edit self) {
  for sale in @unhappy_sales.keys() {
    if @records.customer_returns.any(each => each.sale == sale) { continue }
    later = CustomerReturn { id: @new_id(), sale, units: 1, store: "North", returned: day(99) }
    @records.customer_returns.push(later)
  }
}

fn Retailer.transfer(edit self, is_same_day: Bool) {
  (id, item, from, to) = (@new_id(), @pick(items), @pick(stores), @pick(stores))
  units = @hand_over(item, from, if is_same_day { to } else { id }, is_unsold: true) else return
  arrived = if is_same_day { day(@today) } else { none }
  @records.transfers.push(Transfer { id, item, units, from, to, shipped: day(@today), arrived })
}

// Far more goods than the retailer has go from one store to another and back, so nothing moves.
fn Retailer.record_round_trip(edit self) {
  (item, first, second) = (@pick(items), @pick(stores), @pick(stores))
  for (from, to) in [(first, second), (second, first)] {
    @records.transfers.push(Transfer {
      id: @new_id(),
      item,
      units: 1000,
      from,
      to,
      shipped: day(@today),
      arrived: day(@today),
    })

    @pass_on(item, from, to)
  }
}

fn Retailer.send_back(edit self) {
  lot = copy (@rng.choice(@records.lots) else return)
  kept =
    lot.units - @records.supplier_returns.filter(each => each.lot == lot.id).sum(each => each.units)
  if lot.arrived is none or kept < 3 { return }

  id = @new_id()
  store = @pick(stores.filter(each => @visits.get(each) is some(lots) and lots.has(lot.id)))
  units = @hand_over(lot.item, store, id, is_unsold: false, first_lot: lot.id) else return
  @records.supplier_returns.push(SupplierReturn {
    id,
    lot: lot.id,
    units,
    store,
    shipped: day(@today),
  })

  // While too much of the lot is still unsold or missing, one of its units swaps with one that was
  // sent.
  loop {
    left = @find_units(unit => unit.lot.id == lot.id and (unit.is_unsold or unit.is_missing()))
    sent = Shipment { id, lot: lot.id, sales: @records.sales.size, room: kept - units - left.size }

    if sent.room >= 0 { return @sent_back.push(sent) }
    @swap_with_sent(
      left.min_by(at => (@units[at].is_unsold, @units[at].holder[..]))
        else panic("there are too many"),
      sent,
    )
  }
}

fn Retailer.swap_with_sent(edit self, stray: Int, sent: Shipment) {
  other = @find_units(unit => unit.holder == sent.id and unit.lot.id != sent.lot)[0]
  @units.edit_two(stray, other, (a, b) => {
    swap(edit a.holder, edit b.holder)
    swap(edit a.is_unsold, edit b.is_unsold)
  })

  Unit { lot, holder, is_unsold, .. } = copy @units[other]
  if lot.id == extra_id or could_hold(@records, holder, lot.id, day(@today)) { return }
  @units[other].holder = "sold"
  @units[other].is_unsold = false
  @units.push(Unit { ..extra_unit(lot.item, holder), is_unsold })
  @out_of_reach.push(holder)
}

// Whether the lot could be with this holder, which isn't a sale, by the end of `today`.
pub fn could_hold(records: Records, holder: Str, lot_id: Str, today: Date) -> Bool {
  if holder == lot_id { return true }
  lot = records.lots.first_where(each => each.id == lot_id) else panic("it was bought")
  if records.transfers.first_where(each => each.id == holder) is some(transfer) {
    return could_be_in(records, transfer.from, lot, transfer.shipped)
  }

  if records.customer_returns.first_where(each => each.id == holder) is some(brought) {
    sale = records.sales.first_where(each => each.id == brought.sale) else panic("it was sold")
    return could_be_in(records, sale.store, lot, sale.sold)
  }

  could_be_in(records, holder.trim_prefix("?"), lot, today)
}

// This is README.md's test, which goes over every trip until it learns nothing new.
fn could_be_in(records: Records, store: Str, lot: Lot, today: Date) -> Bool {
  var trips = List<(Text, Date, Text, Date)>()
  for each in records.transfers {
    if each.item == lot.item and each.arrived is some(arrived) {
      trips.push((each.from, each.shipped, each.to, arrived))
    }
  }

  for brought in records.customer_returns {
    for each in records.sales {
      if each.id == brought.sale and each.item == lot.item {
        trips.push((each.store, each.sold, brought.store, brought.returned))
      }
    }
  }

  var since = Map<Text, Date>()
  since[lot.store] = lot.arrived else return false
  loop {
    known = copy since
    for (from, left, to, arrived) in trips {
      if since.get(from) is some(first) and first <= left {
        since[to] = min(since.get(to) else arrived, arrived)
      }
    }

    if since == known { return since.get(store) is some(first) and first <= today }
  }
}

// Returns the positions of these units, the earliest and then the dearest first.
fn Retailer.find_units(self, is_wanted: fn(Unit) -> Bool) -> List<Int> {
  var found = List<Int>()
  for at, unit in @units {
    if is_wanted(unit) { found.push(at) }
  }

  found.sort_by(at => (@units[at].lot.id[..], -@units[at].cost))
  found
}

// Returns false if the store has none.
fn Retailer.sell(edit self, item: Name, store: Name) -> Bool {
  id = @new_id()
  units = @hand_over(item, store, id, is_unsold: false) else return false
  @records.sales.push(Sale { id, item, units, store, sold: day(@today) })
  if @rng.below(2) == 0 { @unhappy_sales.add(id) }
  true
}

fn Retailer.count(edit self) {
  (id, item, store, counted) = (@new_id(), @pick(items), @pick(stores), day(@today))
  if @records.counts.any(each => (each.item, each.store, each.counted) == (item, store, counted)) {
    return
  }

  held = @find_units(unit => unit.lot.item == item and unit.holder == store)
  units = max(held.size + @rng.below(7) - 4, 0)
  @records.counts.push(Count { id, item, units, store, counted })

  var missing = 0, found = 0, extra = 0
  for at in held.first_items(max(held.size - units, 0)) {
    @units[at].holder = "?{store}"
    @units[at].is_unsold = false
    missing += 1
  }

  for _ in held.size..units {
    if @find_one(item, store) {
      found += 1
    } else {
      @units.push(extra_unit(item, store))
      extra += 1
    }
  }

  expected = held.size
  @corrections.push(Correction { id, item, store, counted, expected, units, missing, found, extra })
}

// Brings back the missing unit that a sale would take last, or returns false if none is missing.
fn Retailer.find_one(edit self, item: Str, store: Str) -> Bool {
  missing = @find_units(unit => unit.lot.item == item and unit.holder == "?{store}")
  at = missing.last() else return false
  @units[at].holder = store
  @units[at].is_unsold = true
  true
}

// A store may find goods and write nothing down. It has to sell out of that item today, so that the
// records show that it needed them all.
fn Retailer.come_across_goods(edit self) -> (Name, Name)? {
  (item, store) = (@pick(items), @pick(stores))
  if @rng.below(2) == 0 or not @find_one(item, store) { return none }
  for _ in 0..@rng.below(3) { _ = @find_one(item, store) }
  @miscounts += 1
  (item, store)
}

// Hands over up to three units, and returns how many, or none if `from` has none.
fn Retailer.hand_over(
  edit self,
  item: Str,
  from: Str,
  to: Str,
  is_unsold: Bool,
  first_lot: Str = "",
) -> Int? {
  var held = @find_units(unit => unit.lot.item == item and unit.holder == from)
  held.sort_by(at => @units[at].lot.id != first_lot)
  held.truncate(1 + @rng.below(3))
  for at in held {
    @units[at].holder = to
    @units[at].is_unsold = is_unsold
  }

  if held.is_empty() { return none }
  @pass_on(item, from, to)
  held.size
}

// The records don't say which units moved, so they could be of any lot that `from` may have had.
fn Retailer.pass_on(edit self, item: Str, from: Str, to: Str) {
  for lot in @records.lots {
    if lot.item == item and @visits.get(from) is some(lots) and lots.has(lot.id) {
      @visits.get_or_insert(to, Set()).add(lot.id)
    }
  }
}

// Ids sort in the order that they were made, except that a later part of a day has lower ones. So
// going by id alone gives the wrong answer.
fn Retailer.new_id(edit self) -> Name {
  @ids_used += 1
  "#{@today.zero_pad(2)}.{@parts_left}.{@ids_used.zero_pad(4)}"
}

fn Retailer.pick(edit self, names: [Name]) -> Name { names[@rng.below(names.size)] }

// Prices drift down, with rises and repeats on the way.
fn Retailer.price(edit self) -> Price {
  Price.units(25 * ((last_day - @today) / 2 + @rng.below(4)))
}

fn Retailer.shuffle_records(edit self) {
  @rng.shuffle(edit @records.agreements)
  @rng.shuffle(edit @records.announcements)
  @rng.shuffle(edit @records.lots)
  @rng.shuffle(edit @records.sales)
  @rng.shuffle(edit @records.transfers)
  @rng.shuffle(edit @records.customer_returns)
  @rng.shuffle(edit @records.supplier_returns)
  @rng.shuffle(edit @records.counts)
}

test "the model is busy enough to be owed for a lot at two costs in one cut" {
  var found = 0
  for seed in 0..50 {
    if trade(u64(seed)).owed.chunks_by(each => (each.lot, each.cut)).any(lines => lines.size > 1) {
      found += 1
    }
  }

  expect found > 0
}

test "the model is busy enough to send lots back from other stores than their own" {
  records = trade(0).records
  expect records.supplier_returns.any(
    sent => records.lots.any(each => each.id == sent.lot and each.store != sent.store)
  )
}

test "the model is busy enough to have ties within a day" {
  all = List.filled_by(20, seed => trade(u64(seed)).records)
  expect all.any(records => has_tie(records.announcements, each => (each.item, each.effective)))
  expect all.any(records => has_tie(records.supplier_returns, each => (each.store, each.shipped)))
  expect all.any(records => has_tie(records.transfers, each => (each.from, each.shipped)))
}

fn has_tie<T: Copy>(rows: [T], key: fn(T) -> (Text, Date)) -> Bool {
  rows.group_by(key).size < rows.size
}

test "the model is busy enough to lose, find and add units, and to sell some that it overlooked" {
  retailer = trade(1)
  expect retailer.corrections.any(each => each.missing > 0)
  expect retailer.corrections.any(each => each.found > 0)
  expect retailer.corrections.any(each => each.extra > 0)
  expect retailer.miscounts > 0
}

test "the model is busy enough for each kind of place to be out of a swapped unit's reach" {
  var kinds = Set<Text>()
  for seed in 0..200 {
    Retailer { records, out_of_reach, .. } = trade(u64(seed))
    for holder in out_of_reach {
      kinds.add(
        if records.transfers.any(each => each.id == holder) {
          "truck"
        } else if records.customer_returns.any(each => each.id == holder) {
          "customer"
        } else if holder.starts_with("?") {
          "missing"
        } else {
          "store"
        }
      )
    }
  }

  expect kinds.keys().sorted() == ["customer", "missing", "store", "truck"]
}
