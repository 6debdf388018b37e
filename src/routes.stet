// An index of the legs that goods have traveled between stores, and of where each truck and each
// customer set out from.
import ./reach { Departure, Leg }
import ./records { CustomerReturn, Records, Sale, Transfer }
import ./stock { Place }

// The legs that leave one store, by where they go, and in the order that they arrive.
pub type Roads = Map<Text, List<Leg>>

// `roads` goes by item and store. Only a return to a supplier needs a route, so `items` has just
// those that have one, and the others are left out.
pub type Routes {
  pub readonly items: Set<Text>,
  pub readonly roads: Map<(Text, Text), Roads>,
  pub readonly departures: Map<Place, Departure>,
  pub readonly records: ProofOnly<Records>,
}
  claim every place, start in @departures { start.is_of(place, @records) }
  claim every item: Text, from: Text, to: Text {
    are_by_arrival(legs_between(@roads, item, from, to)) and every leg: Leg {
      legs_between(@roads, item, from, to).has(leg)
        == ((leg.item, leg.from, leg.to) == (item, from, to)
          and @items.has(item)
          and leg.is_recorded(@records))
    }
  }

pub spec fn legs_between(
  roads: Map<(Text, Text), Roads>,
  item: Text,
  from: Text,
  to: Text,
) -> [Leg] {
  from_here = roads.get((item, from)) else return []
  from_here.get(to) else []
}

pub spec fn are_by_arrival(legs: [Leg]) -> Bool {
  every later in 0..legs.size {
    every earlier in 0..later { legs[earlier].arrived <= legs[later].arrived }
  }
}

// The records' transfers and customers' returns have to be valid.
pub fn Routes.new(records: Records) -> Routes {
  claim result.records == records

  sent_back = Set.of(records.supplier_returns.map(each => each.lot))
  items: Set<Text> = Set.of(records.lots.filter(lot => sent_back.has(lot.id)).map(lot => lot.item))

  Routes {
    items,
    roads: group_by_road(find_legs(records, items)),
    departures: find_departures(records, items),
    records: proof_only(records),
  }
}

fn group_by_road(take legs: List<Leg>) -> Map<(Text, Text), Roads> {
  claim is_index_of(result, old legs)

  legs.sort_by(leg => leg.arrived)
  var roads = Map<(Text, Text), Roads>()
  for at, leg in legs {
    invariant is_index_of(roads, legs[..at])

    roads.get_or_insert((leg.item, leg.from), Map()).get_or_insert(leg.to, []).push(leg)
  }

  roads
}

spec fn is_index_of(roads: Map<(Text, Text), Roads>, legs: [Leg]) -> Bool {
  every item: Text, from: Text, to: Text {
    are_by_arrival(legs_between(roads, item, from, to)) and every leg: Leg {
      legs_between(roads, item, from, to).has(leg)
        == ((leg.item, leg.from, leg.to) == (item, from, to) and legs.has(leg))
    }
  }
}

fn find_departures(records: Records, items: Set<Text>) -> Map<Place, Departure> {
  claim every place, start in result { start.is_of(place, records) }

  var departures = Map<Place, Departure>()
  for Transfer { id, item, from, shipped, .. } in records.transfers {
    if items.has(item) {
      departures[:transfer_truck(id)] = Departure { store: from, day: shipped }
    }
  }

  by_sale = records.customer_returns.group_by(each => each.sale)
  for sale in records.sales {
    if not items.has(sale.item) { continue }
    for CustomerReturn { id, returned, .. } in by_sale.get(sale.id) else [] {
      departures[:customer(returned, id)] = Departure { store: sale.store, day: sale.sold }
    }
  }

  departures
}

fn find_legs(records: Records, items: Set<Text>) -> List<Leg> {
  claim every leg: Leg {
    result.has(leg) == (items.has(leg.item) and leg.is_recorded(records))
  }

  var legs = List<Leg>()
  for at, Transfer { item, from, to, shipped, arrived, .. } in records.transfers {
    invariant every leg: Leg {
      legs.has(leg)
        == (items.has(leg.item) and any each in records.transfers[..at] { leg.is_by_truck(each) })
    }

    if items.has(item) and arrived is some(day) {
      legs.push(Leg { item, from, left: shipped, to, arrived: day })
    }
  }

  spec by_truck = legs
  by_sale = records.customer_returns.group_by(each => each.sale)
  for at, sale in records.sales {
    invariant every leg: Leg {
      legs.has(leg)
        == (by_truck.has(leg)
          or (items.has(leg.item) and any each in records.sales[..at] {
            any brought in records.customer_returns { leg.is_by_customer(each, brought) }
          }))
    }

    if not items.has(sale.item) { continue }
    brought_back = by_sale.get(sale.id) else continue
    add_legs(edit legs, sale, brought_back)
  }

  legs
}

fn add_legs(edit legs: List<Leg>, sale: Sale, brought_back: [CustomerReturn]) {
  proved require every each in brought_back { each.sale == sale.id }
  claim every leg: Leg {
    legs.has(leg)
      == ((old legs).has(leg) or any each in brought_back { leg.is_by_customer(sale, each) })
  }

  for CustomerReturn { store, returned, .. } in brought_back {
    if store == sale.store { continue }
    legs.push(Leg {
      item: sale.item,
      from: sale.store,
      left: sale.sold,
      to: store,
      arrived: returned,
    })
  }
}
