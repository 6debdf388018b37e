import ./model
import ./samples { day }
import ./timeline { timelines }

// Each cut and each swap looks at every place, so the places mustn't pile up as the years go by.
test "a replay keeps track of just the sold units that are still to come back" (
  seed: u64,
  number: u8,
) {
  records = model.trade(seed).records
  today = day(1 + number % model.last_day)
  var tracked = 0
  for item, events in timelines(records) {
    for place, pile in replay(item, events, today).piles {
      expect pile.units > 0
      if not place.is_unsold() and place != :gone { tracked += pile.units }
    }
  }

  sold = Set.of(records.sales.filter(each => each.sold < today).map(each => each.id))
  to_come = records.customer_returns.filter(each => sold.has(each.sale) and each.returned >= today)
  expect tracked == to_come.sum(each => each.units)
}
