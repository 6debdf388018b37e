import ./model
import ./samples { day }

test "the list is that of a retailer that follows every unit" (seed: u64, number: u8) {
  retailer = model.trade(seed)
  as_of = day(2 + number % model.last_day)
  expect find_corrections(retailer.records, as_of)
    == retailer.corrections.filter(each => each.counted < as_of)
}

test "the model is busy enough to lose, find and add units, and to sell some that it overlooked" {
  retailer = model.trade(1)
  expect retailer.corrections.any(each => each.missing > 0)
  expect retailer.corrections.any(each => each.found > 0)
  expect retailer.corrections.any(each => each.extra > 0)
  expect retailer.miscounts > 0
}
