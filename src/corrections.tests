import ./model
import ./samples { day }

test "the list is that of a retailer that follows every unit" (seed: u64, number: u8) {
  retailer = model.trade(seed)
  as_of = day(2 + number % model.last_day)
  expect find_corrections(retailer.records, as_of)
    == retailer.corrections.filter(each => each.counted < as_of)
}
