// Adds claims up by supplier and by lot.
import ./claims { Claim }
import ./records { Money }

// Suppliers are in the order that they first appear.
pub fn totals_by_supplier(claims: [Claim]) -> Map<Text, Money> {
  claim every supplier: Text {
    (result.get(supplier) else 0).units
      == claims.sum(each => if each.supplier == supplier { each.amount.units } else { 0 })
  }

  var totals = Map<Text, Money>()
  for line in claims { totals.get_or_insert(line.supplier, 0) += line.amount }
  totals
}

// The keys are (supplier, lot), in the order that they first appear.
pub fn totals_by_lot(claims: [Claim]) -> Map<(Text, Text), Money> {
  claim every key: (Text, Text) {
    (result.get(key) else 0).units
      == claims.sum(each => if (each.supplier, each.lot) == key { each.amount.units } else { 0 })
  }

  var totals = Map<(Text, Text), Money>()
  for line in claims {
    totals.get_or_insert((line.supplier, line.lot), 0) += line.amount
  }

  totals
}
