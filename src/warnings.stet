// Finds what may be a slip in the records, but isn't a reason to refuse them.
import ./records { Records }

// Returns the suppliers that agreements or announcements name and no lot has, once each and in
// order of name. They earn nothing, so each may be a misspelling.
pub fn unknown_suppliers(records: Records) -> List<Text> {
  claim every name: Text {
    is_named = (any each in records.agreements { each.supplier == name })
      or any each in records.announcements { each.supplier == name }
    result.has(name) == (is_named and every lot in records.lots { lot.supplier != name })
  }

  claim every at in 1..result.size { result[at - 1] < result[at] }

  named =
    records.agreements.map(each => each.supplier) + records.announcements.map(each => each.supplier)
  Set.of(named).difference(Set.of(records.lots.map(lot => lot.supplier))).keys().sorted()
}
