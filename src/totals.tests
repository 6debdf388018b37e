import ./samples { claim_on }

test "claims are added up by lot and by supplier" {
  claims = [
    claim_on("L1", 10, 3),
    claim_on("L1", 20, 2),
    claim_on("L2", 20, 1),
    claim_on("L3", 5, 7, supplier: "Bolt"),
  ]
  expect totals_by_lot(claims).map(((supplier, lot), amount) => "{supplier} {lot} {amount}")
    == ["Acme L1 5.00", "Acme L2 1.00", "Bolt L3 7.00"]
  expect totals_by_supplier(claims).map((supplier, amount) => "{supplier} {amount}")
    == ["Acme 6.00", "Bolt 7.00"]
}
