#!/bin/sh
# A new project adds the library as README.md says to, runs the example that's shown there, and then
# uses each name that README.md lists under "The library".
set -e
project=$(cd "$(dirname "$0")/.." && pwd)
sed -n '/^## The library/,/^## What/p' "$project/README.md" > section
block() { sed -n "/^\`\`\`$1\$/,/^\`\`\`\$/p" section | sed '1d;$d'; }

ln -s "$project" pricedrop
block sh > setup.sh
block stet > example.stet
block text > expected
sh -e setup.sh
cp example.stet shop/src/main.stet
(cd shop && stet run) > printed
diff expected printed

cat > shop/src/main.stet <<'END'
import local/pricedrop {
  Agreement, Announcement, Claim, Correction, Count, CustomerReturn, Holding, Lot, OnShortage,
  Problem, Records, Report, Revision, Sale, Skipped, SupplierReturn, Transfer,
}
import time { Date }

fn march(day: Int) -> Date { Date.of(2026, 3, day) else panic("that's a date") }

fn main() {
  records = Records {
    agreements: [Agreement { supplier: "Acme", starts: march(1), ends: none, window_days: 60 }],
    announcements: [
      Announcement { supplier: "Acme", item: "kettle", effective: march(10), price: 18 },
      Announcement { supplier: "ACME", item: "kettle", effective: march(10), price: 18 },
    ],
    lots: pricedrop.read_rows<Lot>(
      "id,supplier,item,units,unit_cost,bought,store,arrived\n"
        + "L1,Acme,kettle,100,20.00,2026-03-01,North,2026-03-02\n"
    ),
    sales: [Sale { id: "S1", item: "kettle", units: 10, store: "North", sold: march(3) }],
    transfers: List<Transfer>(),
    customer_returns: List<CustomerReturn>(),
    supplier_returns: List<SupplierReturn>(),
    counts: [Count { id: "K1", item: "kettle", units: 60, store: "North", counted: march(4) }],
  }

  as_of = march(31)
  claims: List<Claim> = pricedrop.find_claims(records, as_of)
  revisions: List<Revision> = pricedrop.revise([], records, as_of)
  holdings: List<Holding> = pricedrop.find_holdings(records, as_of)
  corrections: List<Correction> = pricedrop.find_corrections(records, as_of)
  Console.print(pricedrop.write_rows(claims) + pricedrop.write_revisions(revisions))
  Console.print(pricedrop.write_rows(holdings) + pricedrop.write_rows(corrections))
  Console.print(pricedrop.write_lot_totals(claims) + pricedrop.write_supplier_totals(claims))
  Console.print("{pricedrop.totals_by_lot(claims)[("Acme", "L1")]} {revisions[0].adjustment()}")
  Console.print("{pricedrop.totals_by_supplier(claims)["Acme"]} {holdings[0].location == :store}")
  Console.print(pricedrop.unknown_suppliers(records).join(" "))

  var short = copy records
  short.sales.push(Sale { id: "S2", item: "mug", units: 1, store: "North", sold: march(3) })
  _ = pricedrop.find_claims(short, as_of) catch Problem(problem) {
    Console.print("{problem.kind == :sale and problem.reason is :too_few(_, _, _, 0)} {problem}")
  }

  skip = OnShortage.skip
  report: Report<Claim> = pricedrop.report_claims(short, as_of, skip)
  for Skipped { item, problem } in report.skipped { Console.print("{item}: {problem}") }
  Console.print("{report.lines == claims}")
  Console.print("{pricedrop.report_revisions([], short, as_of, skip).lines == revisions}")
  Console.print("{pricedrop.report_holdings(short, as_of, skip).lines == holdings}")
  Console.print("{pricedrop.report_corrections(short, as_of, skip).lines == corrections}")
}
END
(cd shop && stet run) > printed
diff - printed <<'END'
supplier,lot,item,cut,units,old_cost,new_price,amount
Acme,L1,kettle,2026-03-10,60,20.00,18.00,120.00
supplier,lot,cut,filed_units,revised_units,filed_amount,revised_amount,adjustment
Acme,L1,2026-03-10,0,60,0.00,120.00,120.00

supplier,lot,item,bought,location,name,units,unit_cost
Acme,L1,kettle,2026-03-01,store,North,60,18.00
id,item,store,counted,expected,units,missing,found,extra
K1,kettle,North,2026-03-04,90,60,30,0,0

supplier,lot,amount
Acme,L1,120.00
supplier,amount
Acme,120.00

120.00 120.00
120.00 true
ACME
true sale S2: North has only 0 of mug left on 2026-03-03
mug: sale S2: North has only 0 of mug left on 2026-03-03
true
true
true
true
END

# A call that README.md gains has to be tried here too.
for call in $(grep -o '`[a-z_]*[(<]' section | tr -d '`(<'); do
  grep -q "pricedrop\.$call[(<]" shop/src/main.stet || { echo "$call isn't tried"; exit 1; }
done
