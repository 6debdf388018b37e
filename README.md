# Supplier price drop claims

A library, with a small command, that works out what suppliers owe a retailer when they cut the price of goods that it has already bought. It replays purchases, sales, transfers and returns to find which units were unsold at each cut, including those on trucks. Each one that's young enough earns the gap between its cost and the new price, and that price becomes its cost. NOTES.md has the finer rules and the open questions.

## The command
Build it with `stet release -o out/pricedrop`. It reads a folder of CSV files, such as demo/, and prints CSV.

    out/pricedrop claims demo                     # what each cut earned on each lot
    out/pricedrop lots demo                       # the total for each lot
    out/pricedrop suppliers demo                  # the total for each supplier
    out/pricedrop stock demo --as-of 2026-03-10   # where the unsold units were that morning

Every command takes `--as-of`, and leaves out cuts after that day, or else after today. It exits with 1 for a bad record, 2 for a wrong option or a file that can't be read, and 3 if output was lost.

Keep the claims that you file. When a late report arrives, add its rows to the records, and `revise` prints what has changed. Here 15 more kettles turn out to have been sold, and two claims fall by 10.00 and 37.50:

    mkdir -p tmp && cp -r demo tmp/books
    out/pricedrop claims tmp/books > tmp/filed.csv
    echo S5,kettle,15,North,2026-03-02 >> tmp/books/sales.csv
    out/pricedrop revise tmp/books tmp/filed.csv

Once you've sent a revision, save the claims again, so that the next one starts from them.

All seven files have to be there, even if some have only their header. A column marked ? may have empty cells: the agreement has no end, or the goods are still on the truck.

| File | Columns |
|-|-|
| agreements.csv | supplier, starts, ends?, window_days |
| announcements.csv | supplier, item, effective, price |
| lots.csv | id, supplier, item, units, unit_cost, bought, store, arrived? |
| sales.csv | id, item, units, store, sold |
| transfers.csv | id, item, units, from, to, shipped, arrived? |
| customer_returns.csv | id, sale, units, store, returned |
| supplier_returns.csv | id, lot, units, store, shipped |

A million records take about 3 seconds and 600 MB.

## The library
It's every module in src/ but main, and reads no files and no clock. Fill in a `Records` (src/records.stet), and call these. The first three fail with a `Problem` that names the record at fault.

| Call | Returns |
|-|-|
| `claims.find_claims(records, as_of)` | the claims, by supplier, lot and cut |
| `revisions.revise(filed, records, as_of)` | the changes to the claims that were filed |
| `holdings.find_holdings(records, day)` | the unsold stock at the start of a day |
| `totals.totals_by_supplier(claims)`, `totals.totals_by_lot(claims)` | the claims added up |

src/sheets.stet reads and writes all of these as CSV.

## What's proved
- However an item's stock is bought, moved and cut, each lot's units in all places add up to the number that was bought. None is lost or counted twice.
- Each lot's refunds and its units' reduced costs add up to what was paid for it, so no drop is refunded twice.
- A cut lowers a unit in a store or on a truck to the new price if it's that supplier's, within the window and dearer than that price. It lowers no other unit, and none that's sold or sent back.
- For each lot and cut, the amount that was filed plus its adjustment is the amount that's now claimed.
- The totals by lot and by supplier are the sums of their claims.

## What's only tested
- Turning records into cuts and moves: which announcements are protected cuts, the order of events, and which units a sale, a transfer or a return takes. So is turning the refunds into lines of a claim. Claims and stock are compared with those of a simulated retailer that follows every unit, and test/large_chain.py checks a year of a large chain.
- That no lot is claimed for more units than the retailer kept.
- Refusing records that contradict each other or whose totals would overflow, which is checked on every call.
- Reading and writing CSV, and the command.
