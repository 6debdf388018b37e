# Supplier price drop claims

A library, with a small command, that works out what suppliers owe a retailer when they cut the price of goods that it has already bought. It replays purchases, sales, transfers, returns and stock counts to find which units were unsold at each cut, including those on trucks. Each one that's young enough earns the gap between its cost and the new price, and that price becomes its cost. NOTES.md has the finer rules.

## The command
Build it with `stet release -o out/pricedrop`. It reads a folder of CSV files, such as demo/, and prints CSV.

    out/pricedrop claims demo                     # what each cut earned on each lot
    out/pricedrop lots demo                       # the total for each lot
    out/pricedrop suppliers demo                  # the total for each supplier
    out/pricedrop stock demo --as-of 2026-03-10   # where the unsold units were that morning
    out/pricedrop counts demo                     # what each stock count changed

Every command takes `--as-of`, and leaves out cuts after that day, or else after today. It exits with 1 for a bad record, 2 for a wrong option or a file that can't be read, and 3 if output was lost.

If agreements or announcements name a supplier that no lot has, such as "ACME" for "Acme", a command that succeeds warns on standard error, with a line for each such name, in order of name. Its output and exit code are the same. An item that was never bought gets no warning, since price lists are full of those, so a misspelt item goes unnoticed.

Keep the claims that you file. When a late report arrives, add its rows to the records, and `revise` prints what has changed. Here 15 more kettles turn out to have been sold, and two claims fall by 10.00 and 37.50:

    mkdir -p tmp && cp -r demo tmp/books
    out/pricedrop claims tmp/books > tmp/filed.csv
    echo S5,kettle,15,North,2026-03-02 >> tmp/books/sales.csv
    out/pricedrop revise tmp/books tmp/filed.csv

Once you've sent a revision, save the claims again, so that the next one starts from them.

Every file but counts.csv has to be there, even if some have only their header. A counts.csv that's there has to be readable, so a link whose target has gone is an error. A column marked ? may have empty cells: the agreement has no end, or the goods are still on the truck.

| File | Columns |
|-|-|
| agreements.csv | supplier, starts, ends?, window_days |
| announcements.csv | supplier, item, effective, price |
| lots.csv | id, supplier, item, units, unit_cost, bought, store, arrived? |
| sales.csv | id, item, units, store, sold |
| transfers.csv | id, item, units, from, to, shipped, arrived? |
| customer_returns.csv | id, sale, units, store, returned |
| supplier_returns.csv | id, lot, units, store, shipped |
| counts.csv | id, item, units, store, counted |

A million records take about 3 seconds and 650 MB. With a recall from every store they take about as long, and about 1 GB.

## Short items
One mistyped sale can leave a store short, and that stops every command. With `--skip-short`, which every command takes, an item is skipped if its records would be refused for a shortage on that as-of day. It has no claims, even for cuts before its shortage, adds nothing to the totals, and has no lines in the stock list or the list of counts. What you filed for it stands: `revise` prints nothing for a lot if its present item is skipped, or if any line was filed for it under a skipped item. Such a lot waits even if its present item has claims. Any other bad record still stops everything.

Each skipped item gets a line on standard error, in order of name and before any unknown suppliers:

    pricedrop: warning: skipped drill: sale S2: South has only 20 of drill left on 2026-03-20

The exit code is 0, even if every item is skipped, or 3 if those warnings can't be written.

**A sale under a misspelt item is skipped as an item of its own, which can leave the real item's claim too high.** If "ketle" is skipped, the kettles that it sold still count as unsold.

**Claims that you save with `--skip-short` lack the skipped items.** If you had already filed for one, keep its old lines in your filed claims, or a later revision will ask for them again. If a waiting lot is now under another item, keep its old lines in place of its new ones, which you haven't filed.

## Stock counts
A count gives the units in a store at the end of a day, after its sales and without its trucks. From then on the books have just that many there.

- If it's fewer than expected, the earliest bought units go **missing**. They earn nothing, and aren't in the stock list. Earlier cuts stand, including one on the count's own day.
- If it's more, that store's missing units are **found**, the latest bought first, and the next cut claims their whole gap.
- Any beyond those are **extra**, which is how to enter opening stock: count it on the day before the records start. Extra units never earn, and are sold before any lot. The stock list shows them first, with no supplier, lot, date or cost.

If a count overlooks goods and the store then needs them, just enough missing units come back that day, after its cuts. A late count is revised like any late report.

`counts` lists the counts before the as-of day, by day and then id. `expected` is what the books had just before the count, and the last three columns are what the count itself changed. So units that a day's records brought back are in no line's `found`.

    printf 'id,item,units,store,counted\nK1,drill,9,South,2026-03-13\n' > tmp/books/counts.csv
    out/pricedrop counts tmp/books

    id,item,store,counted,expected,units,missing,found,extra
    K1,drill,South,2026-03-13,12,9,3,0,0

## What the records can't show
**Goods that are lost before a cut, and only counted after it, are still claimed.** A count doesn't say when they went, so they're missing only from the end of its day.

**A return to a supplier doesn't correct an earlier cut, which can leave a claim too high.** Say we buy 10 old and 10 young units, sell 10, claim a cut on the young ones, and then send all the old ones back. The young ones must have been those sold, but the claim stands, and `revise` reports nothing.

A return to a supplier is refused, whatever the as-of day, unless its lot could have reached that store by the day that it's shipped. A lot could be in its own store from the day that it arrived. From any store where it could be, it could go on by a transfer of that item that has arrived, or by a sale of that item that's returned at another store, if that leaves on or after the day that the lot could have got there. Only stores and dates matter, and not numbers of units or stock counts. So after a transfer of one unit, a mistyped return of a hundred can still get through.

**A swap for a return to a supplier is a guess, which can lose a claim.** If a store sends back units of a lot that the books have elsewhere, its earliest units are taken to have gone there instead. But a swap never puts a unit where its lot couldn't have been, by the test above:

| For | The lot has to have been able to reach |
|-|-|
| a store, or its missing units | that store, by the day of the return to the supplier |
| a transfer's truck | the store that it left, by the day that it left |
| units that a customer brings back | the store that sold them, by the day of the sale |

A unit that fails counts as sold, and the place gets an extra unit, which is like any other but is no count's `extra`. Extra units never earn, so this rule can lose a claim on the units that were really there. A unit that passes may still not be the one that was there.

A store is short only if a day's records, all taken together, leave it below zero of an item even with its missing units back. Same-day transfers go in order of id, and one that lacks the units waits for the others. If they get stuck, which units move is a guess: those that would go all the way round a loop of the waiting transfers are taken to have stayed where they were, and the rest move as usual. Loops are found by following those transfers from store to store, the lowest id first. So a same-day round trip is accepted even if the store never had the goods.

## The library
It reads no files and no clock. With this project in a folder named pricedrop, run this beside it to add the library to a new project:

```sh
stet new shop tool empty
cd shop
stet add ../pricedrop local/pricedrop
```

Put this in shop's src/main.stet:

```stet
import local/pricedrop { Agreement, Announcement, Lot, Records, Sale }
import time { Date }

fn march(day: Int) -> Date { Date.of(2026, 3, day) else panic("March has that day") }

fn main() {
  records = Records {
    agreements: [Agreement { supplier: "Acme", starts: march(1), ends: none, window_days: 60 }],
    announcements: [
      Announcement { supplier: "Acme", item: "kettle", effective: march(10), price: 18.00 },
    ],
    lots: [Lot {
      id: "L1",
      supplier: "Acme",
      item: "kettle",
      units: 100,
      unit_cost: 20.00,
      bought: march(2),
      store: "North",
      arrived: march(4),
    }],
    sales: [Sale { id: "S1", item: "kettle", units: 40, store: "North", sold: march(6) }],
  }

  for line in pricedrop.find_claims(records, march(31)) {
    Console.print("{line.supplier} owes {line.amount} on {line.units} units of {line.lot}")
  }
}
```

Then `stet run` prints:

```text
Acme owes 120.00 on 60 units of L1
```

pricedrop.stet has all the types and calls. A `Records` has a list for each of the files above, whose rows have a field for each column. The first four calls fail with a `Problem` that names the record at fault.

| Call | Returns |
|-|-|
| `find_claims(records, as_of)` | the claims, by supplier, lot and cut |
| `revise(filed, records, as_of)` | the changes to the claims that were filed |
| `find_holdings(records, day)` | the unsold stock at the start of a day |
| `find_corrections(records, as_of)` | what each count before that day changed |
| `totals_by_supplier(claims)`, `totals_by_lot(claims)` | the claims added up |
| `unknown_suppliers(records)` | the names that the command warns of |
| `read_rows<T>(text)` | the records or claims in a CSV text, such as each `Lot` |
| `write_rows(rows)` | records, claims, stock or counts as CSV |
| `write_revisions(revisions)`, `write_supplier_totals(claims)`, `write_lot_totals(claims)` | the CSV that the command prints for those |

To skip short items, call `report_claims(…)`, `report_revisions(…)`, `report_holdings(…)` or `report_corrections(…)`, with the same arguments and then `:skip` (or `:refuse`, to fail as above). Each returns a `Report`, with the `lines` and the items that were `skipped`. Those are in order of name, each with its `Problem`.

## What's proved
The proofs start from a `Records` and end at the library's results. They're about calls that return, so they don't rule out a panic or a call that never ends. The rules for claims and stock are for items that aren't skipped, and those for revisions are for lots that aren't waiting for one.

**The exact amounts aren't proved.** It's proved how many units each store and truck holds, and what a cut earns on the units that it finds there. Which lots those units belong to is only tested, and so is the rule that sales and transfers take the earliest bought.

**The claims that you file**
- Each line is for a lot in the records, at a price that its supplier announced for that item and day, no later than the as-of day. An agreement was in force, and the lot was bought within its window. The old cost is above that price, and no more than was paid.
- Each line's amount is its units times its drop.
- A lot's lines claim all that the cuts refunded on it and nothing else, both in money and in units. They never add up to more than was paid for the lot.

**Cuts and refunds**
- An announcement is a cut exactly when an agreement is in force and one of these holds:
  - It's that supplier's first for the item.
  - Its price is below the previous one's.
  - We paid that supplier more for the item, on or after the previous one's day and before its own.
- Each cut up to the as-of day is applied once. It finds as many units in each store and on each truck as the records and counts put there before its day.
- It refunds each of those once if it's that supplier's, within the window and dearer than the new price, and lowers its cost to that price. It leaves every other unit alone, including those that are sold, sent back, missing or extra.
- Each lot's refunds and its units' reduced costs add up to what was paid for it, so no drop is refunded twice.

**Stock**
- Every unit that was bought is counted exactly once, whether it's unsold, sold, sent back or missing.
- The stock list has as many units of an item in each store and on each truck as the records and counts put there before that day.
- A unit keeps its lot and its cost when it moves.
- A return to a supplier lowers the number of units in its own store, and in no other store or truck. It leaves no more of its lot than the retailer kept, counting missing units.
- Such a return gives no store, truck or customer a unit whose lot couldn't have been there, and no store such a missing unit. That it makes all the other swaps is only tested.
- If such a return has to swap for units of its lot that the books have elsewhere, it takes those that customers will bring back, then missing ones, and only then those in other stores or on trucks.
- An item's records are sorted by day, by part of the day, and by id.

**Counts**
- After a count, the store holds exactly what was counted, whatever was reported before it. Each later day changes that by just its own records, and never to below zero.
- A count makes the earliest bought units missing, and brings back the latest first. It adds extra units only once none of that store's is missing, and changes the number of units nowhere else.

**Revisions and totals**
- A lot has one revision for each cut whose units or amount have changed, and no others. It shows what was filed and what's now claimed, and the amount filed plus its adjustment is the amount now claimed.
- The totals by lot and by supplier are the sums of their claims.

**Refusals and warnings**
- Records that have any of these give no claims, stock, revisions or list of counts:
  - a repeated id
  - an agreement that overlaps another, or ends before it starts
  - two prices from a supplier, or two counts at a store, for one item and day
  - an arrival before its departure
  - a return that's too early or too large, or whose sale or lot is unknown
  - a return to a supplier from a store that its lot couldn't have reached
  - totals that could overflow
- Otherwise, claims, stock and the list of counts are refused only for a true shortage: a store ends a day below zero of an item, whether we ignore its counts or start from any earlier one. The refusal names that store, item and day.
- The unknown suppliers are just those that an agreement or an announcement names and no lot has, once each and in order.

**Skipping short items**
- An item is skipped only if you asked for that and it has a true shortage, which is reported with it.
- If you did ask, no shortage stops the claims, the stock list or the list of counts.
- A skipped item has no claims and no stock.
- A lot gets no revision if its present item is skipped, or if any line was filed for it under a skipped item. Every other lot is revised as usual.

## What's only tested
- Which lots end up in which place, and so the exact amounts. That depends on which units a sale or a transfer takes, which part of the day a record falls in, the order of waiting transfers, which round trips are canceled, which sold or overlooked units come back, and which units a return to a supplier swaps in, and where. Claims, stock and the list of counts are compared with those of a simulated retailer that follows every unit, and test/large_chain.py checks a year of a large chain, with and without monthly counts.
- That no unit is listed or claimed in a place that its lot couldn't have reached. It's proved of each swap, but not of the other moves.
- That every shortage before the as-of day is refused or skipped, that no later one is, and which record and how many units a refusal names.
- That the other items get exactly the lines that they'd get if the short ones were put right, apart from waiting lots, that a skipped item's refusal is the one that it would have had alone, and that each is warned of once and in order.
- That nothing on or after a cut's day changes what it earned.
- That a cut's lines for a lot never have more units than the retailer kept.
- That records that are accepted without counts are accepted with them.
- That `revise` accepts good records and filed claims. It takes the filed lines on trust, and checks only that their totals don't overflow and that no cut is after the as-of day.
- The lines in the list of counts, the lots and costs in the stock list, and the order of the lines in every result.
- That recalls take seconds. test/recalls_by_chain_shape.py times chains of many shapes, and test/recall_of_store_lots.py and test/recall_and_round_trips_by_region.py time two more. Routes are searched separately for each store and day that a lot arrived, so many thousands of those that each need a long route can take longer.
- That another project can add the library, run the example above and make each call, in test/library.sh.
- That a file that can't be read is never taken for an empty one, in test/unreadable_files.sh.
- Reading and writing CSV, the command, and that pricedrop.stet passes each call on to the function that the proofs are about.
