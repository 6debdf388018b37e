# Supplier price drop claims

Some suppliers promise that when they cut a price, they'll refund the difference on goods that a retailer has bought and not yet sold. This library, with its small command, works out what they owe. It replays the retailer's purchases, sales, transfers, returns and stock counts to find which units were unsold at each cut, including those on trucks.

## An example
The folder demo/ has the records of a small retailer. From the top of this project, build the command:

    stet build -o tmp/pricedrop

Then ask for the demo's claims:

```console
$ tmp/pricedrop claims demo
supplier,lot,item,cut,units,old_cost,new_price,amount
Acme,L2,kettle,2026-03-10,100,20.00,18.00,200.00
Acme,L2,kettle,2026-04-01,72,18.00,15.50,180.00
Acme,L3,kettle,2026-04-01,50,17.00,15.50,75.00
Bolt,L4,drill,2026-03-15,12,80.00,72.00,96.00
```

A *lot* is one purchase, and each line is what one cut earned on one lot. The first says that Acme cut its kettles to 18.00 on March 10. All 100 in lot L2 were unsold then, and had cost 20.00 each, so Acme owes 200.00. They now count as costing 18.00, and the next cut is claimed from there. The kettles in lot L1 earn nothing, since Acme protects only those bought in the 60 days before a cut.

Keep the claims that you file with your suppliers. When a late report arrives, add it to the records, and `revise` prints what has changed. Here 15 more kettles turn out to have been sold on March 2, so two claims fall by 10.00 and 37.50:

```console
$ mkdir -p tmp/records && cp demo/* tmp/records
$ tmp/pricedrop claims tmp/records > tmp/filed.csv
$ echo S5,kettle,15,North,2026-03-02 >> tmp/records/sales.csv
$ tmp/pricedrop revise tmp/records tmp/filed.csv
supplier,lot,cut,filed_units,revised_units,filed_amount,revised_amount,adjustment
"Acme","L2","2026-03-10","100","95","200.00","190.00","-10.00"
"Acme","L2","2026-04-01","72","57","180.00","142.50","-37.50"
```

Once you've sent a revision, save the claims again, so that the next one starts from them. For real use, build with `stet release -o out/pricedrop`, which also checks the proofs and runs the tests.

## The files
The records are a folder of CSV files. All but counts.csv have to be there, even if some have only their header.

| File | Each row is | Columns |
|-|-|-|
| agreements.csv | a supplier's promise to refund cuts on units bought up to `window_days` earlier | supplier, starts, ends?, window_days |
| announcements.csv | a supplier's new price for an item | supplier, item, effective, price |
| lots.csv | a purchase, which goes to one store | id, supplier, item, units, unit_cost, bought, store, arrived? |
| sales.csv | a sale | id, item, units, store, sold |
| transfers.csv | a shipment from one store to another | id, item, units, from, to, shipped, arrived? |
| customer_returns.csv | units of a sale that a customer brought back | id, sale, units, store, returned |
| supplier_returns.csv | units of a lot that a store sent back to the supplier | id, lot, units, store, shipped |
| counts.csv | the units that a store counted at the end of a day | id, item, units, store, counted |

A column marked ? may have empty cells: the agreement has no end, or the goods are still on the truck. Sales and transfers don't name a lot, so they're taken to use the store's earliest bought units. A unit keeps its purchase date and its cost when it moves.

One bad record stops every command. Besides a row that can't be read, these are refused:
- an id that's repeated within a file
- an agreement that ends before it starts, or overlaps another with the same supplier
- two prices from a supplier, or two counts at a store, for one item and day
- an arrival before its departure
- a return that's too early or too large, or whose sale or lot is unknown
- a return to a supplier from a store that its lot couldn't have reached
- totals that could overflow

## The commands
| Command | What it prints, as CSV |
|-|-|
| `claims FOLDER` | what each cut earned on each lot |
| `lots FOLDER` | the total for each lot |
| `suppliers FOLDER` | the total for each supplier |
| `revise FOLDER FILED` | the changes to the claims that were filed |
| `stock FOLDER` | the stock list, which says where the unsold units were that morning |
| `counts FOLDER` | what each stock count changed |

Each command works as of today, or of the day that you give it, as in `--as-of 2026-03-10`, and leaves out later cuts. It exits with 1 for a bad record, 2 for a wrong option or a file that can't be read, and 3 if output was lost. A counts.csv that's there has to be readable too, so a link whose target has gone is an error.

If agreements or announcements name a supplier that no lot has, such as "ACME" for "Acme", a command that succeeds warns on standard error, with a line for each such name, in order of name. Its output and exit code are the same.

## Stock counts
A count gives the units in a store at the end of a day, after its sales and without its trucks. The program believes it, whatever the other records led it to expect.

- If it's fewer than expected, the earliest bought units go *missing*. They earn nothing, and aren't in the stock list. Earlier cuts stand, including one on the count's own day.
- If it's more, that store's missing units are *found*, the latest bought first. The next cut is claimed from the cost that they had when they went missing.
- Any beyond those are *extra*, which is how to enter opening stock: count it on the day before the records start. Extra units never earn, and are sold before any lot. The stock list shows them first, with no supplier, lot, date or cost.

If a count overlooks goods and the store then needs them, just enough missing units come back that day, after its cuts. A late count is revised like any late report.

`counts` lists the counts before the as-of day, by day and then id. Its last three columns are what the count itself changed, so units that came back because a store needed them are in no line's `found`.

```console
$ printf 'id,item,units,store,counted\nK1,drill,9,South,2026-03-13\n' > tmp/records/counts.csv
$ tmp/pricedrop counts tmp/records
id,item,store,counted,expected,units,missing,found,extra
K1,drill,South,2026-03-13,12,9,3,0,0
```

## Short items
A store is *short* of an item if a day's records, all taken together, leave it below zero even with its missing units back. One mistyped sale can do that, and it stops every command. With `--skip-short`, which every command takes, an item that would be refused for a shortage on that as-of day is skipped instead. Any other bad record still stops everything, even if it's for that item.

A skipped item has no claims, even for cuts before its shortage. It adds nothing to the totals, and has no lines in the stock list or the list of counts. What you filed for it stands: `revise` prints nothing for a lot if its present item is skipped, or if any line was filed for it under a skipped item, even if its present item has claims.

Each skipped item gets a line on standard error, in order of name and before any unknown suppliers:

    pricedrop: warning: skipped drill: sale S2: South has only 20 of drill left on 2026-03-20

The exit code is 0, even if every item is skipped, or 3 if those warnings can't be written.

## Returns to suppliers
A return to a supplier is refused, whatever the as-of day, unless its lot *could have reached* that store by the day that it's shipped. A lot could be in its own store from the day that it arrived. From any store where it could be, it could go on by a transfer of that item that has arrived, or by a sale of that item that's returned at another store, if that leaves on or after the day that the lot could have got there.

Such a return names its lot, so it can show that the program guessed wrong about which units went where. Say that lot A was taken to have gone to South, and then North sends all of A back. The program makes a *swap*: it takes A out of South, and supposes that North's earliest units went there instead. But a swap never puts a unit where its lot couldn't have been:

| For | The lot has to have been able to reach |
|-|-|
| a store, or its missing units | that store, by the day of the return to the supplier |
| a transfer's truck | the store that it left, by the day that it left |
| units that a customer brings back | the store that sold them, by the day of the sale |

A unit that fails this test counts as sold, and the place gets an extra unit, which is like any other but is no count's `extra`.

## Limits

### What the records can't show
- **Goods that are lost before a cut, and only counted after it, are still claimed.** A count doesn't say when they went, so they're missing only from the end of its day.
- **A return to a supplier doesn't correct an earlier cut, which can leave a claim too high.** Say you buy 10 old and 10 young units, sell 10, claim a cut on the young ones, and then send all the old ones back. The young ones must have been those sold, but the claim stands, and `revise` reports nothing.
- **A swap is a guess, which can lose a claim.** The extra units that it makes never earn, though the units that were really there might have. A unit that passes its test may still not be the one that was there.
- **One return to a supplier can earn differently in one row than in two.**
- **Only stores and dates decide where a lot could have reached,** and not numbers of units or stock counts. So after a transfer of one unit, a mistyped return of a hundred can still get through.
- **A same-day round trip is accepted even if the store never had the goods.** Same-day transfers go in order of id, and one that lacks its units is tried again after the others. If some still can't go, which units move is a guess: those that would go all the way round a loop of these transfers are taken to have stayed where they were, and the rest move as usual. Loops are found by following those transfers from store to store, the lowest id first.

### Slips that pass in silence
Each of these can change a claim with no refusal and no warning:
- a count that's too high, or that hides an arrival that was never entered
- a transfer that only counts show
- a misspelt store, or a misspelt item in an announcement, since price lists are full of items that were never bought
- a lot under the wrong item or supplier
- a wrong year or price
- a canceled order that's left in lots.csv, which earns as if it were still on the truck
- an old lot or agreement that's taken out, whose claims `revise` then withdraws
- a file named Counts.csv, which is ignored where case matters
- a stray quote or comma that reaches a spare column, which can swallow a row or part of a price
- a file that's cut short at the end of a row or within its last number, since it's refused only if its last row no longer reads

### Revising and skipping
- **`revise` trusts the filed lines, even doubled or cut ones.** If they can be read, it checks only that their totals don't overflow and that no cut is after the as-of day.
- **A sale under a misspelt item is skipped as an item of its own, which can leave the real item's claim too high.** If "ketle" is skipped, the kettles that it sold still count as unsold.
- **Claims that you save with `--skip-short` lack the skipped items.** If you had already filed for one, keep its old lines in your filed claims, or a later revision will ask for them again. If one of their lots is now under another item, keep its old lines in place of its new ones, which you haven't filed.

### Names, files and size
- Some rows are printed in quotes, and names such as 00123 get an apostrophe in front, so that a spreadsheet won't change or run them. `revise` reads them back, but a supplier's program may not match them.
- A lot whose id starts with an apostrophe and a space is withdrawn and filed again by `revise`.
- A file of records that links outside its folder is refused.
- A million records take about 3 seconds and 650 MB. If every store sends goods back to the supplier, they take about as long, and about 1 GB. Where a lot could have reached is searched separately for each store and day that one arrived, so many thousands of those that each need a long route can take longer.

## The library
It reads no files and no clock. With this project in a folder named pricedrop, run this beside it to add the library to a new project:

```sh
stet new shop tool empty
cd shop
stet add ../pricedrop local/pricedrop
```

Put this in shop's src/main.stet:

```stet
import local/pricedrop { Agreement, Announcement, Lot, Records, Sale }
import time { Date }

fn march(day: Int) -> Date { Date.of(2026, 3, day) else panic("March has that day") }

fn main() {
  records = Records {
    agreements: [Agreement { supplier: "Acme", starts: march(1), ends: none, window_days: 60 }],
    announcements: [
      Announcement { supplier: "Acme", item: "kettle", effective: march(10), price: 18.00 },
    ],
    lots: [Lot {
      id: "L1",
      supplier: "Acme",
      item: "kettle",
      units: 100,
      unit_cost: 20.00,
      bought: march(2),
      store: "North",
      arrived: march(4),
    }],
    sales: [Sale { id: "S1", item: "kettle", units: 40, store: "North", sold: march(6) }],
  }

  for line in pricedrop.find_claims(records, march(31)) {
    Console.print("{line.supplier} owes {line.amount} on {line.units} units of {line.lot}")
  }
}
```

Then `stet run` prints:

```text
Acme owes 120.00 on 60 units of L1
```

pricedrop.stet has all the types and calls. A `Records` has a list for each of the files above, whose rows have a field for each column. The first four calls fail with a `Problem` that names the record at fault.

| Call | Returns |
|-|-|
| `find_claims(records, as_of)` | the claims, by supplier, lot and cut |
| `revise(filed, records, as_of)` | the changes to the claims that were filed |
| `find_holdings(records, day)` | the unsold stock at the start of a day |
| `find_corrections(records, as_of)` | what each count before that day changed |
| `totals_by_supplier(claims)`, `totals_by_lot(claims)` | the claims added up |
| `unknown_suppliers(records)` | the names that the command warns of |
| `read_rows<T>(text)` | the records or claims in a CSV text, such as each `Lot` |
| `write_rows(rows)` | records, claims, stock or counts as CSV |
| `write_revisions(revisions)`, `write_supplier_totals(claims)`, `write_lot_totals(claims)` | the CSV that the command prints for those |

To skip short items, call `report_claims(…)`, `report_revisions(…)`, `report_holdings(…)` or `report_corrections(…)`, with the same arguments and then `:skip` (or `:refuse`, to fail as above). Each returns a `Report`, with the `lines` and the items that were `skipped`. Those are in order of name, each with its `Problem`.

## What's proved
**The exact amounts aren't proved.** It's proved how many units each store and truck holds, and what a cut earns on the units that it finds there. Which lots those units belong to is only tested.

The proofs start from records that have been read, and end at the library's results. They're about calls that return, so they don't rule out a panic or a call that never ends. The rules for claims, cuts, stock and revisions are for what isn't skipped.

- **Claims.** Each line is for a lot in the records, at a price that its supplier announced for that item and day, under an agreement whose window covers the lot. Its amount is its units times its drop. A lot's lines claim just what the cuts refunded on it, and never more than was paid for it.
- **Cuts.** The cuts are just the announcements that NOTES.md calls cuts, if an agreement is in force. Each one up to the as-of day is applied once. It refunds each unsold unit that's that supplier's, within the window and dearer than the new price, and no other. A lot's refunds and its units' reduced costs add up to what was paid for it, so no drop is refunded twice.
- **Stock.** Every unit that was bought is counted exactly once, and keeps its lot and its cost when it moves. Cuts and the stock list find as many units in each store and on each truck as the records and counts put there before that day.
- **Counts.** After a count, the store holds exactly what was counted. The earliest bought units go missing, the latest are found first, and extra units are added only once none of that store's is missing.
- **Returns to suppliers.** A return lowers the number of units in its own store, and in no other store or truck. It leaves no more of its lot than the retailer kept, and its swap always finds enough units for that. It gives no place a unit whose lot couldn't have been there.
- **Revisions and totals.** A lot has one revision for each cut whose units or amount have changed, and no others. What was filed plus its adjustment is what's now claimed. The totals are the sums of their claims.
- **Refusals and warnings.** Records with any fault that's listed under "The files" are refused. Otherwise claims, stock and the list of counts are refused only for a true shortage, whose store, item and day are named. The unknown suppliers are just those that an agreement or an announcement names and no lot has.
- **Skipping.** An item is skipped only if you asked for that and it's truly short, and then no shortage stops the other items. It has no claims and no stock. A lot gets no revision if its item is skipped, or if it was filed under one that is.

## What's only tested
- Which lots end up in which place, and so the exact amounts, are compared with a simulated retailer that follows every unit. That covers which units a sale, a transfer, a return or a swap takes, and the lines of the stock list and the list of counts.
- Tests check that no unit is listed or claimed where its lot couldn't have reached. That's proved of each swap, but not of the other moves.
- They check that nothing on or after a cut's day changes what it earned, and that its lines for a lot never have more units than the retailer kept.
- They check that every shortage before the as-of day is refused or skipped, that no later one is, which record and how many units a refusal names, and that adding counts never causes one.
- They check that skipping leaves the other items' lines as they'd be if the short ones were put right, and that each skipped item is warned of once, in order, with the refusal that it would have had alone.
- Reading and writing CSV, the order of the lines, the command and the calls in pricedrop.stet are only tested, and so is that `revise` accepts good input.
- The scripts in test/ run this page's examples, try files that can't be read and output that's lost, check a year of a large chain, and time large returns to suppliers.
