# Supplier price drop claims

A library, with a small command, that works out what suppliers owe a retailer when they cut the price of goods that it has already bought. It replays purchases, sales, transfers, returns and stock counts to find which units were unsold at each cut, including those on trucks. Each one that's young enough earns the gap between its cost and the new price, and that price becomes its cost. NOTES.md has the finer rules.

## The command
Build it with `stet release -o out/pricedrop`. It reads a folder of CSV files, such as demo/, and prints CSV.

    out/pricedrop claims demo                     # what each cut earned on each lot
    out/pricedrop lots demo                       # the total for each lot
    out/pricedrop suppliers demo                  # the total for each supplier
    out/pricedrop stock demo --as-of 2026-03-10   # where the unsold units were that morning
    out/pricedrop counts demo                     # what each stock count changed

Every command takes `--as-of`, and leaves out cuts after that day, or else after today. It exits with 1 for a bad record, 2 for a wrong option or a file that can't be read, and 3 if output was lost.

If agreements or announcements name a supplier that no lot has, such as "ACME" for "Acme", a command that succeeds warns on standard error, with a line for each such name, in order of name. Its output and exit code are the same. An item that was never bought gets no warning, since price lists are full of those, so a misspelt item goes unnoticed.

Keep the claims that you file. When a late report arrives, add its rows to the records, and `revise` prints what has changed. Here 15 more kettles turn out to have been sold, and two claims fall by 10.00 and 37.50:

    mkdir -p tmp && cp -r demo tmp/books
    out/pricedrop claims tmp/books > tmp/filed.csv
    echo S5,kettle,15,North,2026-03-02 >> tmp/books/sales.csv
    out/pricedrop revise tmp/books tmp/filed.csv

Once you've sent a revision, save the claims again, so that the next one starts from them.

Every file but counts.csv has to be there, even if some have only their header. A column marked ? may have empty cells: the agreement has no end, or the goods are still on the truck.

| File | Columns |
|-|-|
| agreements.csv | supplier, starts, ends?, window_days |
| announcements.csv | supplier, item, effective, price |
| lots.csv | id, supplier, item, units, unit_cost, bought, store, arrived? |
| sales.csv | id, item, units, store, sold |
| transfers.csv | id, item, units, from, to, shipped, arrived? |
| customer_returns.csv | id, sale, units, store, returned |
| supplier_returns.csv | id, lot, units, store, shipped |
| counts.csv | id, item, units, store, counted |

A million records take about 3 seconds and 650 MB.

## Short items
One mistyped sale can leave a store short, and that stops every command. With `--skip-short`, which every command takes, an item is skipped if its records would be refused for a shortage on that as-of day. It has no claims, even for cuts before its shortage, adds nothing to the totals, and has no lines in the stock list or the list of counts. `revise` prints nothing for it, so what you filed for it stands. Any other bad record still stops everything.

Each skipped item gets a line on standard error, in order of name and before any unknown suppliers:

    pricedrop: warning: skipped drill: sale S2: South has only 20 of drill left on 2026-03-20

The exit code is 0, even if every item is skipped, or 3 if those warnings can't be written.

**A sale under a misspelt item is skipped as an item of its own, which can leave the real item's claim too high.** If "ketle" is skipped, the kettles that it sold still count as unsold.

**Claims that you save with `--skip-short` lack the skipped items.** If you had already filed for one, keep its old lines in your filed claims, or a later revision will ask for them again.

## Stock counts
A count gives the units in a store at the end of a day, after its sales and without its trucks. From then on the books have just that many there.

- If it's fewer than expected, the earliest bought units go **missing**. They earn nothing, and aren't in the stock list. Earlier cuts stand, including one on the count's own day.
- If it's more, that store's missing units are **found**, the latest bought first, and the next cut claims their whole gap.
- Any beyond those are **extra**, which is how to enter opening stock: count it on the day before the records start. Extra units never earn, and are sold before any lot. The stock list shows them first, with no supplier, lot, date or cost.

If a count overlooks goods and the store then needs them, just enough missing units come back that day, after its cuts. A late count is revised like any late report.

`counts` lists the counts before the as-of day, by day and then id. `expected` is what the books had just before the count, and the last three columns are what the count itself changed. So units that a day's records brought back are in no line's `found`.

    printf 'id,item,units,store,counted\nK1,drill,9,South,2026-03-13\n' > tmp/books/counts.csv
    out/pricedrop counts tmp/books

    id,item,store,counted,expected,units,missing,found,extra
    K1,drill,South,2026-03-13,12,9,3,0,0

## What the records can't show
**Goods that are lost before a cut, and only counted after it, are still claimed.** A count doesn't say when they went, so they're missing only from the end of its day.

**A return to a supplier doesn't correct an earlier cut, which can leave a claim too high.** Say we buy 10 old and 10 young units, sell 10, claim a cut on the young ones, and then send all the old ones back. The young ones must have been those sold, but the claim stands, and `revise` reports nothing.

A return to a supplier is refused, whatever the as-of day, unless its lot could have reached that store by the day that it's shipped. A lot could be in its own store from the day that it arrived. From any store where it could be, it could go on by a transfer of that item that has arrived, or by a sale of that item that's returned at another store, if that leaves on or after the day that the lot could have got there. Only stores and dates matter, and not numbers of units or stock counts. So after a transfer of one unit, a mistyped return of a hundred can still get through.

A store is short only if a day's records, all taken together, leave it below zero of an item even with its missing units back. Same-day transfers go in order of id, and one that lacks the units waits for the others. If they get stuck, which units move is a guess: those that would go all the way round a loop of the waiting transfers are taken to have stayed where they were, and the rest move as usual. Loops are found by following those transfers from store to store, the lowest id first. So a same-day round trip is accepted even if the store never had the goods.

## The library
It's every module in src/ but main, and reads no files and no clock. Fill in a `Records` (src/records.stet), and call these. The first four fail with a `Problem` that names the record at fault.

| Call | Returns |
|-|-|
| `claims.find_claims(records, as_of)` | the claims, by supplier, lot and cut |
| `revisions.revise(filed, records, as_of)` | the changes to the claims that were filed |
| `holdings.find_holdings(records, day)` | the unsold stock at the start of a day |
| `corrections.find_corrections(records, as_of)` | what each count before that day changed |
| `totals.totals_by_supplier(claims)`, `totals.totals_by_lot(claims)` | the claims added up |
| `warnings.unknown_suppliers(records)` | the names that the command warns of |

To skip short items, call `claims.report_claims`, `revisions.report_revisions`, `holdings.report_holdings` or `corrections.report_corrections`, with the same arguments and then `:skip` (or `:refuse`, to fail as above). Each returns a `Report` (src/shortages.stet), with the `lines` and the items that were `skipped`. Those are in order of name, each with its `Problem`.

src/sheets.stet reads and writes the records, lines and totals as CSV.

## What's proved
The proofs start from a `Records` and end at the library's results. They're about calls that return, so they don't rule out a panic or a call that never ends.

**The claims that you file**
- Each line is for a lot in the records, at a price that its supplier announced for that item and day, no later than the as-of day. An agreement was in force, and the lot was bought within its window. The old cost is above that price, and no more than was paid.
- Each line's amount is its units times its drop.
- Unless its item is skipped, a lot's lines add up to the refunds that the replay found for it: in money, and in units for each cut and cost. They never add up to more than was paid for the lot.

**Cuts and refunds**
- An announcement makes one cut if an agreement is in force, and it's the first, or is below the last one, or is below the cost of a lot that was bought from the last one's day until the day before its own. Otherwise it makes none. Each cut up to the as-of day is applied once.
- A cut finds as many units in each store and on each truck as the records and counts put there before its day.
- It refunds each of those once if it's that supplier's, within the window and dearer than the new price, and lowers its cost to that price. It refunds and lowers no other unit, and none that's sold, sent back, missing or extra.
- Each lot's refunds and its units' reduced costs add up to what was paid for it, so no drop is refunded twice.

**Stock**
- Each lot's units in all places add up to the number that was bought. None is lost or counted twice.
- The stock list has as many units of an item in each store and on each truck as the records and counts put there before that day, or none if it's skipped.
- A move takes the earliest bought units, and within a lot the dearest, unless it's told to take one lot first or to go in reverse. They keep their lot and their cost.
- A return to a supplier leaves fewer units in its own store alone. It leaves no more of its lot than the retailer kept, and that includes missing units. It swaps missing units of that lot only once none is left to come back from a customer. It takes none of that lot from another store or a truck unless more than was kept would be left unsold, with none of it missing.
- An item's events are sorted by day, by part of the day, and by id.

**Counts**
- After a count, the store holds exactly what was counted, whatever was reported before it. Each later day changes that by just its own records, or else leaves the store at zero if they'd take it below.
- A count makes the earliest bought units missing, and brings back the latest first. It adds extra units only once none of that store's is missing, and every other place keeps as many units as it had.
- The line that's made for a count has what the store held, and how many units the count made missing, found and added.

**Revisions, totals, refusals and warnings**
- Leaving out skipped items, a lot and a cut have one revision if their units or their amount has changed, and otherwise none. It shows what was filed and what's now claimed, and the amount filed plus its adjustment is the amount now claimed.
- The totals by lot and by supplier are the sums of their claims.
- Claims, stock, revisions and the list of counts come only from records that pass the checks before the replay. Those refuse a repeated id, an agreement that overlaps another or ends before it starts, two prices on a day, two counts of a store's item on a day, an arrival before its departure, a return that's unknown, early or too large, a return to a supplier from a store that its lot couldn't have reached, and totals that could overflow. They refuse nothing else.
- After those checks, claims, stock and the list of counts are refused only for a store that ends a day below zero of an item, both without any counts and starting from each of its earlier ones. The refusal names that store, item and day.
- The unknown suppliers are just those that an agreement or an announcement names and no lot has, once each and in order.

**Skipping short items**
- An item is skipped only if the caller asked for that, and just if the replay of its own events is refused. It's reported with that refusal, which names a store that ends a day below zero of it.
- When short items are skipped, claims, stock and the list of counts are refused just if the checks before the replay fail.
- A skipped item has no claims and no stock, and none of its lots is revised. For every other item, all that's proved above still holds.

## What's only tested
- Which lots end up in which place over a whole history, and so the exact amounts. The proofs above count a place's units, and cover each step alone. They don't say just which part of the day a record falls in, in what order waiting transfers go, which round trips are canceled, which of a sale's units come back, or which units a supplier's return swaps in, and in what order of stores. Claims, stock and the list of counts are compared with those of a simulated retailer that follows every unit, and test/large_chain.py checks a year of a large chain, with and without monthly counts.
- That the other items get exactly the lines that they'd get if the short ones were put right, that a skipped item's refusal is the one that it would have had alone, that it has no lines in the list of counts, and that each is warned of once and in order.
- That nothing on or after a cut's day changes what it earned.
- That a cut's lines for a lot never have more units than the retailer kept.
- That records that are accepted without counts are accepted with them. This follows from the proof above if every shortage is refused.
- That every store that ends a day below zero is refused, that canceling round trips leaves no loop, and which record a refusal names. That a store has the units that leave it, and the totals of filed claims, are checked on every call.
- The lots and costs in the stock list, that the list of counts has each count's line once, and the order of the lines in every result.
- That a recall across a large chain takes seconds, in test/large_recall.py, as do routes and round trips through a warehouse, in test/large_warehouse.py.
- Reading and writing CSV, and the command.
