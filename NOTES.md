# Notes

## Rules that must always hold
1. Every unit that we bought is counted exactly once, whether it's in a store, on a truck, missing or gone.
2. We claim every cut that the records show under an agreement, on all the units that qualify and were unsold when it took effect, and on no others. Nothing that happens on or after a cut's day changes what it earned.
3. A unit earns nothing if it's missing or extra, was bought outside the protection window, or costs no more than the new price.
4. No drop is refunded twice: what a unit has earned is what we paid for it, less its reduced cost.
5. What we filed plus its revision is what we'd claim if every report had come on time.
6. Records that contradict each other are refused, and never turned into a claim.
7. No unit is listed or claimed in a place that its lot couldn't have reached, and a return to a supplier from such a store is refused.
8. Records are refused for a shortage only when a store ends a day below zero, whatever their ids and even with its missing units back, and the refusal names such a store. So adding counts never causes a shortage.
9. After a count, the store holds exactly what was counted, so a sale that's reported late never takes a unit off twice.
10. Finding goods never leaves us more of a lot than we kept.
11. Skipping is the one exception to 2 and 5. An item is skipped only if that was asked for and it's short, and never without a warning. What was filed for it is never withdrawn or asked for again. Every other item gets just the answers that it would get if the short ones were put right, except that a lot that was filed under a skipped item isn't revised.
12. A file that's there and can't be read is never taken for an empty one.

## Other rules

### Cuts
- An announcement is a cut if it's below that supplier's last one for the item, or is the first. It's also a cut if we bought that item from that supplier for more, on or after the last one's day and before its own, even if it repeats the last price.
- The protection window starts on the day of purchase, not of delivery. A 30-day window covers a unit that was bought 1 to 30 days before the cut.
- The agreement in force on the cut's day applies, even to lots that were bought before it began.
- A cut takes effect at the start of its day. Units sold that day still earn from it, and units bought or returned by a customer that day don't.
- A unit that missed a cut, because it was missing or with a customer, or no agreement was in force, keeps its cost. The next cut claims the whole gap: on a unit that cost 10.00, a cut from 9.00 to 8.99 can earn 1.01.

### Which units move
- After any cuts, a day goes in this order: missing units that the day needs; purchases; arrivals and customers' returns; same-day transfers; returns to suppliers; other transfers; sales; counts. Ties go by id, and a transfer goes before a customer's return that has the same id.
- A return of part of a sale takes that sale's earliest bought units. Within a lot, the dearest units leave a place first.
- Every return from a customer goes back into stock, with the purchase date and the cost that it left with.
- A sale that's returned on the same day at another store counts as a same-day transfer, with the return's id. At the same store, its units count as never having left.

### Missing and extra units
- Units go missing in the order that a sale takes them, and are found in exactly the reverse order, with the lots and costs that they had.
- Extra units count as bought before every lot, whether they move, sell, return, go missing or are found.
- Missing units that come back because a day needs them aren't in that morning's stock list. If too few are missing, the refusal counts them all as back, and a count on that day doesn't excuse it.

### Swaps
- A return to a supplier takes its lot's units from the store, and then the store's earliest. If that would leave more of the lot unsold or missing than we kept, the surplus swaps with those. Missing units go first, in order of store name, and get the earliest of those units, which are then the missing ones. Then stores and trucks go in order of name or id, and the store first if they share one.
- Units of that lot that had been sold by then come back as that lot only while we kept enough of it. Any later ones come back as the units that were sent in their place, or as extra units if the sale couldn't have had those. Customers' returns go by day and then id.
- A swapped unit that counts as sold, because its lot couldn't have been in the place, never comes back. The extra unit takes its turn in the swap, and no other unit is tried instead.

### Reading and refusing records
- Names are compared exactly, apart from spaces around a cell.
- Money is in one currency, with two decimal places, and nothing is ever rounded. So a price of 19.505 is refused, and 19.500 is read as 19.50.
- A refusal names the first bad record that the checks come to, and they look for shortages last. With two short items it names either one's first shortage, which may not be the earlier by row, id, date or item.
- A store that ends a day below zero is refused only if that's before the as-of day. Every other check covers all the records.
- A customer's return is refused until its sale has been reported.
- A second count for one item, store and day is refused even if the two agree. So is a count that takes the units of all lots and counts together past 2^63 - 1.

### Revisions and skipping
- A revision is refused if a filed claim's cut is after the as-of day, even if its item is skipped.
- Filed lines are matched by supplier, lot and cut. A line's `item` only decides whether a skipped item keeps its lot from being revised.
- Skipped items are warned of even if the output is then lost, since some of it may have been read.
