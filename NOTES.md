# Notes

## Open questions about the spec
None.

## Rules that must always hold
1. Every unit that we bought is counted exactly once, whether it's in a store, on a truck, missing or gone.
2. We claim only for units that were unsold when the cut took effect, going by what had happened until then, and for all of those that qualify, unless their item is skipped. No missing or extra unit earns anything.
3. No drop is refunded twice: what a unit has earned is what we paid for it, less its reduced cost.
4. A unit that was bought outside the protection window, or that costs no more than the new price, earns nothing.
5. What we filed plus its revision is what we'd claim if every report had come on time. But skipping never withdraws a claim that was filed for a skipped item, and never asks for it again.
6. Records that contradict each other are refused, and never turned into a claim. That includes a lot that's sent back from a store that it couldn't have reached.
7. Nothing that happens on or after a cut's day changes what it earned.
8. Every cut that the records show under an agreement is claimed, unless its item is skipped.
9. Records are refused for a shortage only when a store ends a day below zero, whatever their ids and even with its missing units back, and the refusal names such a store. So records that are accepted without counts are never refused for a shortage with them.
10. After a count, the store holds exactly what was counted, so a sale that's reported late never takes a unit off twice.
11. Finding goods never leaves us more of a lot than we kept.
12. When short items are skipped, every other item gets just the answers that it would get if the short ones were put right, except that a lot that was filed under a skipped item isn't revised.
13. No item is skipped unless that was asked for and the item is short, and none is skipped without a warning.
14. No unit is listed or claimed in a place that its lot couldn't have reached.
15. A file that's there and can't be read is never taken for an empty one.

## Other rules
- An announcement is a cut if it's below that supplier's last one for the item, or is the first. It's also a cut if we bought that item from that supplier for more, on or after the last one's day and before its own, even if it repeats the last price.
- The protection window starts on the day of purchase, not of delivery. A 30-day window covers a unit that was bought 1 to 30 days before the cut.
- A unit that missed a cut, because it was missing or with a customer, or no agreement was in force, keeps its cost. The next cut claims the whole gap: on a unit that cost 10.00, a cut from 9.00 to 8.99 can earn 1.01.
- A supplier has at most one agreement on a day. The one in force on the cut's day applies, even to lots that were bought before it began.
- A cut takes effect at the start of its day. Units sold that day still earn from it, and units bought or returned by a customer that day don't.
- After any cuts, a day goes in this order: missing units that the day needs; purchases; arrivals and customers' returns; same-day transfers; returns to suppliers; other transfers; sales; counts. Ties go by id, and a transfer goes before a customer's return that has the same id.
- A sale that's returned at another store on the same day counts as a same-day transfer, with the return's id.
- Units that are sold and returned at one store on one day count as never having left it.
- A unit keeps its purchase date and its cost through transfers and customers' returns. Every return from a customer goes back into stock.
- There are two kinds of return: a customer's, which names its sale, and the retailer's to a supplier, which names its lot.
- Sales and transfers take the earliest bought units, and so does a return of part of a sale. Within a lot, the dearest units go first.
- If a count finds fewer units than expected, the difference goes missing from that store, in the order that a sale takes units. If it finds more, that store's missing units come back in the reverse order, with their lots and the costs that they had, and any beyond those are extra.
- Extra units count as bought before every lot. Otherwise they move, sell, return, go missing and come back like any others.
- If a day's other records would leave a store below zero, just enough of its missing units come back, in that reverse order. They miss that day's cuts, and aren't in that morning's stock list. If too few are missing, the refusal counts them all as back, and a count on that day doesn't excuse it.
- A return to a supplier takes its lot's units from the store, and then the store's earliest. If that would leave more of the lot unsold or missing than the retailer kept, the surplus swaps with those. Missing units go first, in order of store name, and get the earliest of those units, which are then the missing ones. Then stores and trucks go in order of name or id, and the store first if they share one.
- A swapped unit that counts as sold, because its lot couldn't have been in the place, never comes back. The extra unit takes its turn in the swap, and no other unit is tried instead.
- Units of that lot that had been sold by then come back as that lot only while the retailer kept enough of it. Any later ones come back as the units that were sent in their place, or as extra units if the sale couldn't have had those. Customers' returns go by day and then id.
- One bad record stops every claim, and the first one is named. That includes a customer's return whose sale hasn't been reported yet. Only a shortage can be skipped: any other bad record or filed claim stops everything, even if it's for a short item.
- A filed line's `item` only decides whether its lot waits for a skipped item. Otherwise lines are matched by supplier, lot and cut.
- Skipped items are warned of even if the output is then lost, since some of it may have been read.
- A second count for one item, store and day is a bad record, even if the two agree. So is a count that takes the units of all lots and counts together past 2^63 - 1.
- A store that ends a day below zero is refused only if that's before the as-of day. Every other check covers all the records.
- A revision is refused if a filed claim's cut is after the as-of day.
- A file that's cut short is refused only if its last row no longer reads. One that's cut at the end of a row, or within a price, can't be told from a whole one.
- Names are compared exactly, apart from spaces around a cell. Ids are unique within each file.
- Money is in one currency, with two decimal places. A price with more is refused, and nothing is ever rounded.
