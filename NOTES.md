# Notes

## Open questions about the spec
- **Whose returns?** The spec says only "returns". Both kinds are taken: a customer's, which names its sale, and the retailer's to a supplier, which names its lot.
- **What does a unit earn after it has missed a cut,** because it was with a customer or no agreement was in force? Its cost wasn't reduced, so the next cut claims the whole gap between that cost and the new price. A supplier might argue that it owes only the latest step.
- **Which units does a store sell?** Sales name no lot, so the earliest bought are taken to go first. That leaves the youngest in stock, which favors the retailer.
- **When does the protection window start?** On the day of purchase, not of delivery. A 30-day window covers a unit that was bought 1 to 30 days before the cut.

## Rules that must always hold
1. Every unit that we bought is counted exactly once, whether it's in a store, on a truck or gone.
2. We claim only for units that were unsold when the cut took effect, and for all of those that qualify.
3. No drop is refunded twice: what a unit has earned is what we paid for it, less its reduced cost.
4. A unit that was bought outside the protection window, or that costs no more than the new price, earns nothing.
5. What we filed plus its revision is what we'd claim if every report had come on time.
6. Records that can't all be true are refused, and never turned into a claim.

## Other rules
