#!/usr/bin/env python3
"""Times a recall, and a day of round trips, in a chain that's supplied by way of its regions.

Each week a lot reaches the warehouse, which shares it among the stores by way of their regions. At
the end of the year every store sends back a unit of each lot, and so needs a route for it. On one
day every store also makes a round trip to the warehouse, with more goods than either of them has.
"""
from harness import MAX_SLOWDOWN, date, run, write, write_empty_files

STORES, REGIONS, WEEKS = 2000, 20, 52
SHARES = [(week, store) for week in range(WEEKS) for store in range(STORES)]


def units_in_stock(transfers, supplier_returns):
    """Returns the units of each holding, and the processor time that it took."""
    write("transfers", transfers)
    write("supplier_returns", supplier_returns)
    rows, seconds = run("stock", as_of=date(WEEKS + 1))
    return [int(row["units"]) for row in rows], seconds


write_empty_files()
write("lots", (
    f"L{week},Acme,kettle,{5 * STORES},10,{date(week, 0)},Hub,{date(week, 0)}"
    for week in range(WEEKS)))
deliveries = [
    f"A{week}_{region},kettle,{5 * STORES // REGIONS},Hub,R{region},{date(week, 0)},{date(week, 1)}"
    for week in range(WEEKS) for region in range(REGIONS)
] + [
    f"B{week}_{store},kettle,5,R{store % REGIONS},N{store},{date(week, 1)},{date(week, 2)}"
    for week, store in SHARES
]
round_trips = [
    f"C{week}_{store}_{start},kettle,1000,{start},{end},{date(WEEKS, 0)},{date(WEEKS, 0)}"
    for week, store in SHARES if week < 10
    for start, end in [("Hub", f"N{store}"), (f"N{store}", "Hub")]
]
recall = [f"V{week}_{store},L{week},1,N{store},{date(WEEKS, 1)}" for week, store in SHARES]

_, usual = units_in_stock(deliveries, [])
for name, transfers, supplier_returns, left in [
    ("round trips", deliveries + round_trips, [], 5),
    ("recall", deliveries, recall, 4),
]:
    units, seconds = units_in_stock(transfers, supplier_returns)
    print(f"{usual:.1f} s without the {name}, and {seconds:.1f} s with")
    assert units == [left] * len(SHARES), name
    assert seconds < MAX_SLOWDOWN * usual, f"too slow with the {name}"
