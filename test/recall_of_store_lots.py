#!/usr/bin/env python3
"""Times a recall of thousands of lots that the stores bought themselves, where every return swaps.

Every store sells one item daily, and gets a unit back from a customer each week. In the last weeks
it also buys a bad lot and passes it to the next store, which sends it back to the supplier. The
replay takes older units to have moved, so every one of those returns has to swap.
"""
from harness import MAX_SLOWDOWN, date, run, write, write_empty_files

STORES, WEEKS = 1000, 52
BAD_WEEKS = range(WEEKS - 8, WEEKS)


def everywhere(weeks=range(WEEKS)):
    for week in weeks:
        for store in range(STORES):
            yield f"{week}_{store}", week, f"N{store}", f"N{(store + 1) % STORES}"


def units_in_stock():
    """Returns the units of good and of bad lots, and the processor time that it took."""
    rows, seconds = run("stock", as_of=date(WEEKS + 4))
    units = {"good": 0, "bad": 0}
    for row in rows:
        units[row["lot"].split("_")[0]] += int(row["units"])
    return units, seconds


write_empty_files()
write("lots", (
    f"{kind}_{key},Acme,kettle,{units},10,{date(week, 0)},{store},{date(week, 0)}"
    for kind, units, weeks in [("good", 24, range(WEEKS)), ("bad", 2, BAD_WEEKS)]
    for key, week, store, _ in everywhere(weeks)))
write("sales", (
    f"S{key}_{weekday},kettle,3,{store},{date(week, weekday)}"
    for key, week, store, _ in everywhere() for weekday in range(7)))
write("customer_returns", (
    f"C{key},S{key}_0,1,{store},{date(week + 2, 0)}" for key, week, store, _ in everywhere()))
write("transfers", (
    f"T{key},kettle,2,{store},{next_store},{date(week, 1)},{date(week, 2)}"
    for key, week, store, next_store in everywhere(BAD_WEEKS)))

_, usual = units_in_stock()

write("supplier_returns", (
    f"V{key},bad_{key},2,{next_store},{date(week, 3)}"
    for key, week, _, next_store in everywhere(BAD_WEEKS)))
units, with_recall = units_in_stock()

print(f"{usual:.1f} s without the recall, and {with_recall:.1f} s with it")
assert units == {"good": 4 * WEEKS * STORES, "bad": 0}, units
assert with_recall < MAX_SLOWDOWN * usual, "the recall is too slow"
