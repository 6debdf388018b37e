#!/usr/bin/env python3
"""Runs each command of the built program on a year of a large chain's trade.

Every store buys 40 units of every item each week, sends 5 of them to the next store, and sells 30.
So the units in stock, and what's owed on them, can be worked out without following any of them.
To try another size, pass the number of stores and of items.
"""
import sys
from decimal import Decimal

from harness import append, date, run, write

STORES, ITEMS = map(int, sys.argv[1:]) if len(sys.argv) > 1 else (40, 50)
WEEKS = 52
CUT_WEEKS = range(4, WEEKS, 4)
PRICE, DROP = 100, 2


def everywhere(weeks=range(WEEKS)):
    for week in weeks:
        for store in range(STORES):
            for item in range(ITEMS):
                yield f"{week}_{store}_{item}", week, store, item


def price_in(week):
    return PRICE - DROP * (week // 4)


def write_records():
    write("agreements", ["Acme,2025-01-01,,365"])
    write("announcements", (
        f"Acme,I{item},{date(week, 0)},{price_in(week)}"
        for week in CUT_WEEKS for item in range(ITEMS)))
    write("lots", (
        f"L{key},Acme,I{item},40,{price_in(week)},{date(week, 0)},N{store},{date(week, 1)}"
        for key, week, store, item in everywhere()))
    write("sales", (
        f"S{key}_{weekday},I{item},6,N{store},{date(week, weekday)}"
        for key, week, store, item in everywhere() for weekday in range(1, 6)))

    # Each truck is still on the road on Monday, when the cuts take effect.
    write("transfers", (
        f"T{key},I{item},5,N{store},N{(store + 1) % STORES},{date(week, 6)},{date(week, 8)}"
        for key, week, store, item in everywhere()))

    # These cancel out, and no cut comes between a sale and its return.
    write("customer_returns", (
        f"C{key},S{key}_1,1,N{store},{date(week, 3)}" for key, week, store, _ in everywhere()))
    write("supplier_returns", (
        f"V{key},L{key},1,N{store},{date(week, 4)}" for key, week, store, _ in everywhere()))


def total(column, command, *options, stderr=None):
    rows, seconds = run(command, *options, as_of=date(WEEKS), stderr=stderr)
    print(f"{command}: {seconds:.1f} s")
    return sum(Decimal(row[column]) for row in rows)


write_records()
shelves = STORES * ITEMS
owed = sum(10 * week * DROP for week in CUT_WEEKS) * shelves
for name in ["claims", "lots", "suppliers"]:
    assert total("amount", name) == owed, name
assert total("units", "stock") == 10 * WEEKS * shelves

# One more unit was sold from each shelf in the first week, so every cut loses it.
append("sales", (
    f"late{key},I{item},1,N{store},{date(week, 2)}"
    for key, week, store, item in everywhere(weeks=[0])))
assert total("adjustment", "revise", "claims.out") == -len(CUT_WEEKS) * DROP * shelves

# Every shelf is counted on the Saturday before each cut, and has lost 2 more units each time. The
# late sale explains one of those, and isn't taken off again.
write("counts", (
    f"K{key},I{item},{10 * (week + 1) - 2 * (week + 1) // 4},N{store},{date(week, 5)}"
    for key, week, store, item in everywhere(weeks=[week - 1 for week in CUT_WEEKS])))
lost = 2 * len(CUT_WEEKS)
assert total("missing", "counts") == (lost - 1) * shelves
assert total("units", "stock") == (10 * WEEKS - lost) * shelves
overclaimed = sum(2 * week // 4 * DROP for week in CUT_WEEKS) * shelves
assert total("adjustment", "revise", "claims.out") == -overclaimed

# A mistyped sale makes one item short, and each of many misspelt ones is an item of its own. The
# other items get what they did before, and nothing that was filed for the short one is withdrawn.
short = ["I0"] + [f"typo{number}" for number in range(50_000)]
append("sales", (f"bad{item},{item},9999,N0,{date(WEEKS - 1, 2)}" for item in short))


def total_without_short(column, *command):
    with open("warnings", "w+") as warnings:
        found = total(column, *command, "--skip-short", stderr=warnings)
        warnings.seek(0)
        named = [line.split(": ")[2] for line in warnings]
    assert named == [f"skipped {item}" for item in sorted(short)]
    return found


def share_of_others(whole):
    return whole // ITEMS * (ITEMS - 1)


adjustment = total_without_short("adjustment", "revise", "claims.out")
assert adjustment == -share_of_others(overclaimed)
for name in ["claims", "lots", "suppliers"]:
    assert total_without_short("amount", name) == share_of_others(owed - overclaimed), name
assert total_without_short("missing", "counts") == share_of_others((lost - 1) * shelves)
assert total_without_short("units", "stock") == share_of_others((10 * WEEKS - lost) * shelves)
