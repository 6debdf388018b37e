#!/usr/bin/env python3
"""Checks that a recall across a large chain takes about as long as the year's other records.

Every store sells one item daily, and gets a unit back from a customer each week. In the last weeks
it also buys a bad lot and passes it to the next store, which sends it back to the supplier. The
replay takes older units to have moved, so every one of those returns has to swap.
"""
import csv
import datetime
import os
import resource
import subprocess

STORES, WEEKS = 1000, 52
BAD_WEEKS = range(WEEKS - 8, WEEKS)


def day(week, weekday):
    return datetime.date(2025, 1, 6) + datetime.timedelta(weeks=week, days=weekday)


def everywhere(weeks=range(WEEKS)):
    for week in weeks:
        for store in range(STORES):
            yield f"{week}_{store}", week, f"N{store}", f"N{(store + 1) % STORES}"


def write(name, header, rows):
    with open(f"{name}.csv", "w") as file:
        file.write(header + "\n")
        file.writelines(row + "\n" for row in rows)


def units_in_stock():
    """Returns the units of good and of bad lots, and the processor time that it took."""
    before = resource.getrusage(resource.RUSAGE_CHILDREN).ru_utime
    arguments = [os.environ["PROGRAM"], "stock", ".", "--as-of", str(day(WEEKS + 4, 0))]
    output = subprocess.run(arguments, stdout=subprocess.PIPE, text=True, check=True).stdout
    seconds = resource.getrusage(resource.RUSAGE_CHILDREN).ru_utime - before
    units = {"good": 0, "bad": 0}
    for row in csv.DictReader(output.splitlines()):
        units[row["lot"].split("_")[0]] += int(row["units"])
    return units, seconds


write("agreements", "supplier,starts,ends,window_days", [])
write("announcements", "supplier,item,effective,price", [])
write("lots", "id,supplier,item,units,unit_cost,bought,store,arrived", (
    f"{kind}_{key},Acme,kettle,{units},10,{day(week, 0)},{store},{day(week, 0)}"
    for kind, units, weeks in [("good", 24, range(WEEKS)), ("bad", 2, BAD_WEEKS)]
    for key, week, store, _ in everywhere(weeks)))
write("sales", "id,item,units,store,sold", (
    f"S{key}_{weekday},kettle,3,{store},{day(week, weekday)}"
    for key, week, store, _ in everywhere() for weekday in range(7)))
write("customer_returns", "id,sale,units,store,returned", (
    f"C{key},S{key}_0,1,{store},{day(week + 2, 0)}" for key, week, store, _ in everywhere()))
write("transfers", "id,item,units,from,to,shipped,arrived", (
    f"T{key},kettle,2,{store},{next_store},{day(week, 1)},{day(week, 2)}"
    for key, week, store, next_store in everywhere(BAD_WEEKS)))

write("supplier_returns", "id,lot,units,store,shipped", [])
_, usual = units_in_stock()

write("supplier_returns", "id,lot,units,store,shipped", (
    f"V{key},bad_{key},2,{next_store},{day(week, 3)}"
    for key, week, _, next_store in everywhere(BAD_WEEKS)))
units, with_recall = units_in_stock()

print(f"{usual:.1f} s without the recall, and {with_recall:.1f} s with it")
assert units == {"good": 4 * WEEKS * STORES, "bad": 0}, units
assert with_recall < 8 * usual, "the recall is too slow"
