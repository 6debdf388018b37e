#!/usr/bin/env python3
"""Checks that routes and round trips through a warehouse take about as long as its other records.

Each week a lot reaches the warehouse, which shares it among the stores by way of their regions. At
the end of the year every store sends back a unit of each lot, and so needs a route for it. On one
day every store also makes a round trip to the warehouse, with more goods than either of them has.
"""
import csv
import datetime
import os
import resource
import subprocess

STORES, REGIONS, WEEKS = 2000, 20, 52
SHARES = [(week, store) for week in range(WEEKS) for store in range(STORES)]


def day(week, weekday):
    return datetime.date(2025, 1, 6) + datetime.timedelta(weeks=week, days=weekday)


def write(name, header, rows):
    with open(f"{name}.csv", "w") as file:
        file.write(header + "\n")
        file.writelines(row + "\n" for row in rows)


def units_in_stock(transfers, supplier_returns):
    """Returns the units of each holding, and the processor time that it took."""
    write("transfers", "id,item,units,from,to,shipped,arrived", transfers)
    write("supplier_returns", "id,lot,units,store,shipped", supplier_returns)
    before = resource.getrusage(resource.RUSAGE_CHILDREN).ru_utime
    arguments = [os.environ["PROGRAM"], "stock", ".", "--as-of", str(day(WEEKS + 1, 0))]
    output = subprocess.run(arguments, stdout=subprocess.PIPE, text=True, check=True).stdout
    seconds = resource.getrusage(resource.RUSAGE_CHILDREN).ru_utime - before
    return [int(row["units"]) for row in csv.DictReader(output.splitlines())], seconds


write("agreements", "supplier,starts,ends,window_days", [])
write("announcements", "supplier,item,effective,price", [])
write("sales", "id,item,units,store,sold", [])
write("customer_returns", "id,sale,units,store,returned", [])
write("lots", "id,supplier,item,units,unit_cost,bought,store,arrived", (
    f"L{week},Acme,kettle,{5 * STORES},10,{day(week, 0)},Hub,{day(week, 0)}"
    for week in range(WEEKS)))
deliveries = [
    f"A{week}_{region},kettle,{5 * STORES // REGIONS},Hub,R{region},{day(week, 0)},{day(week, 1)}"
    for week in range(WEEKS) for region in range(REGIONS)
] + [
    f"B{week}_{store},kettle,5,R{store % REGIONS},N{store},{day(week, 1)},{day(week, 2)}"
    for week, store in SHARES
]
round_trips = [
    f"C{week}_{store}_{start},kettle,1000,{start},{end},{day(WEEKS, 0)},{day(WEEKS, 0)}"
    for week, store in SHARES if week < 10
    for start, end in [("Hub", f"N{store}"), (f"N{store}", "Hub")]
]
recall = [f"V{week}_{store},L{week},1,N{store},{day(WEEKS, 1)}" for week, store in SHARES]

_, usual = units_in_stock(deliveries, [])
for name, transfers, supplier_returns, left in [
    ("round trips", deliveries + round_trips, [], 5),
    ("recall", deliveries, recall, 4),
]:
    units, seconds = units_in_stock(transfers, supplier_returns)
    print(f"{usual:.1f} s without the {name}, and {seconds:.1f} s with")
    assert units == [left] * len(SHARES), name
    assert seconds < 8 * usual, f"too slow with the {name}"
