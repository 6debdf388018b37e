#!/usr/bin/env python3
"""Checks that a recall from every store takes about as long as the chain's other records.

Each chain writes its records, and returns how many units the recall should leave in stock.
"""
import csv
import datetime
import itertools
import math
import os
import resource
import signal
import subprocess

HEADERS = {
    "agreements": "supplier,starts,ends,window_days",
    "announcements": "supplier,item,effective,price",
    "lots": "id,supplier,item,units,unit_cost,bought,store,arrived",
    "sales": "id,item,units,store,sold",
    "transfers": "id,item,units,from,to,shipped,arrived",
    "customer_returns": "id,sale,units,store,returned",
    "supplier_returns": "id,lot,units,store,shipped",
}
DAYS = [str(datetime.date(2025, 1, 1) + datetime.timedelta(number)) for number in range(400)]


def processor_time():
    usage = resource.getrusage(resource.RUSAGE_CHILDREN)
    return usage.ru_utime + usage.ru_stime


class Books:
    def __init__(self):
        self.rows = {name: [] for name in HEADERS}

    def add(self, name, *cells):
        self.rows[name].append(",".join(map(str, cells)))

    def next_id(self, name):
        return f"{len(self.rows[name]):07}"

    def buy(self, lot, units, store, day, item="kettle"):
        self.add("lots", lot, "Acme", item, units, 20, DAYS[day], store, DAYS[day])

    def ship(self, units, start, end, day, item="kettle"):
        transfer = self.next_id("transfers")
        self.add("transfers", transfer, item, units, start, end, DAYS[day], DAYS[day + 1])

    def recall(self, lot, store, day):
        self.add("supplier_returns", self.next_id("supplier_returns"), lot, 1, store, DAYS[day])

    def units_in_stock(self, leave_out=None, max_seconds=60):
        """Returns the units in the stock list, or None if it ran out of time, and the time used."""
        for name, header in HEADERS.items():
            with open(f"{name}.csv", "w") as file:
                file.write("\n".join([header] + ([] if name == leave_out else self.rows[name])))

        before = processor_time()
        arguments = [os.environ["PROGRAM"], "stock", ".", "--as-of", DAYS[-1]]
        limit = math.ceil(max_seconds) + 1
        run = subprocess.run(
            arguments, stdout=subprocess.PIPE, text=True,
            preexec_fn=lambda: resource.setrlimit(resource.RLIMIT_CPU, (limit, limit)))
        seconds = processor_time() - before
        if run.returncode == -signal.SIGKILL:
            return None, seconds
        run.check_returncode()
        return sum(int(row["units"]) for row in csv.DictReader(run.stdout.splitlines())), seconds


def by_way_of_warehouses(books):
    """Main supplies 1,000 stores daily, and 1,000 others weekly by way of Hub and West."""
    for day in range(0, 364, 7):
        books.buy(f"L{day}", 8000, "Main", day)
        books.ship(1000, "Main", "Hub", day)
        books.ship(1000, "Hub", "West", day + 1)
        for store in range(1000):
            for weekday in range(7):
                books.ship(1, "Main", f"E{store}", day + weekday)
            books.ship(1, "West", f"W{store}", day + 2)
            books.recall(f"L{day}", f"W{store}", 380)
    return 52 * 7000


def plain(books):
    """Each of 5,000 stores gets two units of 100 items, and sends back one of the second lot."""
    for item in range(100):
        for lot in "AB":
            books.buy(f"{lot}{item}", 5000, "Main", 0, item)
        for store in range(5000):
            books.ship(2, "Main", f"S{store}", 2, item)
            books.recall(f"B{item}", f"S{store}", 9)
    return 100 * 5000


def any_chain(books, hubs, is_two_way, is_staggered, strays):
    """Main supplies its eastern stores directly, and as many western ones by way of the hubs.

    Each western store sends back a unit of each week's lot B. `strays` says what the books have
    there instead: nothing, Main's lot A, or an old lot that never came by way of Main.
    """
    stores, weeks = 2000, 8
    route = ["Main"] + [f"Hub{number}" for number in range(hubs)]
    old_units = weeks * 2 if strays == "old" else 0
    if old_units:
        books.buy("Old", old_units * stores, "Depot", 0)
        for store in range(stores):
            books.ship(old_units, "Depot", f"W{store}", 0)

    def supply(start, side, day):
        for store in range(stores):
            books.ship(2, start, f"{side}{store}", day)
            if is_two_way:
                books.ship(1, f"{side}{store}", start, 100 + day)

    for day in range(7, 7 + 7 * weeks, 7):
        first, second = "BA" if strays == "none" else "AB"
        books.buy(f"{first}{day}", 2 * stores, "Main", day - 1)
        books.buy(f"{second}{day}", 2 * stores, "Main", day)
        for number in range(hubs):
            books.ship(2 * stores, route[number], route[number + 1], day + number)
        supply(route[-1], "W", day + hubs)
        supply("Main", "E", day)
        for store in range(stores):
            books.recall(f"B{day}", f"W{store}", 200 + (store % 150 if is_staggered else 0))
    return (old_units + 3 * weeks) * stores


def is_quick(chain, **shape):
    books = Books()
    expected = chain(books, **shape)
    _, usual = books.units_in_stock(leave_out="supplier_returns")
    allowed = max(8 * usual, 1)  # A very short run can't be timed well.
    units, seconds = books.units_in_stock(max_seconds=allowed)
    outcome = "stopped after" if units is None else "took"
    print(f"{chain.__name__} {shape}: {outcome} {seconds:.1f} s, and {usual:.1f} s with no recall")
    if units is None:
        return False
    assert units == expected, units
    return seconds < allowed


results = [is_quick(by_way_of_warehouses), is_quick(plain)] + [
    is_quick(any_chain, hubs=hubs, is_two_way=is_two_way, is_staggered=is_staggered, strays=strays)
    for hubs, is_two_way, is_staggered, strays
    in itertools.product([0, 3], [False, True], [False, True], ["none", "A", "old"])
]
assert all(results), f"{results.count(False)} of {len(results)} recalls are too slow"
