#!/usr/bin/env python3
"""Times a recall of a warehouse's lots from its stores, in chains of many shapes.

Each chain writes its records, and returns how many units the recall should leave in stock.
"""
import itertools

from harness import HEADERS, MAX_SLOWDOWN, OutOfTime, date, run, write


class Books:
    def __init__(self):
        self.rows = {name: [] for name in HEADERS}

    def add(self, name, *cells):
        self.rows[name].append(",".join(map(str, cells)))

    def next_id(self, name):
        return f"{len(self.rows[name]):07}"

    def buy(self, lot, units, store, day, item="kettle"):
        self.add("lots", lot, "Acme", item, units, 20, date(day=day), store, date(day=day))

    def ship(self, units, start, end, day, item="kettle"):
        transfer = self.next_id("transfers")
        self.add("transfers", transfer, item, units, start, end, date(day=day), date(day=day + 1))

    def recall(self, lot, store, day):
        self.add("supplier_returns", self.next_id("supplier_returns"), lot, 1, store, date(day=day))

    def units_in_stock(self, leave_out=None, max_seconds=60):
        """Returns the units in the stock list, and the processor time that it took."""
        for name, rows in self.rows.items():
            write(name, [] if name == leave_out else rows)
        rows, seconds = run("stock", as_of=date(day=399), max_seconds=max_seconds)
        return sum(int(row["units"]) for row in rows), seconds


def by_way_of_warehouses(books):
    """Main supplies 1,000 stores daily, and 1,000 others weekly by way of Hub and West."""
    for day in range(0, 364, 7):
        books.buy(f"L{day}", 8000, "Main", day)
        books.ship(1000, "Main", "Hub", day)
        books.ship(1000, "Hub", "West", day + 1)
        for store in range(1000):
            for weekday in range(7):
                books.ship(1, "Main", f"E{store}", day + weekday)
            books.ship(1, "West", f"W{store}", day + 2)
            books.recall(f"L{day}", f"W{store}", 380)
    return 52 * 7000


def plain(books):
    """Each of 5,000 stores gets two units of 100 items, and sends back one of the second lot."""
    for item in range(100):
        for lot in "AB":
            books.buy(f"{lot}{item}", 5000, "Main", 0, item)
        for store in range(5000):
            books.ship(2, "Main", f"S{store}", 2, item)
            books.recall(f"B{item}", f"S{store}", 9)
    return 100 * 5000


def any_chain(books, hubs, is_two_way, is_staggered, strays):
    """Main supplies its eastern stores directly, and as many western ones by way of the hubs.

    Each western store sends back a unit of each week's lot B. `strays` says what the books have
    there instead: nothing, Main's lot A, or an old lot that never came by way of Main.
    """
    stores, weeks = 2000, 8
    route = ["Main"] + [f"Hub{number}" for number in range(hubs)]
    old_units = weeks * 2 if strays == "old" else 0
    if old_units:
        books.buy("Old", old_units * stores, "Depot", 0)
        for store in range(stores):
            books.ship(old_units, "Depot", f"W{store}", 0)

    def supply(start, side, day):
        for store in range(stores):
            books.ship(2, start, f"{side}{store}", day)
            if is_two_way:
                books.ship(1, f"{side}{store}", start, 100 + day)

    for day in range(7, 7 + 7 * weeks, 7):
        first, second = "BA" if strays == "none" else "AB"
        books.buy(f"{first}{day}", 2 * stores, "Main", day - 1)
        books.buy(f"{second}{day}", 2 * stores, "Main", day)
        for number in range(hubs):
            books.ship(2 * stores, route[number], route[number + 1], day + number)
        supply(route[-1], "W", day + hubs)
        supply("Main", "E", day)
        for store in range(stores):
            books.recall(f"B{day}", f"W{store}", 200 + (store % 150 if is_staggered else 0))
    return (old_units + 3 * weeks) * stores


def is_quick(chain, **shape):
    books = Books()
    expected = chain(books, **shape)
    _, usual = books.units_in_stock(leave_out="supplier_returns")
    allowed = max(MAX_SLOWDOWN * usual, 1)  # A very short run can't be timed well.
    print(f"{chain.__name__} {shape}: {usual:.1f} s with no recall, and ", end="")
    try:
        units, seconds = books.units_in_stock(max_seconds=allowed)
    except OutOfTime as stopped:
        print(f"{stopped} with it")
        return False
    print(f"{seconds:.1f} s with it")
    assert units == expected, units
    return seconds < allowed


results = [is_quick(by_way_of_warehouses), is_quick(plain)] + [
    is_quick(any_chain, hubs=hubs, is_two_way=is_two_way, is_staggered=is_staggered, strays=strays)
    for hubs, is_two_way, is_staggered, strays
    in itertools.product([0, 3], [False, True], [False, True], ["none", "A", "old"])
]
assert all(results), f"{results.count(False)} of {len(results)} recalls are too slow"
