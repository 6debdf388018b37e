"""What the Python scripts share: they write records in their own folder, and time the program."""
import collections
import csv
import datetime
import functools
import math
import os
import resource
import signal
import subprocess

HEADERS = {
    "agreements": "supplier,starts,ends,window_days",
    "announcements": "supplier,item,effective,price",
    "lots": "id,supplier,item,units,unit_cost,bought,store,arrived",
    "sales": "id,item,units,store,sold",
    "transfers": "id,item,units,from,to,shipped,arrived",
    "customer_returns": "id,sale,units,store,returned",
    "supplier_returns": "id,lot,units,store,shipped",
    "counts": "id,item,units,store,counted",
}

# A recall may make a run up to this many times as long.
MAX_SLOWDOWN = 8

Run = collections.namedtuple("Run", "rows seconds")


class OutOfTime(Exception):
    pass


@functools.lru_cache(maxsize=None)
def date(week=0, day=0):
    """Counts from a Monday early in 2025."""
    return str(datetime.date(2025, 1, 6) + datetime.timedelta(weeks=week, days=day))


def append(name, rows):
    with open(f"{name}.csv", "a") as file:
        file.writelines(row + "\n" for row in rows)


def write(name, rows):
    with open(f"{name}.csv", "w") as file:
        file.write(HEADERS[name] + "\n")
    append(name, rows)


def write_empty_files():
    for name in HEADERS:
        write(name, [])


def processor_time():
    usage = resource.getrusage(resource.RUSAGE_CHILDREN)
    return usage.ru_utime + usage.ru_stime


def run(command, *options, as_of, stderr=None, max_seconds=None):
    """Returns the rows that a command prints, which stay in COMMAND.out, and its processor time."""
    def limit_time():
        if max_seconds:
            limit = math.ceil(max_seconds) + 1
            resource.setrlimit(resource.RLIMIT_CPU, (limit, limit))

    arguments = [os.environ["PROGRAM"], command, ".", *options, "--as-of", as_of]
    with open(f"{command}.out", "w+") as out:
        before = processor_time()
        process = subprocess.run(arguments, stdout=out, stderr=stderr, preexec_fn=limit_time)
        seconds = processor_time() - before
        if max_seconds and process.returncode == -signal.SIGKILL:
            raise OutOfTime(f"stopped after {seconds:.1f} s")
        process.check_returncode()
        out.seek(0)
        return Run(csv.DictReader(out.readlines()), seconds)
