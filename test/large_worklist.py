#!/usr/bin/env python3
"""Runs the built program with 10,000 holdings, on a large archive and on long, awkward notices."""
import csv
import datetime
import io
import os
import resource
import subprocess

SEPARATOR = "From agent@example.com Mon Feb  1 09:00:00 2027\n"
BOILERPLATE = "This notice is for information only, and isn't advice of any kind.\n" * 25
HOLDINGS = range(10_000)


def isin(holding):
    start = f"US{holding:06d}A10"
    digits = "".join(str(int(c, 36)) for c in start)
    total = sum(sum(divmod(int(c) * (2 - at % 2), 10)) for at, c in enumerate(reversed(digits)))
    return f"{start}{-total % 10}"


def day(number):
    return str(datetime.date(2027, 1, 1) + datetime.timedelta(days=number))


def save_archive(bodies):
    with open("in.mbox", "w") as archive:
        for body in bodies:
            archive.write(f"{SEPARATOR}Subject: Notice\n\n{body}\n\n")


def run(*options):
    """Returns the lines that were printed, and the processor time that the run took."""
    before = sum(resource.getrusage(resource.RUSAGE_CHILDREN)[:2])
    command = [os.environ["PROGRAM"], "in.mbox", "--review", "review.csv", *options]
    out = subprocess.run(command, check=True, capture_output=True, text=True, timeout=120).stdout
    seconds = sum(resource.getrusage(resource.RUSAGE_CHILDREN)[:2]) - before
    return list(csv.DictReader(io.StringIO(out))), seconds


def worklist():
    return run("--holdings", "holdings.csv")


csv.field_size_limit(10_000_000)
with open("holdings.csv", "w") as file:
    file.write("isin,ticker,shares\n")
    file.writelines(f"{isin(h)},NYSE:T{h},{h + 1}\n" for h in HOLDINGS)

# One notice gives each holding's ratio, and another its date.
save_archive(
    [f"A 3-for-2 stock split (NYSE: T{h}).\n\n{BOILERPLATE}" for h in HOLDINGS]
    + [f"Stock split, CUSIP {isin(h)[2:11]}\nRecord date: {day(h)}\n\n{BOILERPLATE}" for h in HOLDINGS]
)
lines, _ = worklist()
assert [(l["isin"], l["due"], l["status"], l["entitlement"], l["notices"]) for l in lines] == [
    (isin(h), day(h), "ready", str((h + 1) * 3 // 2), f"{h + 1} {h + 10_001}") for h in HOLDINGS
]

with_holdings, without = map(min, zip(*[(worklist()[1], run()[1]) for _ in range(3)]))
assert with_holdings <= 2 * without, f"{with_holdings:.2f} s with holdings, {without:.2f} s without"

# Comparing each pair of one holding's dividends would run out of time on this chain.
save_archive(f"Dividend {isin(0)}\nRecord date: {day(n * 7 % 20_000)}" for n in range(100_000))
[line], _ = worklist()
assert line["status"] == "conflict" and line["notices"].split() == [str(n + 1) for n in range(100_000)]

# So would work that grew with the square of a notice's length, on these.
patterns = [
    ":", ": ", "a:", "a.", "a-1/", "nyse:t1 ", ":t1", "| ", "000001a10 ", "é:", "effective ",
    "effective on 2027-03-05 ", "after the close ",
]
bodies = [f"Merger, NYSE: T1 effective : {p * (1_000_000 // len(p))} 2027-03-05" for p in patterns]
save_archive(bodies + ["Merger. " + " ".join(map(isin, HOLDINGS))])
lines, _ = worklist()
assert sorted(l["isin"] for l in lines if l["status"] != "review") == list(map(isin, HOLDINGS))
listed = [int(n) for l in lines if l["isin"] == isin(1) for n in l["notices"].split()]
assert sorted(listed) == list(range(1, len(bodies) + 2))
