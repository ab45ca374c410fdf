#!/usr/bin/env python3
"""Runs the built program on a large archive, and on long notices that repeat one awkward pattern."""
import csv
import datetime
import io
import os
import subprocess

SEPARATOR = "From agent@example.com Mon Feb  1 09:00:00 2027\n"
BOILERPLATE = "This notice is for information only, and isn't advice of any kind.\n" * 25


def run(bodies, header=""):
    """Returns the rows and the review list for an archive of these notices."""
    with open("in.mbox", "w") as archive:
        for body in bodies:
            archive.write(f"{SEPARATOR}{header}Subject: Notice\n\n{body}\n\n")
    command = [os.environ["PROGRAM"], "in.mbox", "--review", "review.csv"]
    rows = subprocess.run(command, check=True, capture_output=True, text=True, timeout=120).stdout
    with open("review.csv") as reviews:
        return list(csv.DictReader(io.StringIO(rows))), list(csv.DictReader(reviews))


def record_date(number):
    return datetime.date(2027, 1, 1) + datetime.timedelta(days=number)


def notice(number):
    """Every tenth notice gives a second record date."""
    repeated = record_date(number + (number % 10 == 0))
    return (
        f"A 3-for-{6 * number} reverse split for holders of record on {record_date(number):%B %d, %Y}."
        f"\n\n{BOILERPLATE}\nRecord date: {repeated}"
    )


numbers = range(1, 20_001)
rows, reviews = run(map(notice, numbers))
assert [int(review["notice"]) for review in reviews] == [n for n in numbers if n % 10 == 0]
assert [
    (row["notice"], row["event"], row["new_shares"], row["old_shares"], row["record_date"])
    for row in rows
] == [(str(n), "reverse split", "1", str(2 * n), str(record_date(n))) for n in numbers if n % 10]

# Work that grew with the square of a notice's length would run out of time on these.
patterns = [
    "record date ", "record date 2027-03-05 ", "2027-03-05 ", "on ", "- ", "1,", "one ", "(1",
    "for each share ", "1 share per ", "1-for-2 ", "reverse split ", "9",
    "may cancel the split ", "shares are cancelled ", "not ", "old shares: 1 new shares: 2 ",
    "1 share ", "ex/record date ", "go ex on ", "combined shares ", "now 3/8. ", "| record date\n",
    "no dividend will not be ", "1 or ", "1 share and ", "exchange ratio 1 ", "march 5, 28 ",
    "if not going ahead ", "may be postponed\n", "no dividend on treasury shares ", "rights lapse ",
    "decided against ", ":98a::rdte//", ":98c::valu//20270305080000", "8 3 2027 ", "record dt 1 2 ",
    ". it is march 8", "ratio ", "not a ", "2 new phillips 66 shares for each share ", "begin 644 a\n",
    "the class a, inc. split was cancelled ", "half of a ", "two-and-a-half-", "hundred ", ".1",
    "1.2 may ", "series 3 shares of $1 for each share ", "raises stock dividend 5% ", "1:2 ratio on ",
    "2027-03-05 - ex-dividend\n", "2027-03-05 the ", "| | ", "announced ex date pay date\n2027-03-05 ",
    "correction: ", "correction 2027-03-05 ", "it should be 3/8 ",
]
bodies = ["Merger. Record date " + pattern * (1_000_000 // len(pattern)) for pattern in patterns]
csv.field_size_limit(10_000_000)
rows, reviews = run(bodies)
assert sorted(int(entry["notice"]) for entry in rows + reviews) == list(range(1, len(bodies) + 1))

# The same goes for one long paragraph of boilerplate, or many short ones.
SPLIT = "A 2-for-1 stock split. Record date: 2027-03-05\n\n"
plain = [
    "About Acme\n\n", "About Acme: a merger\n\n", "Safe Harbor Statement\n>\n", "About ", "shares ",
    "3-for-2 ", "record date 2027-03-05 ", "ex date 3/4/2027 ", "it terminated its merger. ",
]
marked_up = ["<h3>About Acme</h3><p>merger", "<h3>About Acme</h3><td>", "<p>"]
for header, opening, patterns in [
    ("", "About Acme\n", plain),
    ("Content-Type: text/html\n", "<p>About Acme<br>", marked_up),
]:
    rows, reviews = run([SPLIT + opening + p * (1_000_000 // len(p)) for p in patterns], header)
    assert [(row["event"], row["new_shares"], row["record_date"], row["ex_date"]) for row in rows] == [
        ("split", "2", "2027-03-05", "")
    ] * len(patterns)

rows, reviews = run([SPLIT + "About Acme\n" + "1-for-2 " * 125_000])
assert [review["reason"] for review in reviews] == ["it mentions a split that may be a reverse split"]
