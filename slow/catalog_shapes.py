#!/usr/bin/env python3
"""Fills the catalog in each way that's costliest for some query, and sees that all of them work.

It takes several minutes. Run it in an empty folder, with PROGRAM, PORT and URL as a test has them."""
import os
import pathlib
import sys

sys.path.insert(0, str(pathlib.Path(__file__).parent.parent / "test"))

from full_catalog import Catalog, open_everything
from large_collection import sign_in_staff
from large_import import MAX_BYTES, ROWS, Server

YEARS = "1900,1950,RKD"


def widest(n, characters):
    """A text of its own for each n, with four bytes to most of its characters."""
    return str(n).rjust(characters, "𠀀")


SHAPES = {
    "the most works, by one maker": lambda n: f"{n},{n * 7919 % 1000},A,{YEARS},",
    "the longest titles": lambda n: f"{widest(n, 50)},{widest(n, 300)},A,{YEARS},",
    "titles that are costly to sort": lambda n: f"{n},{'1 ' * 146}{n},A,{YEARS},",
    "the longest descriptions": lambda n: f"{n},T,A,{YEARS},{widest(n, 2_000)}",
    "a maker with the longest name": lambda n: f"{n},T,{widest(0, 100)},{YEARS},",
    "fifty makers to a work": lambda n: f"{n // 50},T,{widest(n % 50, 100)},{YEARS},,{widest(0, 200)}",
    "a maker for each work": lambda n: f"{n},T,{n * 7919},{YEARS},",
    "makers who share a name": lambda n: f"{n},T,A,{YEARS},,{n}",
    "the longest makers": lambda n: f"{n},T,{widest(n, 100)},{YEARS},,{widest(n, 200)}",
    "the longest sources": lambda n: f"{n},T,{n},1900,1950,{'x' * 2_000},",
    "one work by everyone": lambda n: f"1,T,Maker {n},{YEARS},",
    # A work can't have many more of these, since the store refuses the entry that would name them.
    "works by 60,000 of the longest names": lambda n: f"{n // 60_000},T,{widest(n, 100)},{YEARS},",
}


def check(data, row):
    def rows_from(first, count):
        return [row(n) for n in range(first, first + count)]

    with Server(data):
        admin, officer = sign_in_staff()
        catalog, per_file = Catalog(admin), min(ROWS, MAX_BYTES // (len(row(10**6).encode()) + 50))
        left_over = rows_from(catalog.fill(rows_from, per_file), per_file)
        assert catalog.offer(left_over[: catalog.count_fitting(left_over)])

        ticked = [waiting["maker"] for waiting in officer("review/queue", page=1)["rows"]]
        officer("review/approve_ticked", ticked=ticked)
        assert len(open_everything(officer, admin).splitlines()) == len(catalog.works) + 1
        work = admin("collection/list", query={})["rows"][0]["id"]
        admin("works/remove", seen=admin("works/page", id=work)["work"])
    os.remove("server.log")


def main():
    os.environ["SMTP"] = "log"
    for data, (name, row) in enumerate(SHAPES.items()):
        if name in sys.argv[1:] or not sys.argv[1:]:
            print(f"## {name}")
            check(f"data-{data}", row)


if __name__ == "__main__":
    main()
