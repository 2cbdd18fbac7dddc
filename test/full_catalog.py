#!/usr/bin/env python3
"""Fills the built server's catalog to its last byte, and sees that every query still works.

The limit is worked out here from README.md's words. slow/catalog_shapes.py has other shapes."""
import os
import time

from large_catalog import HEADER, approve_all, check_screens, officer_again, preview, views_of_delft
from large_collection import sign_in_staff
from large_import import Server, encoded, refusal

LIMIT, PER_MAKER, PAGE = 100_000_000, 300, 25
FULL = "The catalog holds up to 100 MB"


class Catalog:
    """Counts what the server has accepted. A row may end with a maker's description."""

    def __init__(self, admin):
        self.admin, self.size, self.works, self.makers = admin, 0, set(), set()

    def after(self, rows):
        size, works, makers = self.size, set(self.works), set(self.makers)
        for row in rows:
            number, title, name, _, _, _, description, about = (row + ",").split(",")[:8]
            size += PER_MAKER
            if number not in works:
                size += len((number + title + description).encode())
            if (name, about) not in makers:
                size += PER_MAKER + len((name + about).encode())
            works.add(number)
            makers.add((name, about))
        return size, works, makers

    def offer(self, rows):
        """Imports the rows if they fit, and returns whether they did."""
        after = self.after(rows)
        if after[0] > LIMIT:
            newest = self.admin("history/recent", before=None)
            assert FULL in refusal(self.admin, "imports/preview", file=encoded([HEADER] + rows))
            assert self.admin("history/recent", before=None) == newest
            return False
        self.admin("imports/confirm", **preview(self.admin, rows))
        self.size, self.works, self.makers = after
        return True

    def fill(self, rows_from, per_file, first=1):
        """Returns the first row that's left over, once a whole file is refused."""
        while self.offer(rows_from(first, per_file)):
            first += per_file
        return first

    def count_fitting(self, rows):
        low, high = 0, len(rows)
        while low < high:
            middle = (low + high + 1) // 2
            fits = self.after(rows[:middle])[0] <= LIMIT
            low, high = (middle, high) if fits else (low, middle - 1)
        return low


def open_everything(officer, admin):
    """Asks each query for as much as a screen can, and returns the download."""

    def ask(export, caller=officer, **arguments):
        start = time.monotonic()
        reply = caller(export, **arguments)
        print(f"{export} {str(arguments)[:50]}: {time.monotonic() - start:.2f} s")
        return reply

    for year in [None, 2021]:
        assert len(ask("calendar/around", year=year)["works"]["rows"]) <= PAGE
    for sort in ["", "-release", "kind"]:
        work = ask("collection/list", query={"sort": sort, "page_size": 100})["rows"][0]["id"]
    maker = ask("roster/list", query={"sort": "-works"})["rows"][0]["id"]
    for search in ["", "no such é"]:
        ask("collection/list", query={"search": search})
        ask("roster/list", query={"search": search})
        ask("gallery/browse", wanted={"search": search, "page": 1_000_000})
        ask("roster/suggest", typed=search)

    seen = ask("makers/page", id=maker)["maker"]
    admin("ranges/propose", seen=seen, earliest=1901, latest=1950, source="A letter")
    theirs = ask("collection/by_maker", id=maker)["rows"]
    assert len(theirs) <= PAGE
    assert len(ask("effects/of_proposal", id=maker)["page"]["rows"]) <= PAGE
    ask("effects/count_freed", maker_ids=[maker])
    ask("works/page", id=work)
    ask("research/ranking", query={})
    ask("term/preview", term=200)
    ask("review/count")
    ask("review/queue", page=1)
    ask("review/request_queue", page=1)
    ask("history/recent", before=None)

    # A later death would take all of that maker's works out of the gallery.
    name, about = seen["details"]["name"], seen["details"]["about"]
    later = f"{theirs[0]['number']},,{name},1900,2000,A letter,,{about}"
    assert "ready" in ask("imports/preview", admin, file=encoded([HEADER, later]))["verdict"]
    return ask("the download", lambda _: officer.download())


def check_last_bytes(catalog, rows):
    """`rows` are a file that was refused, so there's room for only some of them."""
    admin, fitting = catalog.admin, catalog.count_fitting(rows)
    assert fitting >= 4

    # Two files fit each, but not together, and one leaves room for a work or two.
    first, second = rows[: fitting - 1], rows[fitting - 1 : fitting + 1]
    previewed = preview(admin, second)
    assert catalog.offer(first)
    assert FULL in refusal(admin, "imports/confirm", **previewed)
    assert admin("collection/list", query={})["total"] == len(catalog.works)

    maker = admin("roster/list", query={})["rows"][0]["id"]
    room = LIMIT - catalog.size - PER_MAKER - len("XLast")
    text = "€" * (room // 3) + "x" * (room % 3)
    last = {"number": "X", "title": "Last", "description": text, "maker_ids": [maker]}
    assert FULL in refusal(admin, "works/add", details=dict(last, title="Last!"))
    work = admin("works/add", details=last)

    def rename(title):
        was = admin("works/page", id=work)["work"]["details"]
        change = {"was": {"details": was}, "now": {"details": dict(was, title=title)}}
        return {"id": work, "change": change}

    assert FULL in refusal(admin, "works/add", details=dict(last, number="Y", description=""))
    assert FULL in refusal(admin, "makers/add", details={"name": "A"})
    assert FULL in refusal(admin, "works/update", **rename("Last!"))
    admin("works/update", **rename("Lost"))
    admin("works/remove", seen=admin("works/page", id=work)["work"])
    added = admin("makers/add", details={"name": "A"})
    admin("makers/remove", seen=admin("makers/page", id=added)["maker"])


def check_views_of_delft(description, per_file, files):
    data = f"data-{per_file}"

    def rows_from(first, count):
        return views_of_delft(first, count, description)

    with Server(data):
        admin, officer = sign_in_staff()
        catalog = Catalog(admin)
        assert catalog.offer(rows_from(1, per_file))
        approve_all(officer)
        left_over = catalog.fill(rows_from, per_file, first=per_file + 1)
        assert left_over == files * per_file + 1
        check_last_bytes(catalog, rows_from(left_over, per_file))
    with Server(data) as server:
        officer = officer_again()
        check_screens(officer, len(catalog.works), f"SK-{left_over}")
        open_everything(officer, server.admin)
    os.remove("server.log")  # The next officer's link has to be its first.


def main():
    os.environ["SMTP"] = "log"
    check_views_of_delft("x" * 1_980, per_file=2_000, files=21)
    check_views_of_delft("", per_file=20_000, files=14)


if __name__ == "__main__":
    main()
