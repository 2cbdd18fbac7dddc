#!/usr/bin/env python3
"""Imports 200,000 works into the built server, and opens its screens before and after a restart."""
import os
import time

from large_collection import PASSWORD, client, sign_in_staff
from large_import import MAKERS, ROWS, Server, encoded

HEADER = "Number,Title,Maker,Earliest death,Latest death,Source,Description,Maker description"
MAX_SECONDS = 3


def views_of_delft(first, count, description=""):
    return [
        f"SK-{n},View of the Old Church in Delft {n},Maker {n % MAKERS},1900,1950,RKD,{description}"
        for n in range(first, first + count)
    ]


def preview(cataloger, rows):
    """Returns the arguments that confirm the import."""
    file = encoded([HEADER] + rows)
    _, fingerprint = cataloger("imports/preview", file=file)["verdict"]["ready"]
    return {"file": file, "fingerprint": fingerprint}


def import_rows(cataloger, rows):
    cataloger("imports/confirm", **preview(cataloger, rows))


def approve_all(officer):
    while ticked := [waiting["maker"] for waiting in officer("review/queue", page=1)["rows"]]:
        officer("review/approve_ticked", ticked=ticked)


def officer_again():
    officer = client()
    officer("account/sign_in", email="olga@example.com", password=PASSWORD)
    return officer


def in_time(name, ask):
    """It's tried again if it's slow, since the machine may be busy."""
    for _ in range(5):
        start = time.monotonic()
        reply = ask()
        seconds = time.monotonic() - start
        print(f"{name}: {seconds:.2f} s")
        if seconds < MAX_SECONDS:
            return reply
    raise AssertionError(f"{name} is too slow")


def check_screens(officer, count, number):
    """The catalog has this many views of Delft, and only one has `number` in it."""

    def ask(export, **arguments):
        return in_time(export, lambda: officer(export, **arguments))

    assert ask("calendar/around")["free"] == count
    assert ask("gallery/browse", wanted={})["free"] == count
    assert ask("collection/list", query={})["total"] == count
    [found] = ask("collection/list", query={"search": number})["rows"]
    assert (found["number"], found["release"]) == (number, {"earliest": 1971, "latest": 2021})
    assert len(in_time("the download", officer.download).splitlines()) == count + 1
    assert ask("research/ranking", query={})["page"]["total"] == 0
    assert ask("roster/list", query={})["total"] == MAKERS
    assert ask("term/preview", term=200) == -count


def main():
    os.environ["SMTP"] = "log"
    with Server("data"):
        admin, officer = sign_in_staff()
        for first in range(1, 200_000, ROWS):
            import_rows(admin, views_of_delft(first, ROWS))
            approve_all(officer)
        check_screens(officer, 200_000, "SK-123456")
    with Server("data"):
        check_screens(officer_again(), 200_000, "SK-123456")


if __name__ == "__main__":
    main()
