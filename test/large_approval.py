#!/usr/bin/env python3
"""Approves full pages of ranges among 20,000 works, and kills the built server while it saves."""
import concurrent.futures
import os
import time

from large_collection import PASSWORD, client, sign_in_staff
from large_import import MAKERS, ROWS, Server, export_of, import_all

PAGE, MAX_SECONDS = 50, 2
WORKS_EACH = ROWS // MAKERS


def first_page(officer):
    return [waiting["maker"] for waiting in officer("review/queue", page=1)["rows"]]


def in_time(officer, export, **arguments):
    """Returns the reply, and how many seconds it took."""
    start = time.monotonic()
    reply = officer(export, **arguments)
    seconds = time.monotonic() - start
    print(f"{export}: {seconds * 1000:.0f} ms")
    assert seconds < MAX_SECONDS
    return reply, seconds


def count_approved(officer):
    """The queue and the gallery have to agree on it."""
    approved = MAKERS - officer("review/count")
    assert officer("gallery/browse", wanted={})["free"] == approved * WORKS_EACH
    return approved


def check_full_page(officer):
    """Returns how long the approval took."""
    ticked = first_page(officer)
    freed, _ = in_time(officer, "effects/count_freed", maker_ids=[maker["id"] for maker in ticked])
    assert freed == PAGE * WORKS_EACH
    _, seconds = in_time(officer, "review/approve_ticked", ticked=ticked)
    in_time(officer, "review/queue", page=1)
    assert count_approved(officer) == PAGE
    return seconds


def check_kills(delay):
    """Each kill comes later than the last, until the approvals are there after one."""
    ticked = []
    while True:
        with Server("data") as server, concurrent.futures.ThreadPoolExecutor(1) as pool:
            officer = client()
            officer("account/sign_in", email="olga@example.com", password=PASSWORD)
            approved = count_approved(officer) - PAGE
            assert approved in (0, PAGE)
            for maker in ticked:
                history = officer("makers/page", id=maker["id"])["history"]
                assert sum(change["author"] == "Olga" for change in history) == approved // PAGE
            if approved:
                return
            assert delay < MAX_SECONDS
            ticked = first_page(officer)
            pool.submit(officer, "review/approve_ticked", ticked=ticked)
            time.sleep(delay)
            server.kill()
        delay *= 1.4


def main():
    os.environ["SMTP"] = "log"
    with Server("data"):
        admin, officer = sign_in_staff()
        assert import_all(admin, export_of("Study", 1950)) == [ROWS, 0, 0, MAKERS, MAKERS]
        seconds = check_full_page(officer)
    check_kills(seconds / 10)


if __name__ == "__main__":
    main()
