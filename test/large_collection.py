#!/usr/bin/env python3
"""Fills the built server with a large collection, compares its figures with a plain model, and sees
that no query can be made costly."""
import collections
import concurrent.futures
import http.cookiejar
import json
import os
import random
import re
import subprocess
import time
import urllib.error
import urllib.request

MAKERS, WORKS, TERM = 1_000, 10_000, 70
PASSWORD = "only for this test"


def client():
    """Returns a function that calls an export, and keeps a session of its own."""
    cookies = urllib.request.HTTPCookieProcessor(http.cookiejar.CookieJar())
    opener = urllib.request.build_opener(cookies, urllib.request.ProxyHandler({}))

    def call(export, **arguments):
        request = urllib.request.Request(
            f"{os.environ['URL']}/_calls/{export}",
            json.dumps(arguments).encode(),
            {"content-type": "application/json", "origin": os.environ["URL"]},
        )
        return json.loads(opener.open(request, timeout=60).read() or "null")

    call.download = lambda: opener.open(f"{os.environ['URL']}/release-years.csv", timeout=60).read()
    return call


def eventually(attempt):
    for _ in range(300):
        try:
            return attempt()
        except (OSError, IndexError):
            time.sleep(0.1)
    return attempt()


def timed(caller, export, **arguments):
    start = time.monotonic()
    reply = caller(export, **arguments)
    print(f"{export}: {(time.monotonic() - start) * 1000:.0f} ms")
    return reply


def sign_in_staff():
    admin, officer = client(), client()
    eventually(lambda: admin("term/current"))
    admin("account/sign_in", email="admin@example.com", password=PASSWORD)
    admin("people/invite", name="Olga", email="olga@example.com", role="officer")
    code = eventually(lambda: re.findall(r"/reset#([\w.-]+)", open("server.log").read())[0])
    officer("reset/set_password", code=code, password=PASSWORD)
    officer("account/sign_in", email="olga@example.com", password=PASSWORD)
    return admin, officer


def fill(admin, officer, deaths, credits):
    def add_maker(number):
        maker = admin("makers/add", details={"name": f"Maker {number}"})
        earliest, latest = deaths[number]
        seen = admin("makers/page", id=maker)["maker"]
        admin("ranges/propose", seen=seen, earliest=earliest, latest=latest, source="Archives")
        officer("review/approve", seen=officer("makers/page", id=maker)["maker"])
        return maker

    def add_work(number):
        makers = [ids[maker] for maker in credits[number]]
        title = f"Study {number} for a view of the Old Church in Delft, with skaters by a café"
        admin("works/add", details={"number": f"SK-{number}", "title": title, "maker_ids": makers})

    with concurrent.futures.ThreadPoolExecutor(8) as pool:
        ids = list(pool.map(add_maker, range(MAKERS)))
        list(pool.map(add_work, range(WORKS)))


def check(officer, deaths, credits):
    year = officer("term/current")["year"]
    statuses, held = collections.Counter(), collections.Counter()
    for makers in credits:
        earliest = max(deaths[maker][0] for maker in makers)
        latest = max(deaths[maker][1] for maker in makers)
        if year > latest + TERM:
            statuses["free"] += 1
            continue
        statuses["possibly_free" if year > earliest + TERM else "in_copyright"] += 1
        held.update(f"Maker {maker}" for maker in makers if earliest < latest == deaths[maker][1])

    calendar = timed(officer, "calendar/around")
    assert {status: calendar[status] for status in statuses} == statuses
    assert timed(officer, "gallery/browse", wanted={})["free"] == statuses["free"]
    assert timed(officer, "collection/list", query={"search": "study"})["total"] == WORKS
    ranking = timed(officer, "research/ranking", query={"page_size": MAKERS})["page"]["rows"]
    assert {row["maker"]["name"]: row["held"] for row in ranking} == held
    assert [row["held"] for row in ranking] == sorted(held.values(), reverse=True)


def check_long_filter(officer):
    ticks = "kind:painting," + ",".join(f"kind:{number}" for number in range(150_000))
    assert officer("collection/list", query={"filter": ticks})["total"] == WORKS


def bloated_queries(maker):
    """Yields each query that takes a text or a list, with each way of blowing that up."""
    texts = ["- " * 200_000]  # Every object number has this word, so a search never stops early.
    for start in ["", "kind:", "status:", "standing:"]:
        texts.append(",".join(f"{start}{number}" for number in range(20_000)))
    texts.append(",".join(f"{number}:free" for number in range(20_000)))

    for text in texts:
        for export in ["collection/list", "roster/list", "research/ranking"]:
            for part in ["search", "filter", "sort"]:
                yield export, {"query": {part: text}}
        for export in ["gallery/one", "works/page", "makers/page", "collection/by_maker",
                       "effects/of_proposal"]:
            yield export, {"id": text}
        for export in ["calendar/around", "collection/by_maker", "effects/of_proposal"]:
            for part in ["search", "filter", "sort"]:
                of_maker = {} if export == "calendar/around" else {"id": maker}
                yield export, {"query": {part: text}, **of_maker}
        yield "gallery/browse", {"wanted": {"search": text}}
        yield "roster/suggest", {"typed": text}
        yield "history/recent", {"before": text}
        yield "effects/count_freed", {"maker_ids": [text]}
    yield "roster/credits", {"ids": [maker] * 10_000}
    yield "effects/count_freed", {"maker_ids": [maker] * 10_000}
    yield "effects/count_freed", {"maker_ids": [str(number) for number in range(20_000)]}


def check_costs(officer):
    """No query takes much longer than listing every work, or sends back much more than it got."""

    def ask(export, arguments):
        try:
            return officer(export, **arguments)
        except urllib.error.HTTPError as refusal:
            assert "id" in arguments and refusal.code == 404, f"{export}: {refusal}"

    def seconds(export, arguments):
        start = time.monotonic()
        ask(export, arguments)
        return time.monotonic() - start

    def is_cheap(export, arguments):
        if len(json.dumps(ask(export, arguments))) > len(json.dumps(arguments)) + 50_000:
            return False
        # The two are timed side by side, and more than once, since the machine may be busy.
        listing = ("collection/list", {"query": {}})
        return any(seconds(export, arguments) < 3 * seconds(*listing) for _ in range(5))

    maker = officer("roster/suggest", typed="")[0]["id"]
    costly = [str(query)[:60] for query in bloated_queries(maker) if not is_cheap(*query)]
    assert not costly, "\n".join(costly)


def check_requests(admin, officer):
    """Every work that has several makers gets a request, and so does one by all of the makers."""

    def keep_first_maker(work):
        was = admin("works/page", id=work)["work"]["details"]
        now = dict(was, maker_ids=was["maker_ids"][:1])
        change = {"was": {"details": was}, "now": {"details": now, "reason": "A label"}}
        admin("works/update", id=work, change=change)

    def all_rows(export, count):
        pages = [{"page": page + 1, "page_size": 1_000} for page in range(count // 1_000)]
        return [row for page in pages for row in officer(export, query=page)["rows"]]

    shared = [row["id"] for row in all_rows("collection/list", WORKS) if "," in row["makers"]]
    free = officer("gallery/browse", wanted={})["free"]
    with concurrent.futures.ThreadPoolExecutor(8) as pool:
        list(pool.map(keep_first_maker, shared))
    assert timed(officer, "review/count") == len(shared) > WORKS / 2
    last = timed(officer, "review/request_queue", page=len(shared))
    assert last["total"] == len(shared) and len(last["rows"]) == (len(shared) - 1) % 50 + 1
    assert officer("gallery/browse", wanted={})["free"] == free

    everyone = [row["id"] for row in all_rows("roster/list", MAKERS)]
    quilt = admin("works/add", details={"number": "Q", "title": "Quilt", "maker_ids": everyone})
    keep_first_maker(quilt)
    opened = timed(officer, "works/page", id=quilt)["request"]["opened"]
    assert len(opened["leaving"]) == MAKERS - 1
    timed(officer, "review/approve_request", seen=opened)
    assert officer("works/page", id=quilt)["work"]["details"]["maker_ids"] == everyone[:1]


def main():
    random.seed(1)
    deaths = [sorted(random.choices(range(1900, 2000, 4), k=2)) for _ in range(MAKERS)]
    credits = [random.sample(range(MAKERS), random.randint(1, 3)) for _ in range(WORKS)]
    settings = dict(os.environ, ADMIN_EMAIL="admin@example.com", ADMIN_PASSWORD=PASSWORD, SMTP="log")
    with open("server.log", "w") as log:
        server = subprocess.Popen([os.environ["PROGRAM"]], env=settings, stdout=log, stderr=log)
    try:
        admin, officer = sign_in_staff()
        fill(admin, officer, deaths, credits)
        check(officer, deaths, credits)
        check_costs(officer)
        check_long_filter(officer)
        check_requests(admin, officer)
    finally:
        server.terminate()
        server.wait()


if __name__ == "__main__":
    main()
