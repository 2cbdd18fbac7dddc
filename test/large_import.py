#!/usr/bin/env python3
"""Imports the largest files into the built server, and kills it while it saves one."""
import base64
import concurrent.futures
import os
import subprocess
import time
import urllib.error

from large_collection import PASSWORD, client, eventually

ROWS, MAKERS, MAX_BYTES, MAX_SECONDS = 20_000, 2_000, 5_000_000, 10
HEADER = "Number,Title,Maker,Earliest death,Latest death,Source,Description"


class Server:
    def __init__(self, data):
        program = os.environ["PROGRAM"]
        admin = {"ADMIN_EMAIL": "admin@example.com", "ADMIN_PASSWORD": PASSWORD}
        settings = dict(os.environ, DATA=data, **admin)
        with open("server.log", "a") as log:
            self.process = subprocess.Popen([program], env=settings, stdout=log, stderr=log)

    def __enter__(self):
        try:
            self.admin = client()
            eventually(lambda: self.admin("term/current"))
            self.admin("account/sign_in", email="admin@example.com", password=PASSWORD)
        except BaseException:
            self.kill()
            raise
        return self

    def __exit__(self, *_):
        self.kill()

    def kill(self):
        self.process.kill()
        self.process.wait()

    def totals(self):
        works, makers = self.admin("collection/list", query={}), self.admin("roster/list", query={})
        return works["total"], makers["total"], self.admin("review/count")


def encoded(lines):
    return base64.b64encode("\n".join(lines).encode()).decode()


def export_of(title, died, first_maker=0, rows=ROWS):
    """Each row is a work by one of 2,000 makers, and a file of 20,000 is just under 5 MB."""
    lines = [HEADER]
    for number in range(rows):
        maker = first_maker + number % MAKERS
        line = f"SK-{number},{title} {number},Maker {maker},1900,{died},Archives,{title}"
        lines.append(line.ljust(MAX_BYTES // ROWS - 2, "x"))
    return encoded(lines)


def in_time(admin, export, **arguments):
    start = time.monotonic()
    reply = admin(export, **arguments)
    seconds = time.monotonic() - start
    print(f"{export}: {seconds:.2f} s")
    assert seconds < MAX_SECONDS
    return reply


def refusal(admin, export, **arguments):
    try:
        admin(export, **arguments)
    except urllib.error.HTTPError as error:
        return error.read().decode()
    raise AssertionError(f"{export} wasn't refused")


def preview(admin, file):
    """Returns the summary and the fingerprint."""
    return in_time(admin, "imports/preview", file=file)["verdict"]["ready"]


def import_all(admin, file):
    """Returns how many works were new, changed and unchanged, and the new makers and proposals."""
    summary, fingerprint = preview(admin, file)
    in_time(admin, "imports/confirm", file=file, fingerprint=fingerprint)
    counts = ["new_works", "changed_works", "unchanged_works", "new_makers", "proposals"]
    return [summary[count] for count in counts]


def check_queue(admin):
    pages = [admin("review/queue", page=page)["rows"] for page in range(1, 41)]
    assert [len(page) for page in pages] == [50] * 40
    makers = [waiting["maker"] for page in pages for waiting in page]
    assert [maker["details"]["name"] for maker in makers] == [f"Maker {i}" for i in range(MAKERS)]
    for maker in makers:
        assert "someone else has to approve" in refusal(admin, "review/approve", seen=maker)


def check_exports(server):
    admin, first = server.admin, export_of("Study", 1950)
    assert import_all(admin, first) == [ROWS, 0, 0, MAKERS, MAKERS]
    assert server.totals() == (ROWS, MAKERS, MAKERS)
    check_queue(admin)

    history = admin("history/recent", before=None)
    assert import_all(admin, first) == [0, 0, ROWS, 0, 0]
    assert admin("history/recent", before=None) == history

    # A newer export changes every work, gives it a second maker, and replaces half of the ranges.
    newer = export_of("Sketch", 1951, first_maker=MAKERS // 2)
    assert import_all(admin, newer) == [0, ROWS, 0, MAKERS // 2, MAKERS]


def check_extremes(admin):
    too_long = export_of("Study", 1950, rows=ROWS + 1)
    assert "more than 20,000 rows" in refusal(admin, "imports/preview", file=too_long)
    too_large = encoded(["x" * (MAX_BYTES + 1)])
    assert "larger than 5 MB" in refusal(admin, "imports/preview", file=too_large)

    # One work gets 20,000 makers who all have the same name, and then as many again.
    for batch in range(2):
        namesakes = [f"Q,Quilt,Jan,{batch} {i},1950,RKD" for i in range(ROWS)]
        file = encoded(["Number,Title,Maker,Maker description,Latest death,Source"] + namesakes)
        assert import_all(admin, file) == [1 - batch, batch, 0, ROWS, ROWS]
    in_time(admin, "review/queue", page=1)

    wrong = encoded([HEADER + ",Kind"] + [",,,1,2,,,Fresco,stray"] * ROWS)
    count, first = in_time(admin, "imports/preview", file=wrong)["verdict"]["blocked"]
    assert count == 6 * ROWS and len(first) == 100

    # Millions of columns or of blank rows, and a heading with millions of accents on one letter.
    for filler in [",", ",a", "\n", "\u0301\u0316"]:
        count = (MAX_BYTES - len(HEADER) - 2) // len(filler.encode())
        preview(admin, encoded([HEADER + ",a" + filler * count]))


def check_kills():
    """Each kill comes later than the last, until the import is there after one."""
    file, delay = export_of("Study", 1950), 0.05
    while True:
        with Server("killed") as server, concurrent.futures.ThreadPoolExecutor(1) as pool:
            totals = server.totals()
            if totals != (0, 0, 0):
                assert totals == (ROWS, MAKERS, MAKERS)
                assert preview(server.admin, file)[0]["changes"] == []
                return
            assert delay < MAX_SECONDS
            _, fingerprint = preview(server.admin, file)
            pool.submit(server.admin, "imports/confirm", file=file, fingerprint=fingerprint)
            time.sleep(delay)
            server.kill()
        delay *= 1.4


def main():
    with Server("data") as server:
        check_exports(server)
        check_extremes(server.admin)
    check_kills()


if __name__ == "__main__":
    main()
