#!/usr/bin/env python3
"""Starts the built server on data that was saved before works had requests.

That release was given the museum in src/small_museum.tests, and then 1960–1965 was proposed for
Anna. Its accounts are those that large_collection.py makes."""
import os
import pathlib
import subprocess
import urllib.error
import zipfile

from large_collection import PASSWORD, client, eventually


def check():
    admin, officer = client(), client()
    eventually(lambda: admin("term/current"))
    admin("account/sign_in", email="admin@example.com", password=PASSWORD)
    officer("account/sign_in", email="olga@example.com", password=PASSWORD)

    works = officer("collection/list", query={})["rows"]
    assert [(work["title"], work["makers"], work["release"]) for work in works] == [
        ("Dunes", "Ben", {"earliest": 2061, "latest": 2061}),
        ("Harbor", "Anna, Ben", {"earliest": 2061, "latest": 2061}),
        ("Meadow", "Anna", {"earliest": 1971, "latest": 2036}),
    ]
    assert officer("review/request_queue", page=1)["rows"] == [] and officer("review/count") == 1

    anna = officer("review/queue", page=1)["rows"][0]["maker"]
    try:
        admin("ranges/withdraw", seen=anna)
    except urllib.error.HTTPError as refusal:
        assert "has to send it back first" in refusal.read().decode()
    else:
        raise AssertionError("the later death was withdrawn")


def main():
    os.umask(0o077)
    zipfile.ZipFile(pathlib.Path(__file__).parent / "data/before_requests.zip").extractall("data")
    server = subprocess.Popen([os.environ["PROGRAM"]], env=dict(os.environ, DATA="data"))
    try:
        check()
    finally:
        server.terminate()
        server.wait()


if __name__ == "__main__":
    main()
