#!/usr/bin/env python3
"""Starts the built server on data that earlier releases saved, with large_collection.py's admin."""
import os
import pathlib
import subprocess
import urllib.error
import zipfile

from large_collection import PASSWORD, client, eventually


def check_before_requests():
    """It was given the museum in src/small_museum.tests, and then 1960–1965 was proposed for Anna."""
    admin, officer = client(), client()
    eventually(lambda: admin("term/current"))
    admin("account/sign_in", email="admin@example.com", password=PASSWORD)
    officer("account/sign_in", email="olga@example.com", password=PASSWORD)

    works = officer("collection/list", query={})["rows"]
    assert [(work["title"], work["makers"], work["release"]) for work in works] == [
        ("Dunes", "Ben", {"earliest": 2061, "latest": 2061}),
        ("Harbor", "Anna, Ben", {"earliest": 2061, "latest": 2061}),
        ("Meadow", "Anna", {"earliest": 1971, "latest": 2036}),
    ]
    assert officer("review/request_queue", page=1)["rows"] == [] and officer("review/count") == 1

    anna = officer("review/queue", page=1)["rows"][0]["maker"]
    try:
        admin("ranges/withdraw", seen=anna)
    except urllib.error.HTTPError as refusal:
        assert "has to send it back first" in refusal.read().decode()
    else:
        raise AssertionError("the later death was withdrawn")


def check_before_inviters():
    """Dirk, an admin, had invited Els and Gijs."""
    admin, dirk = client(), client()
    eventually(lambda: admin("term/current"))
    admin("account/sign_in", email="admin@example.com", password=PASSWORD)
    dirk("account/sign_in", email="dirk@example.com", password=PASSWORD)

    dirk("people/invite", name="Gijs", email="gijs@example.com", role="reader")
    ids = {person["name"]: person["id"] for person in admin("people/list")}
    admin("people/set_disabled", id=ids["Dirk"], is_disabled=True)
    assert [person["name"] for person in admin("people/list") if person["is_invited"]] == ["Els"]


def start_on(data, check):
    zipfile.ZipFile(pathlib.Path(__file__).parent / f"data/{data}.zip").extractall(data)
    server = subprocess.Popen([os.environ["PROGRAM"]], env=dict(os.environ, DATA=data, SMTP="log"))
    try:
        check()
    finally:
        server.terminate()
        server.wait()


def main():
    os.umask(0o077)
    start_on("before_requests", check_before_requests)
    start_on("before_inviters", check_before_inviters)


if __name__ == "__main__":
    main()
