#!/usr/bin/env python3
"""Keeps uploading while a large trash expires. PORT is a free port, and `stet` is on the PATH.

A scene can't show how much CPU time an upload takes, and a built server's clock can't be moved. So
this builds a copy of the project in which trash lasts for half a minute.
"""
import os, shutil, subprocess, sys, tempfile, time
from collections import Counter
from concurrent.futures import ThreadPoolExecutor
from pathlib import Path

PROJECT = Path(__file__).resolve().parent.parent
sys.path.insert(0, str(PROJECT / "test"))
from client import Refused, Server, call, send, set_up, timed, until_done


def build():
    for folder in ["src", "saved"]:
        shutil.copytree(PROJECT / folder, folder)
    shutil.copy(PROJECT / "package.stet", ".")
    source, line = Path("src/holding.stet"), "const time_in_trash = 30 * 24h"
    assert line in source.read_text()
    source.write_text(source.read_text().replace(line, "const time_in_trash = 30s"))
    subprocess.run(["stet", "build"], check=True)
    os.environ["PROGRAM"] = os.path.abspath("tmp/main")


def status_of(*request):
    try:
        reply = send(*request)
    except Refused as refusal:
        return refusal.status, refusal.retry_after
    return reply.status, reply.read()


def keep_uploading(token, uploader):
    statuses = Counter()
    while any(call(token, "GET", f"/titles/{title}/trash?limit=1")["holdings"] for title in ["elle", "vogue"]):
        path = f"/titles/vogue/files/new/{uploader}/{sum(statuses.values())}"
        status, detail = status_of(token, "PUT", path, path.encode())
        if status == 201:
            assert status_of(token, "GET", path) == (200, path.encode())
        else:
            assert status == 503 and detail is not None, f"an upload got {status}, with Retry-After {detail}"
            assert status_of(token, "GET", path)[0] == 404
        statuses[status] += 1
        time.sleep(0.3)
    return statuses


def expire(files, last_holder, uploaders):
    """Vogue uploads the files, but they're last in `last_holder`'s trash."""
    shutil.rmtree("data", ignore_errors=True)
    with Server():
        boss, token = set_up(["elle", "vogue"])
        for title in ["elle", "vogue"]:
            call(boss, "PUT", f"/titles/{title}/allowance", {"holdings_per_month": 10_000_000})

        def add_picture(n):
            path = f"/archive/{n}.jpg"
            file = call(token, "PUT", f"/titles/vogue/files{path}", b"picture %d" % n)["file"]
            if last_holder != "vogue":
                call(token, "POST", f"/titles/{last_holder}/adoptions", {"file": file, "path": path})

        with ThreadPoolExecutor(16) as pool:
            list(pool.map(add_picture, range(files)))
        until_done(token, "POST", "/titles/vogue/releases", {"path": "/archive/"})
        if last_holder != "vogue":
            until_done(token, "DELETE", "/titles/vogue/trash?path=/")
            until_done(token, "POST", f"/titles/{last_holder}/releases", {"path": "/archive/"})

        with timed(f"{files} files expire from {last_holder}'s trash"), ThreadPoolExecutor(uploaders) as pool:
            statuses = sum(pool.map(lambda n: keep_uploading(token, n), range(uploaders)), Counter())
        print(dict(statuses))
        assert statuses[201] > 0


with tempfile.TemporaryDirectory() as folder:
    os.chdir(folder)
    build()
    expire(200_000, "elle", uploaders=50)
    expire(95_000, "vogue", uploaders=1)
