#!/usr/bin/env python3
"""Has uploads repair a picture on a real disk, and keep replacing it while it's being downloaded."""
import time
from concurrent.futures import ThreadPoolExecutor
from pathlib import Path

from client import Server, call, send, set_up

PICTURE = b"a cover!" * 3_875


def copies():
    return [path for path in Path("data/blobs").iterdir() if not path.name.startswith("-")]


def upload():
    call(token, "PUT", "/titles/wired/files/w.jpg", PICTURE)


def download():
    assert send(token, "GET", "/titles/vogue/files/a.jpg").read() == PICTURE


def keep_on(action):
    until = time.monotonic() + 8
    while time.monotonic() < until:
        action()


with Server() as server:
    boss, token = set_up(["vogue", "wired"])
    call(token, "PUT", "/titles/vogue/files/a.jpg", PICTURE)
    [stored] = copies()
    stored.write_bytes(PICTURE[:1_000])
    upload()

    # A scene never has a copy deleted between a download's finding it and opening it.
    with ThreadPoolExecutor(12) as pool:
        list(pool.map(keep_on, [upload] * 4 + [download] * 8))

    server.kill_and_restart()
    download()
    deadline = time.monotonic() + 30
    while len(copies()) != 1:
        assert time.monotonic() < deadline, copies()
        time.sleep(0.1)
