#!/usr/bin/env python3
"""Has the built server move and merge 1,000 of the longest paths, with no allowance left."""
from client import Server, call, set_up, timed

FILES = 1_000


def in_folder(folder):
    return [f"{folder}{n:04}".ljust(1_024, "x") for n in range(FILES)]


def move(old, new):
    assert call(token, "POST", "/titles/vogue/moves", {"from": old, "to": new}) == {"done": FILES, "remaining": 0}


with Server() as server:
    boss, token = set_up(["vogue"])
    for path in in_folder("/a/") + in_folder("/b/"):
        call(token, "PUT", f"/titles/vogue/files{path}", b"a red fox")
    call(boss, "PUT", "/titles/vogue/allowance", {"holdings_per_month": 0})

    with timed("merge"):
        move("/a/", "/b/")
    with timed("move 40 times"):
        for _ in range(20):
            move("/b/", "/c/")
            move("/c/", "/b/")

    server.kill_and_restart()
    page = call(token, "GET", f"/titles/vogue/holdings?limit={FILES}")
    paths = [holding["path"] for holding in page["holdings"]]
    while "next" in page:
        page = call(token, "GET", f"/titles/vogue/holdings?limit={FILES}&from={page['next']}")
        paths += [holding["path"] for holding in page["holdings"]]
    assert paths == in_folder("/b/")
    assert call(token, "GET", "/titles/vogue/trash")["holdings"] == []
