#!/usr/bin/env python3
"""Has one title release and restore 1,000 of the longest paths, until the built server refuses."""
from collections import Counter

from client import Refused, Server, call, set_up, timed

ALLOWANCE = 100_000
begun = Counter()  # by month, since one may end while this runs


def count(holdings):
    begun.update(holding["since"][:7] for holding in holdings)
    assert max(begun.values()) <= ALLOWANCE, f"nothing was refused: {begun}"
    return [holding["id"] for holding in holdings]


with Server():
    boss, token = set_up(["elle", "vogue"])
    call(boss, "PUT", "/tariffs/2020-01", {"tiers": [{"from_bytes": 0, "price": 1}]})
    paths = [f"/{n}".ljust(1_024, "x") for n in range(1_000)]
    ids = count([call(token, "PUT", f"/titles/vogue/files{path}", b"a red fox") for path in paths])

    with timed("use up the allowance"):
        while True:
            call(token, "POST", "/titles/vogue/releases", {"path": "/"})
            try:
                ids = count(call(token, "POST", "/titles/vogue/restores", {"holdings": ids})["holdings"])
            except Refused as refusal:
                assert (refusal.status, refusal.code) == (409, "allowance_used")
                break

    month = max(begun)
    assert ALLOWANCE - len(ids) < begun[month] == call(token, "GET", "/titles/vogue/allowance")["used"]
    call(token, "PUT", "/titles/elle/files/fox", b"a red fox")
    assert len(call(token, "GET", f"/statements/{month}")["charges"]) == 2
