#!/usr/bin/env python3
"""Runs the built server with real sockets and files, and prints how long each part takes.

PROGRAM is the server and PORT is a free port. The arguments are the number of pictures, which by
default is more than one release can take, and the size of one large file in MiB.
"""
import csv, hashlib, io, sys, time
from concurrent.futures import ThreadPoolExecutor
from decimal import Decimal

from client import Server, call, call_when_ready, send, set_up, timed, until_done

PICTURES, LARGE_MIB = map(int, sys.argv[1:] or [2_500, 64])
TITLES = ["elle", "vogue", "wired"]

with Server() as server:
    boss, token = set_up(TITLES)
    tiers = [{"from_bytes": 0, "price": 99_999}, {"from_bytes": 1_000_000, "price": 0.023}]
    call(boss, "PUT", "/tariffs/2020-01", {"tiers": tiers})
    for title in TITLES:
        call(boss, "PUT", f"/titles/{title}/allowance", {"holdings_per_month": 10_000_000})
    closed = call(boss, "POST", "/statements/2020-01/close")

    def add_picture(n):
        file = call(token, "PUT", f"/titles/vogue/files/archive/{n}.jpg", b"picture %d " % n * 20)["file"]
        for title, share in [("wired", 2), ("elle", 3)]:
            if n % share == 0:
                call(token, "POST", f"/titles/{title}/adoptions", {"file": file, "path": f"/{n}.jpg"})

    with timed(f"upload and adopt {PICTURES} pictures"), ThreadPoolExecutor(16) as pool:
        list(pool.map(add_picture, range(PICTURES)))

    with timed(f"upload {LARGE_MIB} MiB"):
        chunks = (b"x" * (1 << 20) for _ in range(LARGE_MIB))
        length = {"Content-Length": str(LARGE_MIB << 20)}
        large = call(token, "PUT", "/titles/elle/files/large.tif", chunks, length)["file"]

    with timed("kill and restart"):
        server.kill_and_restart()
    assert call(token, "GET", "/statements/2020-01") == closed

    with timed("download it"):
        reply, digest = send(token, "GET", f"/files/{large}"), hashlib.sha256()
        while chunk := reply.read(1 << 20):
            digest.update(chunk)
        assert digest.hexdigest() == large

    # A statement grows at midnight, so read it again if that came between it and its lines.
    while True:
        today = time.strftime("%Y-%m-%d", time.gmtime())
        with timed("statement"):
            statement = call(token, "GET", f"/statements/{today[:7]}")
        with timed("lines"):
            text = send(token, "GET", f"/statements/{today[:7]}/titles/vogue").read().decode()
        if today == time.strftime("%Y-%m-%d", time.gmtime()):
            break

    assert text.startswith("\ufefffile,path,")
    lines, vogue = list(csv.DictReader(io.StringIO(text[1:]))), statement["charges"][1]
    assert sum(charge["amount"] for charge in statement["charges"]) == statement["total"] > 0
    assert len(lines) == PICTURES
    assert sum(Decimal(line["cost"]) for line in lines) + Decimal(vogue["rounding"]) == vogue["amount"]

    # No month that's over has any usage yet, but an open one's invoice still goes through the history.
    with timed("invoices"):
        for month in ["2020-01", "2020-02"]:
            [entry] = call(boss, "PUT", f"/invoices/{month}", {"amount": 0, "reference": "r" * 100})["entries"]
            assert entry["billed_in"] == (month if month == "2020-02" else entry["entered_at"][:7])
    assert call(token, "GET", "/statements/2020-01") == closed

    with timed("move"):
        move = {"from": "/archive/", "to": "/2027/"}
        assert until_done(token, "POST", "/titles/vogue/moves", move) == PICTURES

    with timed("preview"):
        preview = call(token, "GET", "/titles/vogue/release-preview?path=/2027/")
    assert preview["once_deleted"]["saves"] == preview["lasting_charge"] == preview["monthly_charge"] > 0

    with timed("release"):
        assert until_done(token, "POST", "/titles/vogue/releases", {"path": "/2027/"}) == PICTURES
    with timed("restore 1000"):
        ids = [it["id"] for it in call(token, "GET", "/titles/vogue/trash?limit=1000")["holdings"]]
        call(token, "POST", "/titles/vogue/restores", {"holdings": ids})
    with timed("empty the trash"):
        assert until_done(token, "DELETE", "/titles/vogue/trash?path=/") == PICTURES - 1000

    # This may get 503 while the server is still deleting those files, as README.md says.
    with timed("upload after that"):
        call_when_ready(token, "PUT", "/titles/vogue/files/new.jpg", b"new")

    assert server.stop() == 0
