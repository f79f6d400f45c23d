"""Starts the built server and calls it, for the scripts. PROGRAM is the server and PORT is a free port."""
import http.client, json, os, subprocess, threading, time
from contextlib import contextmanager
from decimal import Decimal

local = threading.local()


class Refused(Exception):
    def __init__(self, method, path, status, body, retry_after):
        self.status, self.code, self.retry_after = status, json.loads(body)["error"], retry_after


class Server:
    """Runs the server for the length of a `with` block, and kills it however that ends."""

    def __enter__(self):
        self.start()
        return self

    def __exit__(self, *failure):
        self.kill()

    def start(self):
        settings = dict(os.environ, ADMIN_NAME="boss", ADMIN_PASSWORD="a long password")
        local.used = 0
        self.process = subprocess.Popen(
            [os.environ["PROGRAM"]], env=settings, stdout=subprocess.PIPE, stderr=open("server.log", "a")
        )
        assert self.process.stdout.readline(), "the server didn't start"

    def kill(self):
        self.process.kill()
        self.process.wait()

    def kill_and_restart(self):
        self.kill()
        self.start()

    def stop(self):
        """Asks it to stop, and returns its exit code."""
        self.process.terminate()
        return self.process.wait(30)


def send(token, method, path, body=None, headers={}):
    if getattr(local, "used", 0) < time.monotonic() - 2:
        local.connection = http.client.HTTPConnection("127.0.0.1", int(os.environ["PORT"]), timeout=300)
    headers = dict(headers, **({"Authorization": f"Bearer {token}"} if token else {}))
    if isinstance(body, dict):
        body, headers["Content-Type"] = json.dumps(body), "application/json"
    local.connection.request(method, path, body, headers)
    reply = local.connection.getresponse()
    local.used = time.monotonic()
    if reply.status >= 300:
        raise Refused(method, path, reply.status, reply.read(), reply.headers["Retry-After"])
    return reply


def call(*request):
    return json.loads(send(*request).read() or "null", parse_float=Decimal)


def call_when_ready(*request):
    """Tries again when it gets 503 with Retry-After, for up to five minutes."""
    deadline = time.monotonic() + 300
    while True:
        try:
            return call(*request)
        except Refused as refusal:
            if refusal.status != 503 or refusal.retry_after is None or time.monotonic() > deadline:
                raise
            time.sleep(int(refusal.retry_after))


@contextmanager
def timed(what):
    began = time.monotonic()
    yield
    print(f"{what}: {time.monotonic() - began:.2f} s", flush=True)


def until_done(*request):
    done = 0
    while True:
        progress = call(*request)
        done += progress["done"]
        if progress["remaining"] == 0:
            return done


def set_up(titles):
    """Adds the titles, and returns the tokens of the administrator and of an editor of them all."""
    boss = call(None, "POST", "/login", {"name": "boss", "password": "a long password"})["token"]
    ann = call(None, "POST", "/join", {"name": "ann", "password": "another long password"})
    for title in titles:
        call(boss, "POST", "/titles", {"id": title, "name": title})
        call(boss, "PUT", f"/titles/{title}/editors/{ann['id']}")
    return boss, ann["token"]
