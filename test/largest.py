#!/usr/bin/env python3
"""Runs two copies of the built server on one database, with the largest layouts allowed."""
import json
import os
import random
import subprocess
import time
import urllib.error
import urllib.request
from concurrent.futures import ThreadPoolExecutor
from contextlib import contextmanager

PORTS = [int(os.environ["PORT"]), int(os.environ["PORT"]) + 1]
PASSWORD = "a password for the test"
MAX_REELS = 1000


def call(method, path, token=None, body=None, copy=0):
    request = urllib.request.Request(
        f"http://127.0.0.1:{PORTS[copy]}{path}",
        method=method,
        data=None if body is None else json.dumps(body).encode(),
        headers={"content-type": "application/json"},
    )
    if token:
        request.add_header("authorization", f"Bearer {token}")
    try:
        with urllib.request.urlopen(request, timeout=60) as reply:
            return reply.status, reply.read()
    except urllib.error.HTTPError as refusal:
        return refusal.code, refusal.read()


def ok(reply):
    status, body = reply
    assert status in (200, 201), (status, body[:300])
    return json.loads(body)


def refused(reply, expected):
    status, body = reply
    assert status == expected, (status, body[:300])
    return json.loads(body)


def wait_until_up(copy):
    for _ in range(600):
        try:
            return call("GET", "/healthz", copy=copy)
        except OSError:
            time.sleep(0.1)
    raise AssertionError("the server didn't start")


class Machine:
    """Adds a machine, and sends its requests to either copy of the server."""

    def __init__(self, admin, name):
        self.admin = admin
        self.path = f"/machines/{ok(call('POST', '/machines', admin, {'name': name}))['id']}"
        self.key = ok(call("POST", f"{self.path}/key", admin, {"password": PASSWORD}))["key"]

    def get(self):
        return call("GET", self.path, self.admin)

    def plan(self, slots):
        return call("PUT", f"{self.path}/plan", self.admin, {"job": "J", "slots": slots})

    def report(self, slots, sees_spare=True, copy=0):
        body = {"slots": slots, "spare": None} if sees_spare else {"slots": slots}
        return call("PUT", "/report", self.key, body, copy)

    def confirm(self, move, copy=0):
        return call("POST", f"{self.path}/confirmations", self.admin, move, copy)

    def scan(self, move, copy=0):
        return self.confirm({"part": move["part"], "to": move["to"]}, copy)


def long_names(numbers):
    """Names of 100 characters, most of which take 12 bytes as escaped JSON."""
    return ["\U0001f529" * 96 + f"{n:04}" for n in numbers]


def reels(parts):
    return [{"slot": 999_999_999 - n, "part": part} for n, part in enumerate(parts)]


@contextmanager
def timing(title):
    began = time.monotonic()
    yield
    print(f"{title}: {time.monotonic() - began:.2f} s")


def at_once(work, items):
    with ThreadPoolExecutor(len(items)) as pool:
        list(pool.map(work, items))


def apply_moves(loaded, moves):
    """Returns what the moves leave on the machine, and checks that each is possible."""
    name = lambda place: place["slot"] if isinstance(place, dict) else place
    now = {reel["slot"]: reel["part"] for reel in loaded}
    for move in moves:
        if move["from"] != "holding":
            assert now.pop(name(move["from"])) == move["part"], move
        if move["to"] != "holding":
            assert name(move["to"]) not in now, move
            now[name(move["to"])] = move["part"]
    return now


def change_over(machine, loaded, planned, count):
    """Checks the list, against `count` too if that's known, and returns the longest wait."""
    waits = []

    def timed(send, *args, **named):
        began = time.monotonic()
        reply = ok(send(*args, **named))
        waits.append(time.monotonic() - began)
        return reply

    timed(machine.plan, reels(planned))
    listed = timed(machine.report, reels(loaded), copy=1)
    moves = listed["moves"]
    assert len(moves) == len(listed["misplaced"]) + len(listed["cycles"])
    assert count in (None, len(moves)), len(moves)
    assert apply_moves(reels(loaded), moves) == apply_moves(reels(planned), [])
    assert timed(machine.confirm, moves[0])["moves"] == moves[1:]
    assert timed(machine.report, reels(planned), sees_spare=False)["status"] == "ready"
    return max(waits)


def check_largest_layouts(machine):
    parts = long_names(range(2 * MAX_REELS))
    old, new = parts[:MAX_REELS], parts[MAX_REELS:]
    cases = [
        ("500 swaps", [old[n ^ 1] for n in range(MAX_REELS)], 1500),
        ("one cycle", old[1:] + old[:1], 1001),
        ("one chain", old[1:] + new[:1], 1001),
        ("all new", new, 2000),
    ]
    for title, planned, count in cases:
        with timing(title):
            change_over(machine, old, planned, count)

    refused(machine.report(reels(parts[: MAX_REELS + 1]), sees_spare=False), 400)


def check_most_repeats(machine):
    shuffled = lambda parts: random.Random(1).sample(parts, len(parts))
    in_turn = lambda kinds: long_names(n % kinds for n in range(MAX_REELS))
    two, thirty, pairs = in_turn(2), in_turn(30), in_turn(MAX_REELS // 2)
    ring = sorted(pairs)
    cases = [
        ("two parts", two, two[::-1], 1001),
        ("one part for another", two[:1] * MAX_REELS, two[1:2] * MAX_REELS, 2000),
        ("two parts, half of them surplus", two, two[1:501], 1000),
        ("thirty parts", thirty, shuffled(thirty), None),
        ("two reels of each", pairs, shuffled(pairs), None),
        ("a ring of pairs", ring, ring[2:] + ring[:2], 1001),
    ]
    for title, *case in cases:
        # Other tests run beside this one, and can hold up any one try.
        wait = min(change_over(machine, *case) for _ in range(3))
        print(f"{title}: the slowest answer took {wait:.2f} s")
        assert wait < 1, title


@timing("a new plan during a move")
def check_largest_replanning(machine):
    old = long_names(range(MAX_REELS))
    ok(machine.report(reels(old)))
    park = ok(machine.plan(reels(old[n ^ 1] for n in range(MAX_REELS))))["moves"][0]
    take_off = ok(machine.plan(reels(old[1:])))["moves"][0]
    assert park["to"] == "spare" and take_off["to"] == "holding"
    refused(machine.confirm(dict(take_off, part="another reel"), copy=1), 409)

    refusal = refused(machine.report(reels(old[1:]) + reels(old[:1]), sees_spare=False), 400)
    now = ok(machine.confirm(park, copy=1))
    assert now["confirmed"] == [park] and now["report_error"] == refusal["error"]


@timing("scans")
def check_largest_scans(machine):
    pairs = long_names(n // 2 for n in range(MAX_REELS))
    ok(machine.report(reels(pairs)))
    moves = ok(machine.plan([]))["moves"]
    assert ok(machine.scan(moves[0], copy=1))["confirmed"] == moves[:1]
    assert refused(machine.scan(moves[0], copy=1), 409)["code"] == "from_needed"

    # One reel of every part has come off.
    moves = ok(machine.report(reels(pairs)[::2]))["moves"]
    assert refused(machine.scan(moves[0], copy=1), 409)["code"] == "from_needed"
    assert ok(machine.confirm(moves[0], copy=1))["moves"] == moves[1:]
    assert ok(machine.scan(moves[0], copy=1))["confirmed"] == moves[:1]


def check_racing_copies(machine):
    loaded = [f"part {n}" for n in range(40)]
    planned = random.Random(1).sample(loaded[5:] + ["new 1", "new 2"], 37)
    ok(machine.plan(reels(planned)))
    moves = ok(machine.report(reels(loaded)))["moves"]
    for move in moves:
        at_once(lambda copy: ok(machine.confirm(move, copy)), [0, 1, 0, 1])

    now = ok(machine.get())
    assert now["confirmed"] == moves and now["status"] == "needs_report"


def slow_changeovers():
    """Draws layouts that are slow to plan: their parts repeat, and only trade places."""
    rng = random.Random(1)
    for common in [0, 1, 2, 20]:
        # Half of the reels are of a few common parts, if there are any. The rest come in pairs.
        parts = [n % common if common and n < 500 else 20 + n // 2 for n in range(MAX_REELS)]
        turn = rng.randrange(1, MAX_REELS)
        for planned in [rng.sample(parts, MAX_REELS), parts[turn:] + parts[:turn], parts[::-1]]:
            yield long_names(parts), long_names(planned)


@timing("every request on four machines")
def check_every_request_at_once(machines):
    cases = list(slow_changeovers())

    def send_every_request(n):
        machine = machines[n]
        for loaded, planned in cases[n :: len(machines)]:
            ok(machine.plan(reels(planned)))
            moves = ok(machine.report(reels(loaded)))["moves"]
            assert ok(machine.get())["moves"] == moves
            assert ok(machine.confirm(moves[0]))["moves"] == moves[1:]
            assert ok(machine.confirm(moves[0]))["confirmed"] == moves[:1]
            assert ok(machine.scan(moves[1]))["moves"] == moves[2:]
            ok(machine.plan(reels(planned[1:] + planned[:1])))
            ok(machine.report(reels(loaded[::-1])))

    at_once(send_every_request, range(len(machines)))


@timing("ten scans on each of four machines")
def check_swapped_halves(machines):
    loaded = long_names([0] * 500 + list(range(1, 501)))
    from_one = lambda parts: [{"slot": n + 1, "part": part} for n, part in enumerate(parts)]
    for machine in machines:
        ok(machine.report(from_one(loaded), sees_spare=False))
        ok(machine.plan(from_one(loaded[500:] + loaded[:500])))

    def scan_ten(machine):
        for _ in range(10):
            ok(machine.scan(ok(machine.get())["moves"][0]))
        assert len(ok(machine.get())["confirmed"]) == 10

    at_once(scan_ten, machines)


settings = dict(os.environ, ADMIN_NAME="boss", ADMIN_PASSWORD=PASSWORD)
servers = [
    subprocess.Popen([os.environ["PROGRAM"]], env=dict(settings, PORT=str(port))) for port in PORTS
]
try:
    wait_until_up(0)
    wait_until_up(1)
    admin = ok(call("POST", "/login", body={"name": "boss", "password": PASSWORD}))["token"]
    first, *others = [Machine(admin, f"Line {n}") for n in range(1, 6)]
    check_largest_layouts(first)
    check_most_repeats(first)
    check_largest_replanning(first)
    check_largest_scans(first)
    check_racing_copies(first)
    check_every_request_at_once(others)
    check_swapped_halves(others)
finally:
    for server in servers:
        server.terminate()
        server.wait()
