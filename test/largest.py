#!/usr/bin/env python3
"""Runs two copies of the built server on one database, with the largest layouts allowed."""
import json
import os
import random
import subprocess
import time
import urllib.error
import urllib.request
from concurrent.futures import ThreadPoolExecutor

PORTS = [int(os.environ["PORT"]), int(os.environ["PORT"]) + 1]
PASSWORD = "a password for the test"
MAX_REELS = 1000


def call(method, path, token=None, body=None, copy=0):
    request = urllib.request.Request(
        f"http://127.0.0.1:{PORTS[copy]}{path}",
        method=method,
        data=None if body is None else json.dumps(body).encode(),
        headers={"content-type": "application/json"},
    )
    if token:
        request.add_header("authorization", f"Bearer {token}")
    try:
        with urllib.request.urlopen(request, timeout=60) as reply:
            return reply.status, reply.read()
    except urllib.error.HTTPError as refusal:
        return refusal.code, refusal.read()


def ok(*args, **named):
    status, body = call(*args, **named)
    assert status in (200, 201), (status, body[:300])
    return json.loads(body)


def wait_until_up(copy):
    for _ in range(600):
        try:
            return call("GET", "/healthz", copy=copy)
        except OSError:
            time.sleep(0.1)
    raise AssertionError("the server didn't start")


def reels(parts):
    return [{"slot": 999_999_999 - n, "part": part} for n, part in enumerate(parts)]


def apply_moves(loaded, moves):
    """Returns what the moves leave on the machine, and checks that each is possible."""
    name = lambda place: place["slot"] if isinstance(place, dict) else place
    now = {reel["slot"]: reel["part"] for reel in loaded}
    for move in moves:
        if move["from"] != "holding":
            assert now.pop(name(move["from"])) == move["part"], move
        if move["to"] != "holding":
            assert name(move["to"]) not in now, move
            now[name(move["to"])] = move["part"]
    return now


def check_largest_layouts(admin, key):
    # Names of 100 characters, most of which take 12 bytes as escaped JSON.
    parts = ["\U0001f529" * 96 + f"{n:04}" for n in range(2 * MAX_REELS)]
    old, new = parts[:MAX_REELS], parts[MAX_REELS:]
    cases = [
        ("500 swaps", [old[n ^ 1] for n in range(MAX_REELS)], 1500),
        ("one cycle", old[1:] + old[:1], 1001),
        ("one chain", old[1:] + new[:1], 1001),
        ("all new", new, 2000),
    ]
    for title, planned, count in cases:
        began = time.monotonic()
        ok("PUT", "/machines/1/plan", admin, {"job": title, "slots": reels(planned)})
        moves = ok("PUT", "/report", key, {"slots": reels(old), "spare": None}, copy=1)["moves"]
        assert len(moves) == count, (title, len(moves))
        assert apply_moves(reels(old), moves) == apply_moves(reels(planned), []), title
        assert ok("POST", "/machines/1/confirmations", admin, moves[0])["moves"] == moves[1:]
        assert ok("PUT", "/report", key, {"slots": reels(planned)})["status"] == "ready"
        print(f"{title}: {time.monotonic() - began:.2f} s")

    assert call("PUT", "/report", key, {"slots": reels(parts[: MAX_REELS + 1])})[0] == 400


def slowest_answer(admin, key, loaded, planned, count):
    """Takes the machine through a changeover, and checks the list against `count` if that's known."""
    waits = []

    def timed(*args):
        began = time.monotonic()
        reply = ok(*args)
        waits.append(time.monotonic() - began)
        return reply

    timed("PUT", "/machines/1/plan", admin, {"job": "J", "slots": reels(planned)})
    machine = timed("PUT", "/report", key, {"slots": reels(loaded), "spare": None})
    moves = machine["moves"]
    assert len(moves) == len(machine["misplaced"]) + len(machine["cycles"])
    assert count in (None, len(moves)), len(moves)
    assert apply_moves(reels(loaded), moves) == apply_moves(reels(planned), [])
    assert timed("POST", "/machines/1/confirmations", admin, moves[0])["moves"] == moves[1:]
    assert timed("PUT", "/report", key, {"slots": reels(planned)})["status"] == "ready"
    return max(waits)


def check_most_repeats(admin, key):
    name = lambda n: "\U0001f529" * 96 + f"{n:04}"
    shuffled = lambda parts: random.Random(1).sample(parts, len(parts))
    in_turn = lambda kinds: [name(n % kinds) for n in range(MAX_REELS)]
    two, thirty, pairs = in_turn(2), in_turn(30), in_turn(MAX_REELS // 2)
    ring = sorted(pairs)
    cases = [
        ("two parts", two, two[::-1], 1001),
        ("one part for another", [name(0)] * MAX_REELS, [name(1)] * MAX_REELS, 2000),
        ("two parts, half of them surplus", two, two[1:501], 1000),
        ("thirty parts", thirty, shuffled(thirty), None),
        ("two reels of each", pairs, shuffled(pairs), None),
        ("a ring of pairs", ring, ring[2:] + ring[:2], 1001),
    ]
    for title, *case in cases:
        # Other tests run beside this one, and can hold up any one try.
        wait = min(slowest_answer(admin, key, *case) for _ in range(3))
        print(f"{title}: the slowest answer took {wait:.2f} s")
        assert wait < 1, title


def check_largest_replanning(admin, key):
    old = ["\U0001f529" * 96 + f"{n:04}" for n in range(MAX_REELS)]
    put_plan = lambda parts: ok("PUT", "/machines/1/plan", admin, {"job": "J", "slots": reels(parts)})
    confirm = lambda move: call("POST", "/machines/1/confirmations", admin, move, copy=1)
    began = time.monotonic()
    ok("PUT", "/report", key, {"slots": reels(old), "spare": None})
    park = put_plan([old[n ^ 1] for n in range(MAX_REELS)])["moves"][0]
    take_off = put_plan(old[1:])["moves"][0]
    assert park["to"] == "spare" and take_off["to"] == "holding"
    assert confirm(dict(take_off, part="another reel"))[0] == 409

    status, refusal = call("PUT", "/report", key, {"slots": reels(old[1:]) + reels(old[:1])})
    assert status == 400
    machine = json.loads(confirm(park)[1])
    assert machine["confirmed"] == [park] and machine["report_error"] == json.loads(refusal)["error"]
    print(f"a new plan during a move: {time.monotonic() - began:.2f} s")


def check_largest_scans(admin, key):
    pairs = ["\U0001f529" * 96 + f"{n // 2:04}" for n in range(MAX_REELS)]
    confirm = lambda move: call("POST", "/machines/1/confirmations", admin, move, copy=1)
    scan = lambda move: confirm({"part": move["part"], "to": move["to"]})
    began = time.monotonic()
    ok("PUT", "/report", key, {"slots": reels(pairs), "spare": None})
    moves = ok("PUT", "/machines/1/plan", admin, {"job": "J", "slots": []})["moves"]
    assert json.loads(scan(moves[0])[1])["confirmed"] == moves[:1]
    assert json.loads(scan(moves[0])[1])["code"] == "from_needed"

    # One reel of every part has come off.
    moves = ok("PUT", "/report", key, {"slots": reels(pairs)[::2], "spare": None})["moves"]
    assert json.loads(scan(moves[0])[1])["code"] == "from_needed"
    assert json.loads(confirm(moves[0])[1])["moves"] == moves[1:]
    assert json.loads(scan(moves[0])[1])["confirmed"] == moves[:1]
    print(f"scans: {time.monotonic() - began:.2f} s")


def long_name(n):
    return "\U0001f529" * 96 + f"{n:04}"


def add_machine(admin, name):
    """Returns its path and its key."""
    path = f"/machines/{ok('POST', '/machines', admin, {'name': name})['id']}"
    return path, ok("POST", f"{path}/key", admin, {"password": PASSWORD})["key"]


def at_once(machines, work):
    with ThreadPoolExecutor(len(machines)) as pool:
        list(pool.map(lambda machine: work(*machine), machines))


def check_swapped_halves(admin, machines):
    loaded = [long_name(0)] * 500 + [long_name(n) for n in range(1, 501)]
    from_one = lambda parts: [{"slot": n + 1, "part": part} for n, part in enumerate(parts)]
    for path, key in machines:
        ok("PUT", "/report", key, {"slots": from_one(loaded)})
        ok("PUT", f"{path}/plan", admin, {"job": "J", "slots": from_one(loaded[500:] + loaded[:500])})

    def scan_ten(path, _):
        for _ in range(10):
            move = ok("GET", path, admin)["moves"][0]
            ok("POST", f"{path}/confirmations", admin, {"part": move["part"], "to": move["to"]})
        assert len(ok("GET", path, admin)["confirmed"]) == 10

    began = time.monotonic()
    at_once(machines, scan_ten)
    print(f"ten scans on each of four machines: {time.monotonic() - began:.2f} s")


def slow_changeovers():
    """Draws layouts that are slow to plan: their parts repeat, and only trade places."""
    rng = random.Random(1)
    for common in [0, 1, 2, 20]:
        # Half of the reels are of a few common parts, if there are any. The rest come in pairs.
        parts = [n % common if common and n < 500 else 20 + n // 2 for n in range(MAX_REELS)]
        turn = rng.randrange(1, MAX_REELS)
        for planned in [rng.sample(parts, MAX_REELS), parts[turn:] + parts[:turn], parts[::-1]]:
            yield [long_name(n) for n in parts], [long_name(n) for n in planned]


def check_every_request_at_once(admin, machines):
    cases = list(slow_changeovers())
    shares = {path: cases[n :: len(machines)] for n, (path, _) in enumerate(machines)}

    def change_over(path, key):
        for loaded, planned in shares[path]:
            put_plan = lambda job: ok("PUT", f"{path}/plan", admin, {"job": "J", "slots": reels(job)})
            report = lambda parts: ok("PUT", "/report", key, {"slots": reels(parts), "spare": None})
            confirm = lambda move: ok("POST", f"{path}/confirmations", admin, move)
            put_plan(planned)
            moves = report(loaded)["moves"]
            assert ok("GET", path, admin)["moves"] == moves
            assert confirm(moves[0])["moves"] == moves[1:]
            assert confirm(moves[0])["confirmed"] == moves[:1]
            assert confirm({"part": moves[1]["part"], "to": moves[1]["to"]})["moves"] == moves[2:]
            put_plan(planned[1:] + planned[:1])
            report(loaded[::-1])

    began = time.monotonic()
    at_once(machines, change_over)
    print(f"every request on four machines: {time.monotonic() - began:.2f} s")


def check_racing_copies(admin, key):
    loaded = [f"part {n}" for n in range(40)]
    planned = random.Random(1).sample(loaded[5:] + ["new 1", "new 2"], 37)
    ok("PUT", "/machines/1/plan", admin, {"job": "race", "slots": reels(planned)})
    moves = ok("PUT", "/report", key, {"slots": reels(loaded), "spare": None})["moves"]
    with ThreadPoolExecutor(4) as pool:
        for move in moves:
            confirm = lambda n: ok("POST", "/machines/1/confirmations", admin, move, copy=n % 2)
            list(pool.map(confirm, range(4)))

    machine = ok("GET", "/machines/1", admin)
    assert machine["confirmed"] == moves and machine["status"] == "needs_report"


settings = dict(os.environ, ADMIN_NAME="boss", ADMIN_PASSWORD=PASSWORD)
servers = [
    subprocess.Popen([os.environ["PROGRAM"]], env=dict(settings, PORT=str(port))) for port in PORTS
]
try:
    wait_until_up(0)
    wait_until_up(1)
    admin = ok("POST", "/login", body={"name": "boss", "password": PASSWORD})["token"]
    ok("POST", "/machines", admin, {"name": "Line 1"})
    key = ok("POST", "/machines/1/key", admin, {"password": PASSWORD})["key"]
    check_largest_layouts(admin, key)
    check_most_repeats(admin, key)
    check_largest_replanning(admin, key)
    check_largest_scans(admin, key)
    check_racing_copies(admin, key)
    machines = [add_machine(admin, f"Line {n}") for n in range(2, 6)]
    check_every_request_at_once(admin, machines)
    check_swapped_halves(admin, machines)
finally:
    for server in servers:
        server.terminate()
        server.wait()
