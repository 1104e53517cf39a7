#!/usr/bin/env python3
"""Races two copies of the built server on one database, and sends them the largest entries."""
import json
import os
import subprocess
import time
import urllib.error
import urllib.request
from concurrent.futures import ThreadPoolExecutor

TOKEN = "a token that's only for this test"
PORTS = [int(os.environ["PORT"]) + i for i in range(2)]


def call(path, body=None, copy=0):
    request = urllib.request.Request(
        f"http://127.0.0.1:{PORTS[copy]}{path}",
        data=None if body is None else json.dumps(body).encode(),
        headers={"authorization": f"Bearer {TOKEN}", "content-type": "application/json"},
    )
    with urllib.request.urlopen(request, timeout=120) as reply:
        return json.load(reply)


def record(kind, copy=0, **fields):
    return call("/entries", {"kind": kind, **fields}, copy)["id"]


def add_pens(prefix, count, limit_kg):
    return [call("/pens", {"name": f"{prefix} {i}", "limit_kg": limit_kg})["id"] for i in range(count)]


def move(source, target, fish, **weight):
    return {"from_pen_id": source, "to_pen_id": target, "fish": fish, **weight}


def fish_in(pens):
    return sum(call(f"/pens/{pen}")["fish"] for pen in pens)


def wait_until_up(copy):
    for _ in range(600):
        try:
            return call("/pens", copy=copy)
        except OSError:
            time.sleep(0.1)
    raise SystemExit("the server didn't start")


def racing_copies_lose_no_fish(hatchery):
    pens = add_pens("race", 2, 5000)
    groups = [record("stocking", pen_id=pen, hatchery_id=hatchery, fish=10_000, kg=500) for pen in pens]

    def work(i):
        here, there = pens if i % 3 else reversed(pens)
        record("sorting", i % 2, moves=[move(here, there, 17)])
        record("deaths", 1 - i % 2, pen_id=there, fish=3)

    with ThreadPoolExecutor(8) as pool:
        list(pool.map(work, range(100)))
    assert fish_in(pens) == 19_700

    for pen in pens:
        record("harvest", pen_id=pen, fish=9500, kg=4000, empties_pen=True)
    stays = [stay for group in groups for stay in call(f"/groups/{group}")["history"]]
    assert sum(stay["correction"] for stay in stays) == -700


def the_largest_entries_add_up(hatchery):
    most = 10_000_000
    [full] = add_pens("full", 1, 1_000_000)
    others = add_pens("spare", 100, 1_000_000)
    groups = [
        record("stocking", pen_id=full, hatchery_id=hatchery, fish=most, kg=1_000_000) for _ in range(100)
    ]
    try:
        record("stocking", pen_id=full, hatchery_id=hatchery, fish=1, kg=1)
        raise SystemExit("a pen took one group too many")
    except urllib.error.HTTPError as refusal:
        assert json.load(refusal)["code"] == "too_many_groups"

    record("sample", pen_id=full, fish=1, kg=50)
    record("feed", pen_id=full, kg=1_000_000)
    proposal = call("/proposal?days=365")
    assert len(proposal["moves"]) == 100 and proposal["still_crowded"] == [full]
    assert call("/proposal?days=365&load=1") == proposal

    # Each spare pen has room for just under two of the largest loads.
    in_loads = call("/proposal?days=0&load=10000")
    assert in_loads == {"moves": [move(full, pen, 10_000) for pen in others], "still_crowded": [full]}

    record("sorting", moves=[move(full, pen, most) for pen in others], empties=[full])
    assert fish_in(others) == 100 * most
    assert len(call("/warnings?days=365")["items"]) == 100

    for pen in others:
        record("harvest", pen_id=pen, fish=most - 100_000, kg=1_000_000, empties_pen=True)
    assert sum(call(f"/groups/{group}")["difference"] for group in groups) == -100 * 100_000
    [outcome] = [item for item in call("/hatcheries/comparison")["items"] if item["hatchery_id"] == hatchery]
    assert outcome["survival_percent"] == 99 and outcome["feed_kg"] == 1_000_000


def uncounted_fish_from_every_pen_reach_every_pen(hatchery):
    [hub] = add_pens("hub", 1, 1000)
    others = add_pens("spoke", 100, 1000)
    for _ in range(100):
        record("stocking", pen_id=hub, hatchery_id=hatchery, fish=10_000, kg=10)

    def split():
        record("sorting", moves=[move(hub, pen, 1) for pen in others], empties=[hub])

    split()
    for pen in others:
        record("deaths", pen_id=pen, fish=10_000)
    record("sorting", moves=[move(pen, hub, 1) for pen in others], empties=others)
    split()
    last = call(f"/pens/{others[-1]}")
    assert (last["fish"], last["has_uncounted_fish"], len(last["groups"])) == (0, True, 100)
    assert call("/warnings")["items"] == []

    for pen in others:
        record("harvest", pen_id=pen, fish=100, kg=1, empties_pen=True)
    [outcome] = [item for item in call("/hatcheries/comparison")["items"] if item["hatchery_id"] == hatchery]
    assert (outcome["groups"], outcome["difference"]) == (100, 10_000)


def the_largest_counts_stand(hatchery):
    most, long_ago = 10_000_000, "1970-01-01T00:00:00Z"
    [hub] = add_pens("counter", 1, 1000)
    others = add_pens("grade", 100, 1000)
    groups = [
        record("stocking", at=long_ago, pen_id=hub, hatchery_id=hatchery, fish=1000, kg=1 + i) for i in range(100)
    ]
    record("sorting", at=long_ago, counted=True, moves=[move(hub, pen, most, kg=1_000_000) for pen in others])
    last = call(f"/pens/{others[-1]}")
    assert (last["fish"], last["kg"], len(last["groups"])) == (most, 1_000_000, 100)

    record("sorting", moves=[move(pen, hub, 1, kg=50) for pen in others], empties=others)
    assert call(f"/pens/{hub}")["kg"] == 100 * most * 50

    record("sorting", counted=True, moves=[move(hub, pen, most - 100, kg=100) for pen in others], empties=[hub])
    assert fish_in(others) == 100 * (most - 100) and call(f"/pens/{hub}")["groups"] == []

    for pen in others:
        record("harvest", pen_id=pen, fish=most - 200, kg=1_000_000, empties_pen=True)
    stays = [stay for group in groups for stay in call(f"/groups/{group}")["history"]]
    assert sum(stay["correction"] for stay in stays) == 100 * (most - 200) - 100 * 1000
    counted = [came["fish"] for stay in stays for came in stay["corrected"]["came_from"] if came["counted"]]
    assert sum(counted) == 100 * most + 100 * (most - 100)


def no_pen_gets_too_heavy_to_hold(hatchery):
    source, heavy = add_pens("heavy", 2, 1_000_000)
    record("stocking", pen_id=source, hatchery_id=hatchery, fish=1000, kg=100)
    for _ in range(2):
        record("sorting", counted=True, moves=[move(source, heavy, 10_000_000, kg=1_000_000)] * 100)
    record("sample", pen_id=heavy, fish=20_000, kg=720_575.94)

    for kind, fields in [
        ("sample", {"pen_id": heavy, "fish": 1, "kg": 50}),
        ("feed", {"pen_id": heavy, "kg": 42}),
        ("stocking", {"pen_id": heavy, "hatchery_id": hatchery, "fish": 1, "kg": 38}),
        ("sorting", {"counted": True, "moves": [move(source, heavy, 1, kg=38)]}),
    ]:
        try:
            record(kind, **fields)
            raise SystemExit(f"a {kind} made a pen too heavy")
        except urllib.error.HTTPError as refusal:
            assert (refusal.code, json.load(refusal)["code"]) == (409, "too_heavy")

    record("stocking", pen_id=heavy, hatchery_id=hatchery, fish=1, kg=37)
    assert call(f"/pens/{heavy}")["kg"] == 72_057_594_037
    assert call("/warnings")["items"][0]["pen_id"] == heavy
    assert call("/proposal")["still_crowded"] == [heavy]


servers = [
    subprocess.Popen([os.environ["PROGRAM"]], env={**os.environ, "PORT": str(port), "ADMIN_TOKEN": TOKEN})
    for port in PORTS
]
try:
    for copy in range(2):
        wait_until_up(copy)
    for check in [
        the_largest_counts_stand,
        racing_copies_lose_no_fish,
        the_largest_entries_add_up,
        uncounted_fish_from_every_pen_reach_every_pen,
        no_pen_gets_too_heavy_to_hold,
    ]:
        check(call("/hatcheries", {"name": check.__name__})["id"])
finally:
    for server in servers:
        server.terminate()
        server.wait()
