#!/usr/bin/env python3
"""Takes the largest slide and the largest upload through the built server, and kills it on the way.

It needs PROGRAM and PORT, and an empty folder to run in. With --whole-project it fills a project's
quotas instead of one slide's, which takes over a minute.
"""
import json
import random
import sys
import time
from collections import Counter
from concurrent.futures import ThreadPoolExecutor

from service import PNG, Member, start

SIDE, PLANES, SPECIMENS, FEATURES, THRESHOLD = 100, 256, 2000, 16, 30_000


def timed(name, *request):
    began = time.monotonic()
    reply = call(*request)
    print(f"{name}: {time.monotonic() - began:.3f} s")
    return reply


def upload(slide, depth, scores, image, status=201):
    got = ann.upload(slide, depth, scores, image)
    assert got == status, (slide, depth, got)


# Each patch comes into focus at its own depth, and stays sharp for a few planes on either side.
rng = random.Random(1)
focus = [[(rng.randrange(PLANES), rng.randrange(2, 9)) for _ in range(SIDE)] for _ in range(SIDE)]


def score(depth, peak, reach):
    return max(0, THRESHOLD + 1000 * (reach - abs(depth - peak)))


scores = [json.dumps([[score(d, *patch) for patch in row] for row in focus]) for d in range(PLANES)]
spots = [[divmod(rng.randrange(SIDE * SIDE), SIDE) for _ in range(FEATURES)] for _ in range(SPECIMENS)]


def specimen(number):
    features = [{"name": "spine", "row": row, "column": column} for row, column in spots[number]]
    return {"taxon": "Globigerina", "features": features}


def add_filled_slide(project, planes, specimens, scores=scores):
    slide = ann.add_slide(project, SIDE, SIDE, THRESHOLD)
    with ThreadPoolExecutor(8) as pool:
        list(pool.map(lambda d: upload(slide, d, scores[d], PNG + bytes([d])), range(planes)))
        list(pool.map(lambda n: call("POST", f"{slide}/specimens", specimen(n), 201), range(specimens)))
    return slide


def check_most_runs():
    """Every other plane is blurred, and each feature of a full slide names a depth or is a doubt."""
    project = ann.add_project()
    slide = ann.add_slide(project, SIDE, SIDE, THRESHOLD)
    striped = [json.dumps([[value] * SIDE] * SIDE) for value in [THRESHOLD, 0]]
    sharp = list(range(0, PLANES, 2))

    def mark(number):
        body = specimen(number)
        for position, feature in enumerate(body["features"][1:]):
            feature["depth"] = sharp[(number + position) % len(sharp)]
        return call("POST", f"{slide}/specimens", body, 201)["id"]

    with ThreadPoolExecutor(8) as pool:
        list(pool.map(lambda d: upload(slide, d, striped[d % 2], PNG), range(PLANES)))
        ids = list(pool.map(mark, range(SPECIMENS)))

    pages = [timed("doubts", "GET", f"{project}/doubts?limit=200")]
    while pages[-1]["next"]:
        pages.append(call("GET", f"{project}/doubts?limit=200&from={pages[-1]['next']}"))
    doubts = [doubt for page in pages for doubt in page["items"]]
    assert [doubt["specimen"] for doubt in doubts] == sorted(ids)
    assert all([run["peak"] for run in doubt["runs"]] == sharp for doubt in doubts)

    timed("withdraw a named plane", "DELETE", f"{slide}/planes/{sharp[-1]}", None, 409)
    timed("withdraw a blurred plane", "DELETE", f"{slide}/planes/{PLANES - 1}", None, 204)
    timed("close with depths", "POST", f"{project}/close")
    timed("correct with depths", "PUT", f"{slide}/specimens/{ids[0]}/features/0", {"depth": 2})
    timed("threshold that blurs them", "PUT", f"{slide}/threshold", {"threshold": THRESHOLD + 1}, 409)
    timed("threshold that joins every run", "PUT", f"{slide}/threshold", {"threshold": 0})
    assert call("GET", f"{project}/proposal")["keeps"] == 1
    timed("threshold that splits them", "PUT", f"{slide}/threshold", {"threshold": THRESHOLD})
    approved = timed("approve with depths", "POST", f"{project}/approve", {"proposal": 4})
    assert approved["slides"][0]["keep"] == sharp


def check_most_swaps():
    """One of each two planes must be kept, and the other patches are sharp throughout, at random."""
    pairs = PLANES // 2
    forcing = sorted({row * SIDE + column for features in spots for row, column in features})[:pairs]
    curves = [[rng.randrange(THRESHOLD, 1 << 16) for _ in range(PLANES)] for _ in range(SIDE * SIDE)]
    for pair, patch in enumerate(forcing):
        curves[patch] = [value if d // 2 == pair else 0 for d, value in enumerate(curves[patch])]
    rows = [curves[row * SIDE:][:SIDE] for row in range(SIDE)]
    noisy = [json.dumps([[curve[d] for curve in row] for row in rows]) for d in range(PLANES)]

    project = ann.add_project()
    slide = add_filled_slide(project, PLANES, SPECIMENS - 1, noisy)
    if "--whole-project" in sys.argv:
        for _ in range(24):
            add_filled_slide(project, PLANES, SPECIMENS, noisy)

    timed("close with swaps", "POST", f"{project}/close")
    timed("mark with swaps", "POST", f"{slide}/specimens", specimen(SPECIMENS - 1), 201)
    kept = call("GET", f"{project}/proposal")["slides"][0]["keep"]
    assert [depth // 2 for depth in kept] == list(range(pairs))

    # What the total would gain if each kept plane gave way to the other of its pair.
    gains = dict.fromkeys(kept, 0)
    marked = Counter(row * SIDE + column for features in spots for row, column in features)
    for patch, count in marked.items():
        curve = curves[patch]
        second, best = sorted(curve[depth] for depth in kept)[-2:]
        for depth in kept:
            rest = second if curve[depth] == best else best
            gains[depth] += count * (max(rest, curve[depth ^ 1]) - best)
    assert max(gains.values()) <= 0


server = start()
try:
    ann = Member("ann")
    call = ann.call
    project = ann.add_project()

    slide = add_filled_slide(project, PLANES - 1, SPECIMENS - 1)
    largest = PNG + rng.randbytes((64 << 20) - 100_000)
    upload(slide, PLANES - 1, scores[-1], largest)
    upload(slide, PLANES, scores[0], PNG, 409)
    timed("withdraw", "DELETE", f"{slide}/planes/{PLANES - 1}", None, 204)
    upload(slide, PLANES - 1, scores[-1], largest)
    if "--whole-project" in sys.argv:
        for number in range(77):
            add_filled_slide(project, PLANES, SPECIMENS if number < 24 else 0)

    first = timed("close", "POST", f"{project}/close")
    marked = timed("mark", "POST", f"{slide}/specimens", specimen(SPECIMENS - 1), 201)
    call("POST", f"{slide}/specimens", specimen(0), 409)
    cites = [{"slide": plan["slide"], "depth": PLANES - 1} for plan in first["slides"]]
    timed("report", "POST", f"{project}/reports", {"title": "Zones", "cites": cites}, 201)
    timed("list", "GET", f"{slide}/specimens?limit=200")
    timed("sequence", "GET", f"{slide}/specimens/{marked['id']}/sequence?frames=32")

    # No patch has a second run, so this has to look at every feature.
    assert timed("no doubts", "GET", f"{project}/doubts") == {"items": [], "next": None}
    row, column = spots[-1][-1]
    seen = {"depth": focus[row][column][0]}
    timed("correct", "PUT", f"{slide}/specimens/{marked['id']}/features/{FEATURES - 1}", seen)

    # The faintest patches peak at 2,000 over the first threshold.
    timed("threshold too high", "PUT", f"{slide}/threshold", {"threshold": THRESHOLD + 2001}, 409)
    for threshold in [THRESHOLD + 2000, 0, THRESHOLD]:
        timed(f"threshold {threshold}", "PUT", f"{slide}/threshold", {"threshold": threshold})

    call("POST", f"{project}/approve", {"proposal": first["number"]}, 409)
    proposal = timed("proposal", "GET", f"{project}/proposal")
    timed("approve", "POST", f"{project}/approve", {"proposal": proposal["number"]})

    server.kill()
    server.wait()
    server = start()

    kept = [plane["depth"] for plane in call("GET", f"{slide}/planes")["items"]]
    print(f"kept {len(kept)} of {PLANES} planes")
    assert kept == proposal["slides"][0]["keep"] and len(kept) < PLANES / 3
    for row, column in {spot for features in spots for spot in features}:
        assert any(score(depth, *focus[row][column]) >= THRESHOLD for depth in kept)

    listed = timed("list after removal", "GET", f"{slide}/specimens?limit=200")["items"]
    for shown in listed:
        address = f"{slide}/specimens/{shown['id']}"
        intervals = [feature["clear"] for feature in shown["features"]]
        frames = call("GET", f"{address}/sequence?frames=32")["frames"]
        assert shown["best_depth"] in [frame["depth"] for frame in frames]
        assert {i for frame in frames for i in frame["sharp"]} == set(range(FEATURES))
        for frame in frames:
            inside = [i for i, c in enumerate(intervals) if c["from"] <= frame["depth"] <= c["to"]]
            assert frame["depth"] in kept and inside and frame["sharp"] == inside

    for depth in kept[:-1]:
        assert call("GET", f"{slide}/planes/{depth}/image") == PNG + bytes([depth])
    assert call("GET", f"{slide}/planes/{PLANES - 1}/image") == largest
    call("GET", f"{slide}/planes/{proposal['slides'][0]['remove'][0]}/image", status=410)

    check_most_runs()
    check_most_swaps()

    server.terminate()
    assert server.wait(30) == 0, "the server didn't stop cleanly"
finally:
    server.kill()
