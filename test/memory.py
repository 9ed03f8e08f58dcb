#!/usr/bin/env python3
"""One account uploads planes to the built server until it's refused, and another team works on.

That's tried with small and large planes, and with a store that was already too full when it opened.
Then it fills the memory with marks, which stops approvals too.

It needs PROGRAM and PORT, and an empty folder to run in. With --thorough it tries more sizes, and
the approval of a project that has all the planes it may, which takes over a minute.
"""
import itertools
import json
import sys
import uuid
from concurrent.futures import ThreadPoolExecutor
from pathlib import Path

from service import PNG, Member, serving

PLANES_PER_SLIDE = 256
SPECIMEN = {"taxon": "Globigerina", "features": [{"name": "spine", "row": 0, "column": 0}]}
is_thorough = "--thorough" in sys.argv


def scores(side):
    return json.dumps([[60] * side] * side)


def upload_planes(member, slide, side, count):
    sent = scores(side)
    with ThreadPoolExecutor(16) as pool:
        return list(pool.map(lambda depth: member.upload(slide, depth, sent, PNG), range(count)))


def fill(member, side, slides_per_project):
    """Uploads planes until one gets 507. Returns how many were accepted, and the first slide."""
    accepted, slides = 0, []
    for number in itertools.count():
        if number % slides_per_project == 0:
            project = member.add_project()
        slides.append(member.add_slide(project, side, side))
        statuses = upload_planes(member, slides[-1], side, PLANES_PER_SLIDE)
        assert set(statuses) <= {201, 507}, set(statuses)
        accepted += statuses.count(201)
        if 507 in statuses:
            return accepted, slides[0]


def project_of(slide):
    return slide.split("/slides/")[0]


def close_and_approve(member, slide):
    number = member.call("POST", f"{project_of(slide)}/close")["number"]
    member.call("POST", f"{project_of(slide)}/approve", {"proposal": number})


def finish_work(member, slide):
    """Marks 1,000 specimens, files a report, closes and approves. None of that may be refused."""
    with ThreadPoolExecutor(8) as pool:
        list(pool.map(lambda _: member.call("POST", f"{slide}/specimens", SPECIMEN, 201), range(1000)))
    report = {"title": "Zones", "cites": [{"slide": slide.split("/")[-1], "depth": 0}]}
    member.call("POST", f"{project_of(slide)}/reports", report, 201)
    close_and_approve(member, slide)


def add_small_slide(member):
    slide = member.add_slide(member.add_project())
    assert [member.upload(slide, depth, scores(1), PNG) for depth in [0, 500]] == [201, 201]
    return slide


def mark_until_refused(member, has_keys=False):
    """The store refuses a member who has many idempotency keys sooner than it does others."""
    feature = {"name": "a" * 400, "row": 0, "column": 0}
    specimen = {"taxon": "a" * 400, "features": [feature] * 16}

    def mark(slide):
        key = uuid.uuid4().hex if has_keys else None
        return member.send("POST", f"{slide}/specimens", specimen, key=key)[0]

    project = member.add_project()
    for slide in [member.add_slide(project) for _ in range(100)]:
        with ThreadPoolExecutor(8) as pool:
            statuses = set(pool.map(mark, [slide] * 500))
        assert statuses <= {201, 507}, statuses
        if 507 in statuses:
            return
    raise AssertionError("the memory never filled")


with serving(STET_MEMORY="512M", DATA="largest-planes"):
    ann, hog = Member("ann"), Member("hog")
    small = add_small_slide(ann)
    accepted, full = fill(hog, 100, slides_per_project=78)
    print(f"{accepted} planes of 100 by 100 were accepted in 512M")
    assert accepted >= 10_000

    # The largest image is refused like any other, and isn't stopped partway for lack of memory.
    assert hog.upload(hog.add_slide(hog.add_project()), 0, scores(1), PNG + bytes(63 << 20)) == 507

    finish_work(ann, small)
    hog.call("DELETE", f"{full}/planes/0", status=204)
    close_and_approve(hog, full)

# A tiny plane's memory is nearly all overhead, and a middling one's is rounded up the most.
for side in [1, 12, 23, 33, 46, 65, 91] if is_thorough else [1, 65]:
    with serving(STET_MEMORY="64M", DATA=f"side-{side}"):
        ann, hog = Member("ann"), Member("hog")
        small = add_small_slide(ann)
        accepted, full = fill(hog, side, slides_per_project=4)
        print(f"{accepted} planes of {side} by {side} were accepted in 64M")
        assert accepted >= (64 << 20) // (7 * side * side + 2048), "README.md allows too little"

        # The uploads go on while the team works, and take any room that's left to them.
        with ThreadPoolExecutor(1) as pool:
            more = pool.submit(lambda: [fill(hog, side, slides_per_project=4) for _ in range(4)])
            finish_work(ann, small)
            more.result()
        close_and_approve(hog, full)

# With a lower limit, the same store is well past the point when it opens.
with serving(STET_MEMORY="128M", DATA="past"):
    ann, hog = Member("ann"), Member("hog")
    small = add_small_slide(ann)
    _, full = fill(hog, 100, slides_per_project=78)

with serving(STET_MEMORY="84M", DATA="past"):
    assert ann.upload(small, 1000, scores(1), PNG) == 507
    assert ann.upload(small, 0, scores(1), PNG) == 200
    finish_work(ann, small)

    # Withdrawals work while uploads are refused, and enough of them let uploads in again.
    for slide in hog.call("GET", f"{project_of(full)}/slides")["items"][:5]:
        for depth in range(PLANES_PER_SLIDE):
            hog.call("DELETE", f"{project_of(full)}/slides/{slide['id']}/planes/{depth}", status=204)
    assert hog.upload(full, 0, scores(100), PNG) == 201

# A curator who can't correct a mark can't approve either, until there's more memory.
with serving(STET_MEMORY="256M", DATA="marks"):
    ann, hog = Member("ann"), Member("hog")
    project = ann.add_project()
    slide = ann.add_slide(project)
    for depth, score in [(0, 55), (100, 10), (200, 95)]:
        assert ann.upload(slide, depth, f"[[{score}]]", PNG + bytes([depth])) == 201
    marked = ann.call("POST", f"{slide}/specimens", SPECIMEN, 201)["id"]
    ann.call("POST", f"{project}/close")
    mark_until_refused(hog)
    assert ann.call("POST", f"{project}/approve", {"proposal": 1}, 507)["error"] == "memory"

    # A lost image can still be mended.
    for path in Path("marks/blobs").glob("[0-9a-f]*"):
        if path.read_bytes().startswith(PNG + bytes([0])):
            path.unlink()
    ann.call("GET", f"{slide}/planes/0/image", status=503)
    assert ann.upload(slide, 0, "[[55]]", PNG + bytes([0])) == 200

with serving(STET_MEMORY="2G", DATA="marks"):
    assert ann.call("GET", project)["stage"] == "closed"
    for depth in [0, 100, 200]:
        assert ann.call("GET", f"{slide}/planes/{depth}/image") == PNG + bytes([depth])
    ann.call("PUT", f"{slide}/specimens/{marked}/features/0", {"depth": 0})
    proposal = ann.call("GET", f"{project}/proposal")
    assert (proposal["number"], proposal["slides"][0]["keep"]) == (2, [0])
    ann.call("POST", f"{project}/approve", {"proposal": 2})

# Whatever fills the memory, and however marks are sent, they aren't refused before approvals are.
for memory, has_planes, has_keys in itertools.product(["48M", "128M"], [False, True], [False, True]):
    with serving(STET_MEMORY=memory, DATA=f"marks-{memory}-{has_planes}-{has_keys}"):
        ann, hog = Member("ann"), Member("hog")
        project = project_of(add_small_slide(ann))
        ann.call("POST", f"{project}/close")
        if has_planes:
            fill(hog, 65, slides_per_project=4)
        mark_until_refused(hog, has_keys)
        assert ann.call("POST", f"{project}/approve", {"proposal": 1}, 507)["error"] == "memory"

# The least memory that README.md asks for leaves room to approve removing a project's 20,000 planes.
if is_thorough:
    with serving(STET_MEMORY="256M", DATA="largest-project"):
        ann, hog = Member("ann"), Member("hog")
        project = ann.add_project()
        for _ in range(80):
            slide = ann.add_slide(project)
            assert set(upload_planes(ann, slide, 1, 250)) == {201}
        fill(hog, 100, slides_per_project=78)
        finish_work(ann, slide)
