#!/usr/bin/env python3
"""One account uploads planes to the built server until it's refused, and another team works on.

It needs PROGRAM and PORT, and an empty folder to run in.
"""
import itertools
import json
from concurrent.futures import ThreadPoolExecutor

from service import PNG, Member, start

PLANES_PER_SLIDE, SLIDES_PER_PROJECT = 256, 78


def add_project(member):
    return "/projects/" + member.call("POST", "/projects", {"name": "Well 7"}, 201)["id"]


def add_slide(member, project, side):
    grid = {"name": "slide", "columns": side, "rows": side, "threshold": 50}
    return f"{project}/slides/{member.call('POST', f'{project}/slides', grid, 201)['id']}"


def scores(side):
    return json.dumps([[60] * side] * side)


def fill(member, side):
    """Uploads planes until one gets 507. Returns how many were accepted, and the first slide."""
    accepted, slides, sent = 0, [], scores(side)
    with ThreadPoolExecutor(16) as pool:
        for number in itertools.count():
            if number % SLIDES_PER_PROJECT == 0:
                project = add_project(member)
            slides.append(add_slide(member, project, side))
            statuses = list(pool.map(
                lambda depth: member.upload(slides[-1], depth, sent, PNG), range(PLANES_PER_SLIDE)
            ))
            assert set(statuses) <= {201, 507}, set(statuses)
            accepted += statuses.count(201)
            if 507 in statuses:
                return accepted, slides[0]


def project_of(slide):
    return slide.split("/slides/")[0]


def close_and_approve(member, slide):
    number = member.call("POST", f"{project_of(slide)}/close")["number"]
    member.call("POST", f"{project_of(slide)}/approve", {"proposal": number})


def finish_work(member, slide):
    """Marks 1,000 specimens, files a report, closes and approves. None of that may be refused."""
    specimen = {"taxon": "Globigerina", "features": [{"name": "spine", "row": 0, "column": 0}]}
    with ThreadPoolExecutor(8) as pool:
        list(pool.map(lambda _: member.call("POST", f"{slide}/specimens", specimen, 201), range(1000)))
    report = {"title": "Zones", "cites": [{"slide": slide.split("/")[-1], "depth": 0}]}
    member.call("POST", f"{project_of(slide)}/reports", report, 201)
    close_and_approve(member, slide)


server = start(STET_MEMORY="512M")
try:
    ann, hog = Member("ann"), Member("hog")
    small = add_slide(ann, add_project(ann), 1)
    assert [ann.upload(small, depth, scores(1), PNG) for depth in [0, 500]] == [201, 201]

    accepted, full = fill(hog, 100)
    print(f"{accepted} planes were accepted")
    assert accepted >= 10_000

    finish_work(ann, small)
    hog.call("DELETE", f"{full}/planes/0", status=204)
    close_and_approve(hog, full)
finally:
    server.kill()
