#!/usr/bin/env python3
"""Starts the built server without its folder of images, as after a partial restore.

It needs PROGRAM and PORT, and an empty folder to run in.
"""
import os
import shutil

from service import PNG, Member, serving

STACK = {0: "[[90,10]]", 100: "[[60,60]]", 200: "[[10,90]]"}


def picture(depth):
    return PNG + bytes([depth])


def add_closed_project():
    """Returns the project and its slide, whose proposal keeps just depth 100."""
    project = ann.add_project()
    slide = ann.add_slide(project, columns=2)
    for depth, scores in STACK.items():
        assert ann.upload(slide, depth, scores, picture(depth)) == 201
    for column in [0, 1]:
        feature = {"name": "spine", "column": column, "row": 0}
        ann.call("POST", f"{slide}/specimens", {"taxon": "Globigerina", "features": [feature]}, 201)
    assert ann.call("POST", f"{project}/close")["slides"][0]["keep"] == [100]
    return project, slide


def approve(member, number, status):
    return member.call("POST", f"{project}/approve", {"proposal": number}, status)


with serving():
    ann, bo = Member("ann"), Member("bo")
    project, slide = add_closed_project()
    ann.call("PUT", f"{project}/team/bo", {"role": "specialist"})

os.rename("data/blobs", "away")
with serving():
    assert approve(ann, 1, 409)["error"] == "image_lost"
    assert approve(bo, 1, 403)["error"] == "not_curator"
    assert approve(ann, 2, 409)["error"] == "stale_proposal"

shutil.rmtree("data/blobs", ignore_errors=True)
os.rename("away", "data/blobs")
with serving():
    for depth in STACK:
        assert ann.call("GET", f"{slide}/planes/{depth}/image") == picture(depth)
    approve(ann, 1, 200)
    project, slide = add_closed_project()

# If the folder is gone for good, uploading the kept plane again is enough.
shutil.rmtree("data/blobs")
with serving():
    assert approve(ann, 1, 409)["error"] == "image_lost"
    assert ann.upload(slide, 100, STACK[100], picture(100)) == 200
    approve(ann, 1, 200)
    assert ann.call("GET", f"{slide}/planes/100/image") == picture(100)
