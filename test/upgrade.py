#!/usr/bin/env python3
"""Starts the built server on data from the last build whose features had no depth.

before_depths.tar.gz is that build's data folder. In it, Ann has closed a project with one marked
feature, whose patch scores 50, 70, 10, 95 and 55 at depths 0 to 400.

It needs PROGRAM and PORT, and an empty folder to run in.
"""
import subprocess
from pathlib import Path

from service import PNG, Member, start

subprocess.run(["tar", "-xzf", Path(__file__).with_name("before_depths.tar.gz")], check=True)


def summary(proposal):
    return proposal["number"], proposal["slides"][0]["keep"]


server = start(DATA="data")
try:
    call = Member("ann", route="/login").call
    project = "/projects/" + call("GET", "/projects")["items"][0]["id"]
    slide = f"{project}/slides/" + call("GET", f"{project}/slides")["items"][0]["id"]
    [specimen] = call("GET", f"{slide}/specimens")["items"]

    assert summary(call("GET", f"{project}/proposal")) == (1, [300])
    assert specimen["features"][0]["depth"] is None
    [doubt] = call("GET", f"{project}/doubts")["items"]
    assert (doubt["specimen"], doubt["feature"]) == (specimen["id"], 0)

    call("PUT", f"{slide}/specimens/{specimen['id']}/features/0", {"depth": 100})
    assert summary(call("GET", f"{project}/proposal")) == (2, [100])
    call("POST", f"{project}/approve", {"proposal": 2})
    assert call("GET", f"{slide}/specimens/{specimen['id']}/best") == PNG + bytes([1])
finally:
    server.kill()
