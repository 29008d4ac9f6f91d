#!/usr/bin/env python3
"""Checks that 20,000 employees get exactly the plans that they always have, ties included.

Only a change to how places are chosen should change a digest. The period is 48 months since that's
always 1,461 days, so the plans don't depend on where today is among the leap years.
"""
import datetime
import hashlib

from companies import day, start_afresh
from harness import TODAY, call, two_servers


def digest(by):
    plan = call("POST", f"/proposals?by={day(by)}")
    for place in plan["proposals"]:
        place["day"] = (datetime.date.fromisoformat(place["day"]) - TODAY).days
    entries = [sorted(entry.items()) for entry in plan["proposals"] + plan["unplaced"]]
    return hashlib.sha256(repr(entries).encode()).hexdigest()[:16]


with two_servers():
    start_afresh(employees=20_000, trainings=10, together=[-1, 0], seats=100, months=48, seed=1)
    found = [digest(90), digest(365)]
    assert found == ["35ebf020a826cd30", "06adbd983a1201bb"], found
