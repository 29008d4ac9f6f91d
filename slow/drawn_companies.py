#!/usr/bin/env python3
"""Draws large companies, and expects each one's plans within 20 s. Then it tries the limit of 30 s.

How many rounds a plan takes swings with small changes to its passes and its date, so a few fixed
cases say little. Run it by slow/drawn_companies.sh. To draw others, set SEED.
"""
import os
import random
import time
from concurrent.futures import ThreadPoolExecutor

from companies import day, plan_in_time, start_afresh
from harness import call, sql, two_servers

# The employees, the trainings, which are taught together, the range of seats in a class, and the
# latest `by`. Outside those ranges, README.md says that a plan can reach the limit.
SHAPES = [
    (2000, 20, [0, 1, 3, 7], (4, 20), 800),
    (5000, 20, [0, 1, 3, 7], (10, 20), 180),
    (10_000, 10, [0, 1, 3], (38, 70), 800),
    (20_000, 10, [-1, 0], (100, 150), 800),
]


def draw_companies(rng):
    for employees, trainings, together, sizes, latest in SHAPES * 3:
        seats = rng.randint(*sizes)
        print(f"{employees} employees, {trainings} trainings and {seats} seats a class")
        start_afresh(employees, trainings, together, seats, seed=rng.random())
        for by in [rng.randint(30, latest // 2), rng.randint(latest // 2, latest)]:
            plan_in_time(by)


def reach_the_limit():
    """A plan of many hundreds of rounds is stopped, changes nothing, and lets a booking go on."""
    start_afresh(employees=20_000, trainings=10, together=[-1, 0], seats=70)
    before = len(plan_in_time(30)["proposals"])
    began = time.monotonic()
    with ThreadPoolExecutor(1) as pool:
        plan = pool.submit(call, "POST", f"/proposals?by={day(730)}")
        time.sleep(5)
        call("PUT", "/classes/2000/places/1")
    assert " 503, " in str(plan.exception()) and 29 < time.monotonic() - began < 32, plan.exception()
    assert int(sql("select count(*) from place")) == before + 1


with two_servers():
    draw_companies(random.Random(int(os.environ.get("SEED", 0))))
    reach_the_limit()
    print("A plan was stopped at the limit.")
