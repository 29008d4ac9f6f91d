#!/usr/bin/env python3
"""Draws large companies of many shapes, and expects each one's plan within 20 s.

How many rounds a plan takes swings with small changes to its seats and its date, so a few fixed
cases say little. Run it by slow/drawn_companies.sh. To draw others, set SEED.
"""
import os
import random

from companies import plan_in_time, start_afresh
from harness import two_servers

rng = random.Random(int(os.environ.get("SEED", 0)))
SHAPES = [(2000, 20, [0, 1, 3, 7]), (5000, 20, [0, 1, 3, 7]), (10_000, 10, [0, 1, 3]), (20_000, 10, [-1, 0])]

with two_servers():
    for employees, trainings, together in SHAPES * 3:
        # From half as many seats as the gaps need, to twice as many.
        seats = round(employees * trainings / len(together) / 2000 * rng.uniform(1, 4) / 2)
        print(f"{employees} employees, {trainings} trainings and {seats} seats a class")
        start_afresh(employees, trainings, together, seats, seed=rng.random())
        for by in [rng.randint(30, 365), rng.randint(366, 800)]:
            plan_in_time(by)
