#!/usr/bin/env python3
"""Asks for plans that take dozens of rounds, because seats are short or `by` is far off."""
from companies import plan_in_time, start_afresh
from harness import two_servers

with two_servers():
    start_afresh(employees=2000, trainings=20, together=[0, 1, 3, 7], seats=8)
    plan_in_time(365)

    start_afresh(employees=5000, trainings=20, together=[0, 1, 3, 7], seats=20)
    plan_in_time(180)

    start_afresh(employees=20_000, trainings=10, together=[-1, 0], seats=100)
    plan_in_time(548)
    plan_in_time(730)
