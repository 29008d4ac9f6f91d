#!/usr/bin/env python3
"""Asks /healthz during each route that works through a whole large company.

It has to be 200 within 2 s, on four cores and on one.
"""
import time
from concurrent.futures import ThreadPoolExecutor, wait

from companies import day, start_afresh
from harness import call, sql, two_servers


def stays_healthy(method, path):
    slowest = 0
    with ThreadPoolExecutor(1) as pool:
        request = pool.submit(call, method, path)
        while not wait([request], 0.1).done:
            began = time.monotonic()
            call("GET", "/healthz")
            slowest = max(slowest, time.monotonic() - began)
    request.result()
    print(f"{method} {path}: the slowest check took {slowest:.2f} s")
    assert slowest < 2


for cores in [4, 1]:
    with two_servers(cores):
        start_afresh(employees=20_000, trainings=10, together=[-1, 0], seats=100, seed=1)
        stays_healthy("POST", f"/proposals?by={day(365)}")

        # This makes it slow to work out the gaps, where it was slow to place them.
        sql("insert into requirement (training_id, renewal_months) select 1, 24 from generate_series(1, 15000)")
        stays_healthy("GET", f"/gaps?by={day(365)}")
        stays_healthy("POST", "/proposals")
