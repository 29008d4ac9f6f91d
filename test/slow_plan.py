#!/usr/bin/env python3
"""Asks for a plan that takes seconds, as a large company's does, while other requests keep coming.

A trigger slows the plan down, so that this doesn't depend on the machine's speed. It can't be a
scene, since a statement takes none of a scene's time.
"""
import datetime
import threading
import time
from concurrent.futures import ThreadPoolExecutor

from harness import PORTS, TODAY, add, call, sql, two_servers

PLAN_SECONDS = 3
ANN, BO, CLASS = 1, 2, 1


def set_up():
    """Ann lacks a training. Bo doesn't need it, but can be booked by hand."""
    for path, name in [("/sites", "North"), ("/jobs", "Driver"), ("/jobs", "Clerk"), ("/trainings", "Fire")]:
        add(path, name=name)
    add("/requirements", training_id=1, job_id=1, renewal_months=12)
    add("/courses", name="Fire", is_refresher=False, training_ids=[1])
    add("/employees", name="Ann", job_id=1, site_id=1)
    add("/employees", name="Bo", job_id=2, site_id=1)
    add("/classes", course_id=1, day=TODAY + datetime.timedelta(7), capacity=5)
    sql(f"""
        create function dawdle() returns trigger language plpgsql
          as 'begin perform pg_sleep({PLAN_SECONDS}); return new; end';
        create trigger slow_plan before insert on place
          for each row when (not new.is_confirmed) execute function dawdle()
        """)


def book():
    call("PUT", f"/classes/{CLASS}/places/{BO}", port=PORTS[1])


def plan_during(write):
    """Both the plan and every one of the writes have to succeed."""
    is_done = threading.Event()

    def keep_writing():
        while not is_done.wait(0.2):
            write()

    began = time.monotonic()
    with ThreadPoolExecutor(1) as pool:
        writes = pool.submit(keep_writing)
        try:
            plan = call("POST", "/proposals")
        finally:
            is_done.set()
        writes.result()
    print(f"a plan during {write.__name__}: {time.monotonic() - began:.2f} s")
    assert [(place["employee_id"], place["class_id"]) for place in plan["proposals"]] == [(ANN, CLASS)], plan


with two_servers():
    set_up()
    plan_during(book)
