#!/usr/bin/env python3
"""Asks for a plan that takes seconds, as a large company's does, while other requests keep coming.

A trigger counts the plan's tries and slows each down, whatever the machine's speed. This can't be a
scene, since a statement takes none of a scene's time.
"""
import datetime
import threading
import time
from concurrent.futures import ThreadPoolExecutor

from harness import PORTS, TODAY, add, call, sql, two_servers

PLAN_SECONDS = 3
ANN, BO, CLASS = 1, 2, 1


def set_up():
    """Ann lacks a training. Bo doesn't need it, but can be booked by hand."""
    for path, name in [("/sites", "North"), ("/sites", "South"), ("/jobs", "Driver"), ("/jobs", "Clerk")]:
        add(path, name=name)
    add("/trainings", name="Fire")
    add("/requirements", training_id=1, job_id=1, renewal_months=12)
    add("/courses", name="Fire", is_refresher=False, training_ids=[1])
    add("/employees", name="Ann", job_id=1, site_id=1)
    add("/employees", name="Bo", job_id=2, site_id=2)
    add("/classes", course_id=1, day=TODAY + datetime.timedelta(7), capacity=5)
    sql(f"""
        create sequence tries;
        create function dawdle() returns trigger language plpgsql
          as $$ begin perform nextval('tries'), pg_sleep({PLAN_SECONDS}); return new; end $$;
        create trigger slow_plan before insert on place
          for each row when (not new.is_confirmed) execute function dawdle()
        """)


def send(method, path, body=None):
    return call(method, path, body, port=PORTS[1])


def book():
    send("PUT", f"/classes/{CLASS}/places/{BO}")


def give_up():
    send("DELETE", f"/classes/{CLASS}/places/{BO}")
    book()


def resize():
    for capacity in [4, 5]:
        send("PATCH", f"/classes/{CLASS}", {"capacity": capacity})


def reschedule():
    for days, site in [(9, 1), (7, None)]:
        send("PATCH", f"/classes/{CLASS}", {"day": TODAY + datetime.timedelta(days), "site_id": site})


def cancel():
    other = add("/classes", course_id=1, site_id=2, day=TODAY + datetime.timedelta(8), capacity=1)["id"]
    send("PUT", f"/classes/{other}/places/{BO}")
    send("DELETE", f"/classes/{other}")


def leave():
    send("PATCH", f"/employees/{BO}", {"is_active": False})
    send("PATCH", f"/employees/{BO}", {"is_active": True})
    book()


def plan_for_bo():
    send("POST", "/proposals?site_id=2")


def look():
    for path in ["/classes", "/places", "/gaps"]:
        send("GET", path)


def record_pass():
    send("DELETE", f"/passes/{add('/passes', employee_id=BO, course_id=1, day=TODAY)['id']}")


def record_move():
    move = add(f"/employees/{BO}/moves", day=TODAY, job_id=2, site_id=2, duty_ids=[])
    send("DELETE", f"/moves/{move['id']}")


def plan_during(*requests):
    """The plan has to be worked out just once, and every one of the requests has to succeed."""
    is_done = threading.Event()

    def repeat(request):
        while not is_done.wait(0.5):
            request()

    book()
    sql("alter sequence tries restart")
    with ThreadPoolExecutor(len(requests)) as pool:
        running = [pool.submit(repeat, request) for request in requests]
        try:
            plan = call("POST", "/proposals")
        finally:
            is_done.set()
    for each in running:
        each.result()
    assert [(place["employee_id"], place["class_id"]) for place in plan["proposals"]] == [(ANN, CLASS)], plan
    assert sql("select last_value from tries") == "1\n", [each.__name__ for each in requests]


def revoke_a_waiting_plan():
    """A plan that's still waiting for its turn hasn't begun, so it's refused."""
    account = add("/accounts", name="Mia", role="manager")["id"]
    token = call("POST", f"/accounts/{account}/token")["token"]
    with ThreadPoolExecutor(2) as pool:
        running = pool.submit(call, "POST", "/proposals")
        wait_for("wait_event = 'PgSleep'")
        waiting = pool.submit(call, "POST", "/proposals", token=token, port=PORTS[1])
        wait_for("wait_event = 'advisory'")
        send("DELETE", f"/accounts/{account}/token")
    running.result()
    assert " 401, " in str(waiting.exception()), waiting.exception()


def wait_for(condition):
    for _ in range(600):
        if sql(f"select 1 from pg_stat_activity where datname = current_database() and {condition}"):
            return
        time.sleep(0.01)
    raise TimeoutError(condition)


with two_servers():
    set_up()

    # Postgres can refuse a plan for two requests that it would allow apart, so passes go with each.
    for request in [book, give_up, resize, reschedule, cancel, leave, plan_for_bo, look]:
        plan_during(request, record_pass)
    for request in [book, leave]:
        plan_during(request, record_move)

    revoke_a_waiting_plan()
