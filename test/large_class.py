#!/usr/bin/env python3
"""Reschedules a class of the greatest capacity, with every seat taken, and then sends it away."""
import datetime
import time

from harness import PORTS, TODAY, add, call, sql, two_servers

SEATS = 100_000
OLD_DAY, NEW_DAY = TODAY + datetime.timedelta(10), TODAY + datetime.timedelta(17)


def set_up():
    for path, name in [("/sites", "North"), ("/sites", "South"), ("/jobs", "Driver"), ("/trainings", "Fire")]:
        add(path, name=name)
    add("/courses", name="Fire", is_refresher=False, training_ids=[1])
    add("/classes", course_id=1, day=OLD_DAY, capacity=SEATS)

    # A request for each of these rows would take minutes.
    sql(f"""
        insert into employee (name, job_id, site_id, is_active)
          select 'Somebody', 1, 1, true from generate_series(1, {SEATS});
        insert into place select 1, '{OLD_DAY}', id, id % 2 = 0 from employee;
        analyze employee, class, place
        """)


with two_servers():
    set_up()
    began = time.monotonic()
    call("PATCH", "/classes/1", {"day": NEW_DAY, "site_id": 1})
    print(f"{SEATS} places: {time.monotonic() - began:.2f} s")

    [listed] = call("GET", "/classes", port=PORTS[1])["items"]
    assert (listed["day"], listed["site_id"], listed["free_seats"]) == (str(NEW_DAY), 1, 0), listed
    counts = sql("select day, count(*), count(*) filter (where is_confirmed) from place group by day")
    assert counts == f"{NEW_DAY}|{SEATS}|{SEATS // 2}\n", counts

    began = time.monotonic()
    call("PATCH", "/classes/1", {"site_id": 2, "capacity": SEATS // 2})
    print(f"{SEATS // 2} proposals at the wrong site: {time.monotonic() - began:.2f} s")
    assert sql("select is_confirmed, count(*) from place group by 1") == f"t|{SEATS // 2}\n"

    began = time.monotonic()
    elsewhere = call("POST", "/proposals")["elsewhere"]
    print(f"{SEATS // 2} places elsewhere: {time.monotonic() - began:.2f} s")
    assert elsewhere == [{"employee_id": who, "class_id": 1, "day": str(NEW_DAY)} for who in range(2, SEATS + 1, 2)]
