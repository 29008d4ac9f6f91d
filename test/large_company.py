#!/usr/bin/env python3
"""Runs a large, random company through two copies of the built server.

It compares the gaps with a plain model of SPEC.md, and then has many managers ask for proposals at
once. To try another size, set EMPLOYEES.
"""
import calendar
import collections
import datetime
import http.client
import json
import os
import random
import subprocess
import time
from concurrent.futures import ThreadPoolExecutor

EMPLOYEES = int(os.environ.get("EMPLOYEES", 5000))
TRAININGS, SITES, JOBS, DUTIES, MANAGERS = 30, 8, 20, 10, 16
ADMIN = "a token that is only for this test"
PORTS = [int(os.environ["PORT"]), int(os.environ["PORT"]) + 1]
TODAY = datetime.datetime.now(datetime.timezone.utc).date()
BY = TODAY + datetime.timedelta(90)
rng = random.Random(1)


def call(method, path, body=None, token=ADMIN, port=PORTS[0]):
    connection = http.client.HTTPConnection("127.0.0.1", port, timeout=120)
    headers = {"authorization": f"Bearer {token}", "content-type": "application/json"}
    connection.request(method, path, body and json.dumps(body, default=str), headers)
    reply = connection.getresponse()
    text = reply.read()
    connection.close()
    assert reply.status < 300, (method, path, reply.status, text)
    return json.loads(text) if text else None


def timed(method, path):
    began = time.monotonic()
    reply = call(method, path)
    print(f"{method} {path}: {time.monotonic() - began:.2f} s")
    return reply


def add(path, **fields):
    return {"id": call("POST", path, fields)["id"], **fields}


def sql(statement, rows=()):
    lines = "".join("\t".join(map(str, row)) + "\n" for row in rows)
    command = ["psql", "-qAt", os.environ["DATABASE_URL"], "-c", statement]
    return subprocess.run(command, input=lines, text=True, check=True, stdout=subprocess.PIPE).stdout


def some(count):
    return rng.randint(1, count)


def set_up():
    for path, count in [("/trainings", TRAININGS), ("/sites", SITES), ("/jobs", JOBS), ("/duties", DUTIES)]:
        for n in range(count):
            add(path, name=str(n))
    managers = [add("/accounts", name="manager", role="manager")["id"] for _ in range(MANAGERS)]
    conditions = [{}] * 3 + [{"job_id": some(JOBS), "site_id": some(SITES)} for _ in range(40)]
    for field, count in [("job_id", JOBS), ("site_id", SITES), ("duty_id", DUTIES)]:
        conditions += [{field: some(count)} for _ in range(count * 3)]
    requirements = [
        add("/requirements", training_id=some(TRAININGS), renewal_months=rng.choice([12, 24, 36, None]), **condition)
        for condition in conditions
    ]
    courses = [
        add("/courses", name=str(n), is_refresher=n % 3 == 0, training_ids=[some(TRAININGS) for _ in range(some(3))])
        for n in range(90)
    ]
    classes = [
        add("/classes", course_id=rng.choice(courses)["id"], site_id=rng.choice([None, some(SITES), some(SITES)]),
            day=TODAY + datetime.timedelta(1 + some(180)), capacity=EMPLOYEES if n == 0 else some(30))
        for n in range(EMPLOYEES // 10)
    ]
    people = [
        {"id": n + 1, "job_id": some(JOBS), "site_id": some(SITES), "duties": {some(DUTIES) for _ in range(n % 4)},
         "passes": {(TODAY - datetime.timedelta(some(1500)), rng.randrange(len(courses))) for _ in range(30)}}
        for n in range(EMPLOYEES)
    ]

    # A request for each of these rows would take minutes.
    sql("copy employee (id, name, job_id, site_id, manager_id, is_active) from stdin",
        [(p["id"], "Somebody", p["job_id"], p["site_id"], rng.choice(managers), True) for p in people])
    sql("copy employee_duty from stdin", [(p["id"], duty) for p in people for duty in p["duties"]])
    sql("copy pass (employee_id, course_id, day, recorded_by) from stdin",
        [(p["id"], courses[at]["id"], day, 1) for p in people for day, at in p["passes"]])
    sql("analyze employee, employee_duty, pass, class")
    return managers, requirements, courses, classes, people


def months_after(day, months):
    year, month = divmod(day.year * 12 + day.month - 1 + months, 12)
    return datetime.date(year, month + 1, min(day.day, calendar.monthrange(year, month + 1)[1]))


def model_gaps(person, requirements, courses):
    """Returns the day on which each training that the person will lack lapses, or None."""
    periods = collections.defaultdict(list)
    for rule in requirements:
        is_placed = all(rule.get(field, person[field]) == person[field] for field in ["job_id", "site_id"])
        if is_placed and ("duty_id" not in rule or rule["duty_id"] in person["duties"]):
            periods[rule["training_id"]].append(rule["renewal_months"] or 12_000)
    gaps = {}
    for training, months in periods.items():
        lapse = None
        for day, at in sorted(person["passes"]):
            counts = not courses[at]["is_refresher"] or (lapse and day < lapse)
            if counts and training in courses[at]["training_ids"]:
                lapse = months_after(day, min(months))
        if lapse is None or lapse <= BY:
            gaps[training] = lapse and str(lapse)
    return gaps


def check_plan(plan, gaps, courses, classes):
    courses, classes = ({each["id"]: each for each in rows} for rows in (courses, classes))
    closed = set()
    for place in plan["proposals"]:
        course = courses[classes[place["class_id"]]["course_id"]]
        assert place["closes"], place
        for training in place["closes"]:
            lapse = gaps[place["employee_id"]][training]
            assert training in course["training_ids"], place
            assert not course["is_refresher"] or place["day"] < lapse, place
            closed.add((place["employee_id"], training))
    unplaced = {(gap["employee_id"], gap["training_id"]) for gap in plan["unplaced"]}
    assert closed and unplaced == {(who, training) for who in gaps for training in gaps[who]} - closed
    print(f"{len(plan['proposals'])} places close {len(closed)} gaps, and {len(unplaced)} are left")


def check_capacities(places, classes):
    taken = collections.Counter(place["class_id"] for place in places)
    assert all(taken[each["id"]] <= each["capacity"] for each in classes)
    assert int(sql("select count(*) from place")) == len(places)


def run():
    managers, requirements, courses, classes, people = set_up()
    gaps = {person["id"]: model_gaps(person, requirements, courses) for person in people}
    reported = {
        person["employee_id"]: {gap["training_id"]: gap["lapses_on"] for gap in person["gaps"]}
        for person in timed("GET", f"/gaps?by={BY}")["employees"]
    }
    assert reported == {who: own for who, own in gaps.items() if own}

    tokens = [call("POST", f"/accounts/{manager}/token")["token"] for manager in managers]
    began = time.monotonic()
    with ThreadPoolExecutor(MANAGERS) as pool:
        ask = lambda n: call("POST", f"/proposals?by={BY}", token=tokens[n], port=PORTS[n % 2])
        plans = list(pool.map(ask, range(MANAGERS)))
    print(f"{MANAGERS} managers at once: {time.monotonic() - began:.2f} s")
    check_capacities([place for plan in plans for place in plan["proposals"]], classes)

    plan = timed("POST", f"/proposals?by={BY}")
    check_plan(plan, gaps, courses, classes)
    check_capacities(plan["proposals"], classes)
    for path in ["/employees", "/classes", "/places", "/employees/1/training", "/gaps?by=9999-12-31"]:
        timed("GET", path)


def wait_until_up(port):
    for _ in range(600):
        try:
            return call("GET", "/sites", port=port)
        except ConnectionError:
            time.sleep(0.1)
    raise TimeoutError("the server didn't start")


servers = [
    subprocess.Popen([os.environ["PROGRAM"]], env={**os.environ, "PORT": str(port), "ADMIN_TOKEN": ADMIN})
    for port in PORTS
]
try:
    for port in PORTS:
        wait_until_up(port)
    run()
finally:
    for server in servers:
        server.terminate()
        server.wait()
