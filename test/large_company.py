#!/usr/bin/env python3
"""Runs a large, random company through two copies of the built server.

It compares the gaps with a plain model of SPEC.md, has many managers ask for proposals at once, and
then checks a plan for the whole company against that model. To try another size, set EMPLOYEES.
"""
import calendar
import collections
import datetime
import os
import random
import time
from concurrent.futures import ThreadPoolExecutor

from harness import PORTS, TODAY, add, call, sql, two_servers

EMPLOYEES = int(os.environ.get("EMPLOYEES", 5000))
TRAININGS, SITES, JOBS, DUTIES, MANAGERS = 30, 8, 20, 10, 16
BY = TODAY + datetime.timedelta(90)
DISTANT_BY = TODAY + datetime.timedelta(365)  # Many classes are too early for the gaps that this adds.
rng = random.Random(1)


def timed(method, path):
    began = time.monotonic()
    reply = call(method, path)
    print(f"{method} {path}: {time.monotonic() - began:.2f} s")
    return reply


def some(count):
    return rng.randint(1, count)


def set_up():
    for path, count in [("/trainings", TRAININGS), ("/sites", SITES), ("/jobs", JOBS), ("/duties", DUTIES)]:
        for n in range(count):
            add(path, name=str(n))
    managers = [add("/accounts", name="manager", role="manager")["id"] for _ in range(MANAGERS)]
    conditions = [{}] * 3 + [{"job_id": some(JOBS), "site_id": some(SITES)} for _ in range(40)]
    for field, count in [("job_id", JOBS), ("site_id", SITES), ("duty_id", DUTIES)]:
        conditions += [{field: some(count)} for _ in range(count * 3)]
    requirements = [
        add("/requirements", training_id=some(TRAININGS), renewal_months=rng.choice([12, 24, 36, None]), **condition)
        for condition in conditions
    ]
    courses = [
        add("/courses", name=str(n), is_refresher=n % 3 == 0, training_ids=[some(TRAININGS) for _ in range(some(3))])
        for n in range(90)
    ]
    # Everyone needs this training, and it has no class however large the company is.
    untaught = requirements[0]["training_id"]
    taught = [course for course in courses if untaught not in course["training_ids"]]
    classes = [
        add("/classes", course_id=rng.choice(taught)["id"], site_id=rng.choice([None, some(SITES), some(SITES)]),
            day=TODAY + datetime.timedelta(1 + some(180)), capacity=EMPLOYEES if n == 0 else some(30))
        for n in range(EMPLOYEES // 10)
    ]
    people = [
        {"id": n + 1, "job_id": some(JOBS), "site_id": some(SITES), "duties": {some(DUTIES) for _ in range(n % 4)},
         "passes": {(TODAY - datetime.timedelta(some(1500)), rng.randrange(len(courses))) for _ in range(30)}}
        for n in range(EMPLOYEES)
    ]

    # A request for each of these rows would take minutes.
    sql("copy employee (id, name, job_id, site_id, manager_id, is_active) from stdin",
        [(p["id"], "Somebody", p["job_id"], p["site_id"], rng.choice(managers), True) for p in people])
    sql("copy employee_duty from stdin", [(p["id"], duty) for p in people for duty in p["duties"]])
    sql("copy pass (employee_id, course_id, day, recorded_by) from stdin",
        [(p["id"], courses[at]["id"], day, 1) for p in people for day, at in p["passes"]])
    sql("analyze employee, employee_duty, pass, class")
    return managers, requirements, courses, classes, people


def months_after(day, months):
    year, month = divmod(day.year * 12 + day.month - 1 + months, 12)
    return datetime.date(year, month + 1, min(day.day, calendar.monthrange(year, month + 1)[1]))


Gap = collections.namedtuple("Gap", "lapse months")  # `lapse` is None if they were never qualified.


def model_gaps(person, requirements, courses, by):
    """Returns a Gap for each training that the person will lack."""
    periods = collections.defaultdict(list)
    for rule in requirements:
        is_placed = all(rule.get(field, person[field]) == person[field] for field in ["job_id", "site_id"])
        if is_placed and ("duty_id" not in rule or rule["duty_id"] in person["duties"]):
            periods[rule["training_id"]].append(rule["renewal_months"] or 12_000)
    gaps = {}
    for training, months in periods.items():
        lapse = None
        for day, at in sorted(person["passes"]):
            counts = not courses[at]["is_refresher"] or (lapse and day < lapse)
            if counts and training in courses[at]["training_ids"]:
                lapse = months_after(day, min(months))
        if lapse is None or lapse <= by:
            gaps[training] = Gap(lapse, min(months))
    return gaps


def urgency(gap):
    return gap.lapse or datetime.date.min


def check_report(report, gaps):
    def line(training, gap):
        status = "missing" if not gap.lapse else "lapsed" if gap.lapse <= TODAY else "expiring"
        return training, status, gap.lapse and str(gap.lapse)

    lacking = sorted((who for who in gaps if gaps[who]), key=lambda who: min(map(urgency, gaps[who].values())))
    assert [person["employee_id"] for person in report] == lacking
    for person in report:
        own = sorted(gaps[person["employee_id"]].items(), key=lambda each: (urgency(each[1]), each[0]))
        lines = [(gap["training_id"], gap["status"], gap["lapses_on"]) for gap in person["gaps"]]
        assert lines == [line(*each) for each in own], person


def check_plan(plan, confirmed, gaps, people, courses, classes):
    courses, classes, people = ({each["id"]: each for each in rows} for rows in (courses, classes, people))

    def closes(offer, who, training):
        course, gap = courses[offer["course_id"]], gaps[who][training]
        if training not in course["training_ids"]:
            return False
        if gap.lapse is None or gap.lapse <= offer["day"]:
            return not course["is_refresher"]
        return months_after(offer["day"], gap.months) > gap.lapse

    def is_for(offer, who, training):
        lapse = gaps[who][training].lapse
        return closes(offer, who, training) and (lapse is None or (lapse - offer["day"]).days <= 90)

    def is_open(offer, who):
        return offer["site_id"] in (None, people[who]["site_id"])

    least_urgent = collections.defaultdict(lambda: datetime.date.min)  # of those proposed for each class
    for place in plan["proposals"]:
        who, offer = place["employee_id"], classes[place["class_id"]]
        closed = sorted(training for training in gaps[who] if closes(offer, who, training))
        assert closed and closed == sorted(place["closes"]), place
        assert is_open(offer, who) and place["day"] == str(offer["day"]), place
        reasons = [gaps[who][each] for each in closed if is_for(offer, who, each)]
        assert reasons, place
        least_urgent[offer["id"]] = max(least_urgent[offer["id"]], min(map(urgency, reasons)))

    held, taken = collections.defaultdict(list), collections.Counter()
    for place in confirmed + plan["proposals"]:
        held[place["employee_id"]].append(classes[place["class_id"]])
        taken[place["class_id"]] += 1
    offers_in = collections.defaultdict(list)
    for offer in classes.values():
        for training in courses[offer["course_id"]]["training_ids"]:
            offers_in[training].append(offer)

    unplaced = []
    for who, own in gaps.items():
        for training, gap in own.items():
            if any(closes(offer, who, training) for offer in held[who]):
                continue
            would_do = [offer for offer in offers_in[training] if is_open(offer, who) and is_for(offer, who, training)]
            unplaced.append((who, training, "no_seat" if would_do else "no_class"))

            # Each of those is on a day that's taken, or is full of gaps that are as urgent.
            for offer in would_do:
                if all(other["day"] != offer["day"] for other in held[who]):
                    assert taken[offer["id"]] == offer["capacity"], (who, offer)
                    assert least_urgent[offer["id"]] <= urgency(gap), (who, offer)

    assert sorted((gap["employee_id"], gap["training_id"], gap["reason"]) for gap in plan["unplaced"]) == sorted(unplaced)
    reasons = collections.Counter(reason for _, _, reason in unplaced)
    assert plan["proposals"] and reasons["no_seat"] and reasons["no_class"]
    print(f"{len(plan['proposals'])} places are proposed, and these gaps are left: {dict(reasons)}")


def check_capacities(places, classes):
    taken = collections.Counter(place["class_id"] for place in places)
    assert all(taken[each["id"]] <= each["capacity"] for each in classes)
    assert int(sql("select count(*) from place")) == len(places)


def run():
    managers, requirements, courses, classes, people = set_up()
    gaps = {person["id"]: model_gaps(person, requirements, courses, BY) for person in people}
    check_report(timed("GET", f"/gaps?by={BY}")["employees"], gaps)

    tokens = [call("POST", f"/accounts/{manager}/token")["token"] for manager in managers]
    began = time.monotonic()
    with ThreadPoolExecutor(MANAGERS) as pool:
        ask = lambda n: call("POST", f"/proposals?by={BY}", token=tokens[n], port=PORTS[n % 2])
        plans = list(pool.map(ask, range(MANAGERS)))
    print(f"{MANAGERS} managers at once: {time.monotonic() - began:.2f} s")
    proposals = [place for plan in plans for place in plan["proposals"]]
    check_capacities(proposals, classes)

    confirmed = rng.sample(proposals, EMPLOYEES // 50)
    for place in confirmed:
        call("PUT", f"/classes/{place['class_id']}/places/{place['employee_id']}")
    plan = timed("POST", f"/proposals?by={BY}")
    check_plan(plan, confirmed, gaps, people, courses, classes)
    check_capacities(confirmed + plan["proposals"], classes)

    gaps = {person["id"]: model_gaps(person, requirements, courses, DISTANT_BY) for person in people}
    plan = timed("POST", f"/proposals?by={DISTANT_BY}")
    check_plan(plan, confirmed, gaps, people, courses, classes)
    check_capacities(confirmed + plan["proposals"], classes)
    for path in ["/employees", "/classes", "/places", "/employees/1/training", "/gaps?by=9999-12-31"]:
        timed("GET", path)


with two_servers():
    run()
