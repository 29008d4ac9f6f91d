#!/usr/bin/env python3
"""Runs a large, random company through two copies of the built server.

It compares the gaps with a plain model of SPEC.md, has many managers ask for proposals at once, and
then checks a plan for the whole company against that model. To try another size, set EMPLOYEES.
"""
import calendar
import collections
import datetime
import functools
import os
import random
import time
from concurrent.futures import ThreadPoolExecutor

from harness import PORTS, TODAY, add, call, sql, two_servers

EMPLOYEES = int(os.environ.get("EMPLOYEES", 5000))
TRAININGS, SITES, JOBS, DUTIES, MANAGERS = 30, 8, 20, 10, 16
BY = TODAY + datetime.timedelta(90)
DISTANT_BY = TODAY + datetime.timedelta(365)  # Many classes are too early for the gaps that this adds.
FOR_LIFE = 12_000  # months
rng = random.Random(1)


def timed(method, path):
    began = time.monotonic()
    reply = call(method, path)
    print(f"{method} {path}: {time.monotonic() - began:.2f} s")
    return reply


def some(count):
    return rng.randint(1, count)


Post = collections.namedtuple("Post", "job_id site_id duties")


def some_post(duties):
    return Post(some(JOBS), some(SITES), frozenset(some(DUTIES) for _ in range(duties)))


def some_moves(count):
    """Returns the day and the post of each, in order. Some are past, and some are after `by`."""
    days = {TODAY + datetime.timedelta(rng.choice([-some(1500), some(200) - 1])) for _ in range(count)}
    return [(day, some_post(rng.randrange(4))) for day in sorted(days)]


def set_up():
    for path, count in [("/trainings", TRAININGS), ("/sites", SITES), ("/jobs", JOBS), ("/duties", DUTIES)]:
        for n in range(count):
            add(path, name=str(n))
    managers = [add("/accounts", name="manager", role="manager")["id"] for _ in range(MANAGERS)]
    conditions = [{}] * 3 + [{"job_id": some(JOBS), "site_id": some(SITES)} for _ in range(40)]
    for field, count in [("job_id", JOBS), ("site_id", SITES), ("duty_id", DUTIES)]:
        conditions += [{field: some(count)} for _ in range(count * 3)]
    requirements = [
        add("/requirements", training_id=some(TRAININGS), renewal_months=rng.choice([12, 24, 36, None]), **condition)
        for condition in conditions
    ]
    courses = [
        add("/courses", name=str(n), is_refresher=n % 3 == 0, training_ids=[some(TRAININGS) for _ in range(some(3))])
        for n in range(90)
    ]
    # Everyone needs this training, and it has no class however large the company is.
    untaught = requirements[0]["training_id"]
    taught = [course for course in courses if untaught not in course["training_ids"]]
    classes = [
        add("/classes", course_id=rng.choice(taught)["id"], site_id=rng.choice([None, some(SITES), some(SITES)]),
            day=TODAY + datetime.timedelta(1 + some(180)), capacity=EMPLOYEES if n == 0 else some(30))
        for n in range(EMPLOYEES // 10)
    ]
    people = [
        {"id": n + 1, "original": some_post(n % 4), "moves": some_moves(n % 7),
         "passes": {(TODAY - datetime.timedelta(some(1500)), rng.randrange(len(courses))) for _ in range(30)}}
        for n in range(EMPLOYEES)
    ]

    # A request for each of these rows would take minutes.
    sql("copy employee (id, name, job_id, site_id, manager_id, is_active) from stdin",
        [(p["id"], "Somebody", p["original"].job_id, p["original"].site_id, rng.choice(managers), True) for p in people])
    sql("copy employee_duty from stdin", [(p["id"], duty) for p in people for duty in p["original"].duties])
    moves = list(enumerate(((p["id"], day, post) for p in people for day, post in p["moves"]), 1))
    sql("copy move (id, employee_id, day, job_id, site_id) from stdin",
        [(n, who, day, post.job_id, post.site_id) for n, (who, day, post) in moves])
    sql("copy move_duty from stdin", [(n, duty) for n, (_, _, post) in moves for duty in post.duties])
    sql("copy pass (employee_id, course_id, day, recorded_by) from stdin",
        [(p["id"], courses[at]["id"], day, 1) for p in people for day, at in p["passes"]])
    sql("analyze employee, employee_duty, move, move_duty, pass, class")
    return managers, requirements, courses, classes, people


@functools.cache
def months_after(day, months):
    year, month = divmod(day.year * 12 + day.month - 1 + months, 12)
    return datetime.date(year, month + 1, min(day.day, calendar.monthrange(year, month + 1)[1]))


def post_on(person, day):
    return next((post for start, post in reversed(person["moves"]) if start <= day), person["original"])


def periods_of(post, requirements):
    """Returns the strictest period of each training that the post demands."""
    periods = {}
    for rule in requirements:
        is_placed = rule.get("job_id", post.job_id) == post.job_id and rule.get("site_id", post.site_id) == post.site_id
        if is_placed and ("duty_id" not in rule or rule["duty_id"] in post.duties):
            months = rule["renewal_months"] or FOR_LIFE
            periods[rule["training_id"]] = min(months, periods.get(rule["training_id"], months))
    return periods


class History:
    """One person's passes in one training, each a day and whether it's a refresher."""

    def __init__(self, period_on, passes):
        self.period_on, self.passes = period_on, sorted(passes)

    def lapse(self, months, before=datetime.date.max):
        """When the latest pass that counts runs out, or None if none counts."""
        for day, is_refresher in reversed(self.passes):
            if day < before and (not is_refresher or self.covers(day, self.period_on(day) or months, day)):
                return months_after(day, months)

    def covers(self, day, months, before=datetime.date.max):
        return day < (self.lapse(months, before) or day)

    def lacks(self, day):
        months = self.period_on(day)
        return months is not None and not self.covers(day, months)


Gap = collections.namedtuple("Gap", "status due lapse history")  # `lapse` is None if no pass counts.


def model_gaps(person, requirements, courses, by):
    """Returns a Gap for each training that the person will lack."""
    posts = [person["original"]] + [post for _, post in person["moves"]]
    periods = {post: periods_of(post, requirements) for post in posts}
    gaps = {}
    for training in set().union(*periods.values()):
        history = History(
            lambda day, training=training: periods[post_on(person, day)].get(training),
            [(day, courses[at]["is_refresher"]) for day, at in person["passes"] if training in courses[at]["training_ids"]])
        lapses = [history.lapse(own[training]) for own in periods.values() if training in own]
        days = [TODAY] + [day for day, _ in person["moves"]] + [day for day in lapses if day]
        due = min((day for day in days if TODAY <= day <= by and history.lacks(day)), default=None)
        if due:
            lapse = history.lapse(history.period_on(due))
            status = ("lapsed" if lapse else "missing") if due == TODAY else "expiring" if due == lapse else "upcoming"
            gaps[training] = Gap(status, due, lapse, history)
    return gaps


def urgency(gap):
    return gap.due if gap.status == "upcoming" else gap.lapse or datetime.date.min


def check_report(report, gaps):
    lacking = sorted((who for who in gaps if gaps[who]), key=lambda who: min(map(urgency, gaps[who].values())))
    assert [person["employee_id"] for person in report] == lacking
    for person in report:
        own = sorted(gaps[person["employee_id"]].items(), key=lambda each: (urgency(each[1]), each[0]))
        lines = [(gap["training_id"], gap["status"], gap["due_on"], gap["lapses_on"]) for gap in person["gaps"]]
        assert lines == [(training, gap.status, str(gap.due), gap.lapse and str(gap.lapse)) for training, gap in own], person
    assert len({gap["status"] for person in report for gap in person["gaps"]}) == 4


def check_plan(plan, confirmed, gaps, people, courses, classes):
    courses, classes, people = ({each["id"]: each for each in rows} for rows in (courses, classes, people))

    def closes(offer, who, training):
        course, gap = courses[offer["course_id"]], gaps[who][training]
        if training not in course["training_ids"]:
            return False
        later, without = max(offer["day"], gap.due), gap.history
        with_pass = History(without.period_on, without.passes + [(offer["day"], course["is_refresher"])])
        return without.lacks(later) and not with_pass.lacks(later)

    def is_for(offer, who, training):
        return (gaps[who][training].due - offer["day"]).days <= 90 and closes(offer, who, training)

    def is_open(offer, who):
        return offer["site_id"] in (None, post_on(people[who], offer["day"]).site_id)

    least_urgent = collections.defaultdict(lambda: datetime.date.min)  # of those proposed for each class
    for place in plan["proposals"]:
        who, offer = place["employee_id"], classes[place["class_id"]]
        closed = sorted(training for training in gaps[who] if closes(offer, who, training))
        assert closed and closed == sorted(place["closes"]), place
        assert is_open(offer, who) and place["day"] == str(offer["day"]), place
        reasons = [gaps[who][each] for each in closed if is_for(offer, who, each)]
        assert reasons, place
        least_urgent[offer["id"]] = max(least_urgent[offer["id"]], min(map(urgency, reasons)))

    held, taken = collections.defaultdict(list), collections.Counter()
    for place in confirmed + plan["proposals"]:
        held[place["employee_id"]].append(classes[place["class_id"]])
        taken[place["class_id"]] += 1
    offers_in = collections.defaultdict(list)
    for offer in classes.values():
        for training in courses[offer["course_id"]]["training_ids"]:
            offers_in[training].append(offer)

    unplaced = []
    for who, own in gaps.items():
        for training, gap in own.items():
            if any(closes(offer, who, training) for offer in held[who]):
                continue
            would_do = [offer for offer in offers_in[training] if is_open(offer, who) and is_for(offer, who, training)]
            unplaced.append((who, training, "no_seat" if would_do else "no_class"))

            # Each of those is on a day that's taken, or is full of gaps that are as urgent.
            for offer in would_do:
                if all(other["day"] != offer["day"] for other in held[who]):
                    assert taken[offer["id"]] == offer["capacity"], (who, offer)
                    assert least_urgent[offer["id"]] <= urgency(gap), (who, offer)

    assert sorted((gap["employee_id"], gap["training_id"], gap["reason"]) for gap in plan["unplaced"]) == sorted(unplaced)
    reasons = collections.Counter(reason for _, _, reason in unplaced)
    assert plan["proposals"] and reasons["no_seat"] and reasons["no_class"]
    print(f"{len(plan['proposals'])} places are proposed, and these gaps are left: {dict(reasons)}")


def check_capacities(places, classes):
    taken = collections.Counter(place["class_id"] for place in places)
    assert all(taken[each["id"]] <= each["capacity"] for each in classes)
    assert int(sql("select count(*) from place")) == len(places)


def run():
    managers, requirements, courses, classes, people = set_up()
    gaps = {person["id"]: model_gaps(person, requirements, courses, BY) for person in people}
    check_report(timed("GET", f"/gaps?by={BY}")["employees"], gaps)

    tokens = [call("POST", f"/accounts/{manager}/token")["token"] for manager in managers]
    began = time.monotonic()
    with ThreadPoolExecutor(MANAGERS) as pool:
        ask = lambda n: call("POST", f"/proposals?by={BY}", token=tokens[n], port=PORTS[n % 2])
        plans = list(pool.map(ask, range(MANAGERS)))
    print(f"{MANAGERS} managers at once: {time.monotonic() - began:.2f} s")
    proposals = [place for plan in plans for place in plan["proposals"]]
    check_capacities(proposals, classes)

    confirmed = rng.sample(proposals, EMPLOYEES // 50)
    for place in confirmed:
        call("PUT", f"/classes/{place['class_id']}/places/{place['employee_id']}")
    plan = timed("POST", f"/proposals?by={BY}")
    check_plan(plan, confirmed, gaps, people, courses, classes)
    check_capacities(confirmed + plan["proposals"], classes)

    gaps = {person["id"]: model_gaps(person, requirements, courses, DISTANT_BY) for person in people}
    plan = timed("POST", f"/proposals?by={DISTANT_BY}")
    check_plan(plan, confirmed, gaps, people, courses, classes)
    check_capacities(confirmed + plan["proposals"], classes)
    for path in ["/employees", "/classes", "/places", "/employees/1/training", "/gaps?by=9999-12-31"]:
        timed("GET", path)

    at_site = [person["id"] for person in people if post_on(person, TODAY).site_id == 1]
    assert [each["id"] for each in timed("GET", "/employees?site_id=1&limit=500")["items"]] == at_site[:500]
    check_report(timed("GET", f"/gaps?by={DISTANT_BY}&site_id=1")["employees"], {who: gaps[who] for who in at_site})
    timed("GET", "/places?site_id=1")


with two_servers():
    run()
