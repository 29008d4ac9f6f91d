"""Large companies at one site, where everyone needs every training, and plans for them."""
import datetime
import random
import time

from harness import TODAY, call, sql

TABLES = ["class", "pass", "employee", "course", "requirement", "training", "job", "site"]


def start_afresh(employees, trainings, together, seats, months=12, seed=0):
    """Each training has a course of its own, and one that also teaches those `together` steps on.

    Everyone's passes lapse on days drawn from the coming year, which has 2,000 classes.
    """
    sql("delete from place;" + "".join(f"delete from {table}; alter sequence {table}_id_seq restart;" for table in TABLES))
    sql(f"""
        insert into site (name) values ('North');
        insert into job (name) values ('Driver');
        insert into training (name) select t from generate_series(1, {trainings}) t;
        insert into requirement (training_id, renewal_months) select id, {months} from training;
        insert into course (name, is_refresher) select c, false from generate_series(1, {2 * trainings}) c;
        insert into course_training select id, id from training;
        insert into course_training
          select {trainings} + id, 1 + (id + step) % {trainings} from training, unnest(array{together}) step;
        insert into employee (name, job_id, site_id, is_active)
          select 'Somebody', 1, 1, true from generate_series(1, {employees});
        insert into class (course_id, day, capacity)
          select 1 + n % {2 * trainings}, date '{TODAY}' + 1 + n * 365 / 2000, {seats} from generate_series(0, 1999) n
        """)
    rng, period = random.Random(seed), int(months * 365.25 / 12)
    sql("copy pass (employee_id, course_id, day, recorded_by) from stdin",
        [(who, course, day(1 + int(rng.random() * 365) - period), 1)
         for who in range(1, employees + 1) for course in range(1, trainings + 1)])
    sql("vacuum analyze " + ", ".join(TABLES + ["place"]))


def day(number):
    return TODAY + datetime.timedelta(number)


def plan_in_time(by):
    """Asks for the whole company's plan by that day, which has to come within 20 s."""
    began = time.monotonic()
    plan = call("POST", f"/proposals?by={day(by)}")
    seconds = time.monotonic() - began
    print(f"by day {by}: {len(plan['proposals'])} places and {len(plan['unplaced'])} gaps left, in {seconds:.1f} s")
    assert seconds < 20
    assert int(sql("select count(*) from place")) == len(plan["proposals"]) > 0
    return plan
