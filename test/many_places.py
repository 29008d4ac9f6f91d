#!/usr/bin/env python3
"""Asks for plans with each filter, among 100,000 places of which many are at the wrong site.

Postgres has no statistics for the places, the moves or the teams, as after an import. A query that
leaves it a choice of joins can then take minutes.
"""
import time

from companies import start_afresh
from harness import TODAY, add, call, sql, two_servers

with two_servers():
    start_afresh(employees=20_000, trainings=2, together=[-1, 0], seats=100)
    manager = add("/accounts", name="Mia", role="manager")["id"]
    add("/sites", name="South")

    # Everyone changes site three times, and the last of those is on day 150.
    sql("".join(f"alter table {table} set (autovacuum_enabled = false);" for table in ["employee", "move", "place"]))
    sql(f"""
        update class set site_id = 1 + id % 2;
        update employee set manager_id = {manager} where id % 3 = 0;
        insert into move (employee_id, day, job_id, site_id)
          select id, date '{TODAY}' + n * 100 - 150, 1, 1 + (id + n) % 2 from employee, generate_series(1, 3) n;
        insert into place
          select class.id, day, who, who % 5 > 0
          from generate_series(1, 20000) who, generate_series(0, 4) n, class where class.id = 1 + (who + n * 400) % 2000
        """)

    for query, is_asked in [
        (f"site_id=2&manager_id={manager}", lambda who: who % 6 == 0),
        (f"manager_id={manager}", lambda who: who % 3 == 0),
        ("site_id=1", lambda who: who % 2 == 1),
        ("", lambda who: True),
    ]:
        began = time.monotonic()
        elsewhere = call("POST", f"/proposals?{query}")["elsewhere"]
        seconds = time.monotonic() - began
        print(f"{query}: {len(elsewhere)} places elsewhere, in {seconds:.1f} s")
        assert seconds < 12
        assert {place["employee_id"] for place in elsewhere} == {who for who in range(1, 20_001) if is_asked(who) and who % 5}
