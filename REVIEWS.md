# Reviews

Both bugs below are fixed, and the owner has decided every case. The first review's cases 1 and 2 have
changed, as have the second's case 1 and the ids in its case 3. The rest stay as they are. NOTES.md
records those decisions, and README.md gives the limits.

## 2027-01-07, of c0e1adc
One bug, in a large company's plans. I found no wrong answer, lost data or leak between teams.

I read the code, and tried these on the built server, on four cores:
- Odd names, dates from the year 0 to 9999, null and repeated fields, malformed queries, and paging.
- A stranger, another team's manager, a revoked token, and repeats with an `Idempotency-Key`.
- Twelve callers booking, planning, rescheduling and resizing on two servers, one of which was killed
  three times. No confirmed place was lost, each had its class's day, and no class was over capacity.
- Plans for 20,000 and 50,000 employees, alone and during a stream of other requests. Bookings and
  reschedulings waited behind a plan of 21 s, and then succeeded.
- Filling a class of 100,000 seats by a plan, and then rescheduling and canceling it.

### Bug: 20,000 employees can get no plan when `by` is over a year away
**Input.** One site and one job. Everyone needs trainings 1 to 10, every 12 months. Full courses 1 to 10
each teach that training, and courses 11 to 20 teach 1 and 2, 2 and 3, and so on to 10 and 1. Everyone
is qualified today, and there are 2,000 classes of 100 seats in the coming year:

    insert into employee (name, job_id, site_id, is_active)
      select 'E', 1, 1, true from generate_series(1, 20000);
    select setseed(0);
    insert into pass (employee_id, course_id, day, recorded_by)
      select e, t, current_date - (random() * 364)::int, 1
      from generate_series(1, 20000) e, generate_series(1, 10) t;
    insert into class (course_id, day, capacity)
      select 1 + n % 20, current_date + 1 + n * 365 / 2000, 100 from generate_series(0, 1999) n;
    analyze employee, pass, class;

As the administrator, send `POST /proposals` with `by` 548 days ahead.

**Right answer.** 200 with a plan. The ticket for moves (94fb3a1) says that 20,000 employees "must still
get a plan". README.md does give the limit of 30 s, but says that 20,000 employees with 2,000 classes
take at most 17 s, even for a `by` that's years away. This company has fewer passes, and no moves.

**What it did.** After 32 s it replied 500, "this needs more CPU time than a request's limit of
30000 ms". So did 730 days ahead, and 456 days was 503 after 30 s. For 365 days it took 20 s, and placed
every gap. Nothing else was running.

Random companies of 20,000 at eight sites, with two or three moves each, got that 500 too. One had 10
trainings, 600,000 passes and 2,000 classes of 60 seats, with `by` two years ahead. Its earlier places
were unchanged, and a plan for one site worked. Another had 6 trainings and 6,000 classes of 10 to 30
seats, with `by` four years ahead, and took 24 s even for 90 days.

### For the owner to decide
README.md or NOTES.md allows each of these, but each could hurt a user. I saw them all. Ann is a driver
at North, who needs first aid every 12 months and has no pass unless it says so. Day N is N days after
today.

1. **A place at the wrong site hides a gap from plans.** She's confirmed on day 10, and the trainer
   sends that class to South. A plan by day 60 proposes nothing and has nothing `unplaced`, though
   North has a free seat on day 12. Only `/gaps` still shows that she's lacking.
2. **So does a mere proposal, in a class that's rescheduled to today.** She's proposed day 10, and the
   class goes to South, today. Today's plans keep that place, and don't offer day 12 or list the gap.
3. **So does a long postponement.** Her confirmed class goes from day 10 to day 300. A plan with no `by`
   proposes nothing and has nothing `unplaced`, though day 12 has a free seat. By day 60, it offers that.
4. **A class between two spells of a gap is never proposed.** She's a clerk from day 5, and a driver
   again from day 30. A class on day 20 would qualify her for her return, but a plan by day 60 says
   `no_class`. Add one on day 200, and she's proposed that, and lacks first aid for 170 days more.
5. **Nobody is told that a refresher has become useless.** Her pass lapses on day 30, and her proposed
   refresher goes from day 20 to day 40. Confirming it is still 204, and it keeps its seat, though a
   plan does list the gap. Recording a late refresher is 201, and her passes list it like any other.
6. **A stricter requirement cancels refreshers that were in time.** Under 36 months, she passed 25 months
   ago and refreshed a month ago. Add a requirement of 12 months, and she's shown as having lapsed 13
   months ago, and needs the full course again.
7. **A proposal can stop a rescheduling.** She's proposed day 10, and booked by hand on day 12. Moving
   the second class to day 10 is 409. The reply doesn't say who clashes, and a trainer can't give up
   another team's place. This is NOTES.md's first open question.

I also saw the limits that the owner has already accepted, and they're as README.md describes: losing an
early class to a much later one, a pass that runs out before `by`, and a greedy choice of seat.

## 2027-01-07, second review, of f4037dd
One more bug in plans, at a tenth of the size. I found no wrong answer, lost data or leak between teams.
No code has changed since the review above, so its bug is still open.

I read the code, and tried these on the built server, on four cores:
- 712 small random companies, entered through the API with moves, corrections, bookings and
  reschedulings. Their reports and 2,136 plans agreed with a day-by-day model of my own. Planning twice
  gave the same plan, and confirming a whole plan left nothing more to propose.
- Companies of 500 to 10,000 with many combined courses and too few seats, where plans take many rounds.
- Reports, lists and plans for 20,000 employees, as an administrator and as a manager, with the filters,
  with and without Postgres's statistics. Also 20 years of passes, 100,000 requirements, and one person
  with 500 moves.
- 200 callers confirming at once, 50 managers planning at once, and a plan during a stream of edits.
- Cutting the database's connections at five points in a plan, which changed no place. Also hanging up
  or stopping the server during a plan, which was saved whole.
- Upgrading a database from before moves (9ee741e), restoring a dump, and another time zone and date
  style.
- Chunked, compressed and non-object bodies, another list's `after`, and one `Idempotency-Key` for two
  accounts or two paths.

### Bug: 2,000 employees can get no plan for the coming year when seats are short
**Input.** Everyone needs trainings 1 to 20, every 12 months, and is qualified today. Twenty courses
teach one training each, and twenty teach four. There are 2,000 classes of 8 seats in the coming year.
On a new database:

    insert into site (name) values ('North');
    insert into job (name) values ('Driver');
    insert into training (name) select 'T' || t from generate_series(1, 20) t;
    insert into requirement (training_id, renewal_months) select t, 12 from generate_series(1, 20) t;
    insert into course (name, is_refresher) select 'C' || c, false from generate_series(1, 40) c;
    insert into course_training select t, t from generate_series(1, 20) t;
    insert into course_training
      select 20 + c, 1 + (c + k) % 20 from generate_series(1, 20) c, unnest(array[0, 1, 3, 7]) k;
    insert into employee (name, job_id, site_id, is_active)
      select 'E', 1, 1, true from generate_series(1, 2000);
    select setseed(0);
    insert into pass (employee_id, course_id, day, recorded_by)
      select e, t, current_date - (random() * 364)::int, 1
      from generate_series(1, 2000) e, generate_series(1, 20) t;
    insert into class (course_id, day, capacity)
      select 1 + n % 40, current_date + 1 + n * 365 / 2000, 8 from generate_series(0, 1999) n;
    analyze employee, pass, class;

As the administrator, send `POST /proposals` with `by` 365 days ahead.

**Right answer.** 200 with a plan, in seconds. The ticket for moves asks for a plan for ten times as many
people, and README.md gives 3 s to 5 s for those, with as many classes and 15 times the passes. Sharing
out scarce seats, with courses that close several gaps, is what SPEC.md asks for.

**What it did.** After 30 s it replied 500, "this needs more CPU time than a request's limit of
30000 ms". Earlier places were unchanged, and a booking waited for 28 s. Another seed failed too. So did
3,000 people with 12 seats a class, 4,000 with 16, and 5,000 with 20, the last even for 180 days ahead.

This isn't just the first review's bug of size. The same 2,000 people get a plan in under 3 s with 4
seats a class, and with 40. In a scratch copy with a longer limit, the plan with 8 seats did end, after
89 rounds and 36 s. So try both inputs on any cure.

### For the owner to decide
I saw each of these, and each could hurt a user. The first two come from the server library's own
limits, and README.md or NOTES.md allows the rest, or doesn't say. Ann is as in the review above.

1. **`/healthz` is 503 while a plan is worked out,** though other routes still answer. For the first
   review's 20,000 employees, that was 4 s of a plan for 90 days, and 17 s of a plan for a year. A load
   balancer would take the server out, and a monitor that restarts it would lose the plan. On one core,
   every request waits instead.
2. **Two long plans at once are enough for a 503.** NOTES.md accepts that only for "a great many". Of
   two plans of about 18 s, the second failed. Behind two of 27 s, a booking and a leaver failed too,
   and the second plan was refused only after 46 s, though README.md says that it's stopped after 30 s.
3. **An empty report can look like good news.** Ann is lacking, but `/gaps` is 200 with nobody in it for
   a `site_id` or `manager_id` that names nothing. So is a trainer's `/gaps?site_id=` for her site,
   since she isn't on their team, though they can read her training.
4. **A later `by` proposes the same renewal twice.** Her pass lapses on day 30, and she's confirmed in
   a refresher on day 10. A plan by day 370 adds nothing, but one by day 380 also holds a seat for her
   in the refresher on day 20, whose pass would last ten days longer.
5. **A class that's just been taken counts for nothing until its passes are recorded.** She had a place
   in yesterday's refresher, and lapses today. A plan gives her the last seat in a full course, and
   leaves Bo, who lapses on day 20, with `no_seat`.
6. **A new duty silently ends at a move that was entered earlier.** She's to move to South on day 30.
   Then a `PATCH` makes her a warden, whose training she lacks from day 40. `/gaps` by day 60 doesn't
   have her, since the move still has her old duties.
7. **A `PATCH` that adds a duty still makes old refreshers late.** It's the first review's case 6, from
   an everyday edit: she goes from `current` to having lapsed 13 months ago. A move avoids that, but
   nothing in the reply says so.
8. **Mere proposals stop a trainer from shrinking a class.** With two proposed, a `capacity` of 1 is 409,
   and the trainer can't give up another team's place.
