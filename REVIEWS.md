# Reviews

## 2027-01-07, of c0e1adc
One bug, in a large company's plans. I found no wrong answer, lost data or leak between teams.

I read the code, and tried these on the built server, on four cores:
- Odd names, dates from the year 0 to 9999, null and repeated fields, malformed queries, and paging.
- A stranger, another team's manager, a revoked token, and repeats with an `Idempotency-Key`.
- Twelve callers booking, planning, rescheduling and resizing on two servers, one of which was killed
  three times. No confirmed place was lost, each had its class's day, and no class was over capacity.
- Plans for 20,000 and 50,000 employees, alone and during a stream of other requests. Bookings and
  reschedulings waited behind a plan of 21 s, and then succeeded.
- Filling a class of 100,000 seats by a plan, and then rescheduling and canceling it.

### Bug: 20,000 employees can get no plan when `by` is over a year away
**Input.** One site and one job. Everyone needs trainings 1 to 10, every 12 months. Full courses 1 to 10
each teach that training, and courses 11 to 20 teach 1 and 2, 2 and 3, and so on to 10 and 1. Everyone
is qualified today, and there are 2,000 classes of 100 seats in the coming year:

    insert into employee (name, job_id, site_id, is_active)
      select 'E', 1, 1, true from generate_series(1, 20000);
    select setseed(0);
    insert into pass (employee_id, course_id, day, recorded_by)
      select e, t, current_date - (random() * 364)::int, 1
      from generate_series(1, 20000) e, generate_series(1, 10) t;
    insert into class (course_id, day, capacity)
      select 1 + n % 20, current_date + 1 + n * 365 / 2000, 100 from generate_series(0, 1999) n;
    analyze employee, pass, class;

As the administrator, send `POST /proposals` with `by` 548 days ahead.

**Right answer.** 200 with a plan. The ticket for moves (94fb3a1) says that 20,000 employees "must still
get a plan". README.md does give the limit of 30 s, but says that 20,000 employees with 2,000 classes
take at most 17 s, even for a `by` that's years away. This company has fewer passes, and no moves.

**What it did.** After 32 s it replied 500, "this needs more CPU time than a request's limit of
30000 ms". So did 730 days ahead, and 456 days was 503 after 30 s. For 365 days it took 20 s, and placed
every gap. Nothing else was running.

Random companies of 20,000 at eight sites, with two or three moves each, got that 500 too. One had 10
trainings, 600,000 passes and 2,000 classes of 60 seats, with `by` two years ahead. Its earlier places
were unchanged, and a plan for one site worked. Another had 6 trainings and 6,000 classes of 10 to 30
seats, with `by` four years ahead, and took 24 s even for 90 days.

### For the owner to decide
README.md or NOTES.md allows each of these, but each could hurt a user. I saw them all. Ann is a driver
at North, who needs first aid every 12 months and has no pass unless it says so. Day N is N days after
today.

1. **A place at the wrong site hides a gap from plans.** She's confirmed on day 10, and the trainer
   sends that class to South. A plan by day 60 proposes nothing and has nothing `unplaced`, though
   North has a free seat on day 12. Only `/gaps` still shows that she's lacking.
2. **So does a mere proposal, in a class that's rescheduled to today.** She's proposed day 10, and the
   class goes to South, today. Today's plans keep that place, and don't offer day 12 or list the gap.
3. **So does a long postponement.** Her confirmed class goes from day 10 to day 300. A plan with no `by`
   proposes nothing and has nothing `unplaced`, though day 12 has a free seat. By day 60, it offers that.
4. **A class between two spells of a gap is never proposed.** She's a clerk from day 5, and a driver
   again from day 30. A class on day 20 would qualify her for her return, but a plan by day 60 says
   `no_class`. Add one on day 200, and she's proposed that, and lacks first aid for 170 days more.
5. **Nobody is told that a refresher has become useless.** Her pass lapses on day 30, and her proposed
   refresher goes from day 20 to day 40. Confirming it is still 204, and it keeps its seat, though a
   plan does list the gap. Recording a late refresher is 201, and her passes list it like any other.
6. **A stricter requirement cancels refreshers that were in time.** Under 36 months, she passed 25 months
   ago and refreshed a month ago. Add a requirement of 12 months, and she's shown as having lapsed 13
   months ago, and needs the full course again.
7. **A proposal can stop a rescheduling.** She's proposed day 10, and booked by hand on day 12. Moving
   the second class to day 10 is 409. The reply doesn't say who clashes, and a trainer can't give up
   another team's place. This is NOTES.md's first open question.

I also saw the limits that the owner has already accepted, and they're as README.md describes: losing an
early class to a much later one, a pass that runs out before `by`, and a greedy choice of seat.
