# Workplace Training Gaps

An HTTP service on Postgres. It works out each employee's required training from their job, site and
duties, which may change on set days, reports who is lacking now or will be by a date, and proposes
places in upcoming classes.

## Running it
`stet build` writes the program to tmp/main. It needs Postgres 14 or later, and creates its own
tables. It listens on 127.0.0.1:8080 unless `HOST` and `PORT` say otherwise, and several copies can
share one database. `ADMIN_TOKEN` signs in the first administrator.

    export ADMIN_TOKEN=$(openssl rand -hex 16)
    DATABASE_URL=postgres://user:password@localhost/training tmp/main

To try it on a development database, run `kit/bin/with-database tmp/main` in place of the last line.
Then, in a shell with the same `ADMIN_TOKEN`:

    api() { path=$1; shift; curl -s "127.0.0.1:8080$path" -H "Authorization: Bearer $ADMIN_TOKEN" "$@"; echo; }
    api /sites --json '{"name": "North"}'
    api /jobs --json '{"name": "Driver"}'
    api /trainings --json '{"name": "First aid"}'
    api /requirements --json '{"training_id": 1, "job_id": 1, "renewal_months": 12}'
    api /courses --json '{"name": "First aid at work", "is_refresher": false, "training_ids": [1]}'
    api /employees --json '{"name": "Ann", "job_id": 1, "site_id": 1}'
    api /passes --json '{"employee_id": 1, "course_id": 1, "day": "2025-06-01"}'
    api /classes --json '{"course_id": 1, "site_id": 1, "day": "2035-01-15", "capacity": 8}'
    api /gaps                        # Ann's first aid lapsed on 2026-06-01
    api /proposals -X POST           # she's proposed class 1
    api /classes/1/places/1 -X PUT   # which this confirms

## The API
Every route but `GET /healthz` takes a bearer token. An account is a `manager`, a `trainer` or an
`admin`, and each role may do all that the one before it may. An account's *team* is the employees
whose `manager_id` it is, and an admin's is everyone. A field marked `?` may be left out.

| Route | Who | Fields, or what it does |
|-|-|-|
| `GET`, `POST /accounts` | admin | `name`, `role` |
| `POST`, `DELETE /accounts/:id/token` | admin | Replaces or revokes the account's token |
| `POST /sites`, `/jobs`, `/duties`, `/trainings` | admin | `name` |
| `POST /requirements` | admin | `training_id`, `renewal_months` (null for never), `job_id?`, `site_id?`, `duty_id?`. It applies to whoever meets all the conditions that it has |
| `POST /courses` | admin | `name`, `is_refresher`, `training_ids` |
| `DELETE` any of those six, by `/:id` | admin | Refused while it's in use |
| `GET` any of those six | anyone | Lists them |
| `POST /employees`, `PATCH /employees/:id` | admin | `name`, `job_id`, `site_id`, `duty_ids?`, `manager_id?`, `is_active?` |
| `POST /employees/:id/moves`, `DELETE /moves/:id` | admin | `day`, `job_id`, `site_id`, `duty_ids`. A person has at most one a day |
| `GET /employees`, `/employees/:id`, `/employees/:id/passes`, `/employees/:id/moves` | team, trainer | |
| `GET /employees/:id/training?by=` | team, trainer | All that they need on any day from today through `by` |
| `POST /passes`, `DELETE /passes/:id` | trainer | `employee_id`, `course_id`, `day` |
| `GET /classes` | anyone | Those from today on, with their `free_seats` |
| `POST /classes` | trainer | `course_id`, `day`, `capacity`, `site_id?` (none is open to every site) |
| `PATCH /classes/:id` | trainer | `day?`, `site_id?` (null opens it to every site), `capacity?` |
| `DELETE /classes/:id` | trainer | Cancels it with its places |
| `GET /gaps?by=` | team | Who is lacking now or will be by that day, most urgent first |
| `POST /proposals?by=` | team | Replaces the team's proposals. Replies with them, and with the gaps left `unplaced`, for `no_class` or `no_seat`, and the confirmed places that are `elsewhere` |
| `GET /places` | team | Their places from today on |
| `GET /classes/:id/places` | team, trainer | Who is in a class |
| `PUT`, `DELETE /classes/:id/places/:employee_id` | team | Confirms a proposal or books a free seat, or gives the place up |

`by` is a date, and is today if it's left out. `/employees`, `/gaps`, `/proposals` and `/places` also
take `site_id` and `manager_id`. A list has `items`, and if there are more, a `next` to send as
`?after=`. Adding something replies with its `id`, and is safe to retry with an `Idempotency-Key`.
An error is `{"error": …}`. A duplicate, a full class, or an id in a body that names nothing is 409.

A route that reads a query string refuses a name that it doesn't take, with 400 and that name in
`field`. `POST /proposals` refuses with 400 any body but an empty one or `{}`, and so does a `GET` of
gaps, of an employee's training or of places.

A `site_id` filter that names no site, or a `manager_id` that names no account, is 400 with that name
in `field`. But where the caller sees only their own team, any other `manager_id` is 403, whether or
not it exists.

## Rescheduling a class
A `PATCH` of a class is applied whole or not at all, and a field that's left out stays as it is. The
class keeps its id, its course and its places, which show the new day at once. But if the request has
`day` or `site_id`, it removes each proposal whose person won't be at the class's site on its day. A
class with no site suits everyone, and a confirmed place always stays. Nobody gets a new place, and no
pass changes. Later plans go by the new day and site, so ask for one to replace what no longer suits.

A `day` before today is 400, and so is a null `day` or `capacity`, or any other field. It's 409 if:
- the class's day is past, and the request has `day` or `site_id`. Its capacity can still be set.
- someone in the class has another place on the new day, even if either is only proposed. Their
  manager has to give one up first.
- the class has more places than the new capacity, or `site_id` names nothing.

The proposals that it removes don't count as a second class, or against the capacity.

## Places at the wrong site
A move or a rescheduling can leave a place in a class at a site where the person won't be on its day.
A plan removes its team's proposals like that, even in today's classes, and plans those gaps afresh.

A confirmed place stays and still closes its gap, since people do travel, but a plan lists it in
`elsewhere`. That has each one from today on, for everyone whom the plan was asked about, with or
without a gap and whatever `by` is. An entry has `employee_id`, `class_id` and `day`, and they're in
order of day and then employee.

## Moves and reports
A *post* is a job, a site and duties. A move gives someone a post from its day, which may be past,
until their next move. Before their first, they hold their original post. An employee's record and
the `site_id` filters go by today's post, and today is UTC's. A `PATCH` corrects today's post for all
the days that it covers, so to change a post from some day on, add a move. Adding or deleting a move
changes no place.

A refresher is judged by the period that the post on its own day demands, under today's requirements.
If that post doesn't demand the training, it goes by the period of the day being judged, or if a
demanded refresher rests on it, by that one's period. Say Ann passed the full course 50 months ago and
a refresher 30 months ago, both as a clerk who didn't need them, and another 10 months ago as a driver
(36 months). The first refresher is judged by 36 months, so the second counts, even if she's now a
warden (12 months).

Someone *lacks* a training on a day when that day's post demands it, and their latest pass that counts
doesn't cover the day, by that post's strictest period.

Each line of a report has `due_on`, the first day from today through `by` on which they lack it, and
is a gap just when that isn't null. Its `renewal_months`, `passed_on` and `lapses_on` are as they'd be
on `due_on`, or else on the last of those days that demands it.

| `status` | `due_on` |
|-|-|
| `missing` | Today, and no pass counts |
| `lapsed` | Today, and a pass has run out |
| `expiring` | Later, on `lapses_on` |
| `upcoming` | Later, on any other day, as when a move brings the training or a stricter period |
| `current` | Null |

## How places are chosen
A class *closes* a gap if, on the later of its day and `due_on`, the person would lack the training
without a pass in it, and wouldn't with one. It's *open* to them if it's at their site on its own day,
or at no site. Moves after `by` count for both. Below, and for order in reports, an `upcoming` gap
counts as lapsing on its `due_on`.

Gaps take turns: first those that are `missing`, then the earliest lapse, and among equals the person
with more gaps. Each gets the best open class that still has a seat:
1. One before the lapse (best of all, one whose pass lasts through `by`, by the line's period), else
   one by `by`, else a later one.
2. If the person is already lacking by then, only those at most 14 days after the earliest that they
   could be given.
3. Among those, the one that closes the most of that person's gaps.
4. Among those, the earliest.

A class more than 90 days before a gap's lapse is *too early* for it. That gap is no reason to propose
or keep a place in the class, and isn't counted in step 3. If all its classes are too early, it's
`no_class`. But a place that's booked by hand, or proposed for another gap, closes all that it can,
however early or late it is, and those gaps get a second place only for better timing (step 1).

A later choice can leave an earlier place with nothing to do, or needed only for a gap that's less
urgent than another that wants the seat. Such places are taken back, and the gaps take another round
of turns, until there are none.

Plans have two limits, which the owner has accepted:
- **A gap loses its early class when another gap needs a much later one that closes both with the same
  timing.** Say Ann has never had first aid or fire. First aid is on day 2, and fire is only taught
  with first aid, on day 300. With no `by`, she's proposed only day 300, and waits that long for both.
  A `by` between the two classes gets her the early one too.
- **A class can close a gap though its pass runs out before `by`.** Only the next renewal is planned.
  So with a distant `by`, someone can be lacking on `by` though they aren't `unplaced`.

This is greedy, so it may not close the greatest possible number of gaps. An urgent gap takes its
best class even if another would do, and that seat or day was a later gap's only way to avoid a
lapse.

## How long a plan takes
These are whole-company plans with 2,000 classes, on four cores that also ran Postgres. About half of
the time for 20,000 employees goes on saving the places.

| Employees | Trainings | Seats a class | `by` | Time |
|-|-|-|-|-|
| 2,000 | 20 | 8 | A year ahead | 3 s |
| 5,000 | 20 | 20 | Six months ahead | 2 s |
| 20,000 | 10 | 100 | Three months ahead | 2 s to 5 s |
| 20,000 | 10 | 100 | One to two years ahead | 7 s to 13 s |
| 20,000, with 600,000 passes and three moves each | 30 | Up to 30 | Up to a year ahead | 6 s |

`/healthz` stays 200 meanwhile, even on one core, and the server answers other requests. But a
booking, a change to a class, a leaver or another plan waits for a plan that's running.

**A plan has 30 s, and then it's 503 and changes nothing.** It can still reach that:
- If a company of some 5,000 or more has overlapping courses, and seats that are only about enough or
  somewhat too few. It can then take hundreds of rounds. The 20,000 above reached the limit with 70
  seats a class for 18 months ahead, though not with 50 or 90. The 5,000 can take 20 s or more with 18
  to 28 seats for a year or more ahead. A nearer `by`, or a plan for each site or team, is quicker.
- If it has several hundred thousand places to save, which takes about 4 s for each 100,000.

**The wait behind another plan counts toward the 30 s.** So a plan that would have finished alone can be
503, and has to be asked for again. Of four plans of 10 s that were sent at once, two were. A booking
behind them all can be 503 too.

## Other limits
The owner has accepted these.

Plans:
- **A confirmed place closes its gap however long it's postponed.** If its class goes from day 10 to day
  300, a plan with no `by` says nothing of it. A `by` of day 60 gets a class on day 12 too.
- **A class between two spells of a gap is never proposed.** If someone lacks a training now, doesn't need
  it from day 5, and does again from day 30, a class on day 20 doesn't close that gap.
- **A later `by` can propose the same renewal twice.** Someone who's confirmed in a class whose pass
  wouldn't last through `by` is also proposed one whose pass would, even if it's only days later.
- **A class that's been taken counts for nothing until its passes are recorded.** Until then, a plan may
  give the same people seats that others need.

Refreshers and posts:
- **Nobody is told that a refresher has become useless.** One that's put off until after the lapse keeps
  its seat, and can be confirmed and recorded. A plan does list the gap.
- **A stricter period can make old refreshers late,** so that the full course is needed again. That goes
  for a new requirement, and for a `PATCH` that adds a duty. A move that adds the duty avoids it.
- **A `PATCH` doesn't change later moves.** So a duty that it adds ends at a move that was entered earlier.

Trainers:
- **Proposals can stop a rescheduling or a cut in capacity.** The 409 doesn't say whose they are, and a
  trainer can't give up another team's place.
- **A trainer's `/gaps` has only their own team,** even with a `site_id`, though they can read anyone's
  training.

## What's proved, and what's tested
### Proved
These hold of the functions in src/core/, for whatever rows and dates they're given.

Reports:
- A person's list has exactly the trainings that their posts demand on any day from today through
  `by`, each once.
- They lack a training on a day just when that day's post demands it, and each pass that counts has
  run out by that post's strictest period. A full course always counts. A refresher counts only in
  the period of an earlier pass that counts, in the same training, by the rule above.
- `due_on` is the first of those days on which they lack it, and the status is as in the table. The
  period is that day's, or with no `due_on`, that of the last day that demands it. The dates are those
  of the latest pass that counts by that period.
- Their gaps are exactly the lines that have a `due_on`, most urgent first.
- If nothing changes, a report on the day `due_on` shows them `missing` or `lapsed`, with the same
  period and dates, and none on a day between now and then does.
- Whether a refresher counts doesn't depend on any later post, if the training was demanded on its day.

Plans, in the words of "How places are chosen". A gap *wants* a class that would close it, if none of
the person's other places closes it with timing as good. The class has to be after today, open to them,
on a day that they have free, and not too early for the gap.
- A class closes a gap just as that section says, provided that it isn't before today or before one of
  their passes. They may still be lacking on the day `by`.
- No class gets more people than its free seats, and nobody gets two classes on one day. Each place is
  after today, is at no site or where the person will be on its day, and closes a gap of theirs.
- No gap is left wanting a class that has a free seat.
- Each proposed place is *deserved*: one of the person's gaps would want the class if they didn't have
  it, and no gap in the same plan that's more urgent than that one is left wanting it.
- Each place was given in its turn, when no gap ahead of it could get one. It was then the best class
  left for its gap, by the four steps. That holds however many rounds the plan takes.
- A round takes back only places that aren't deserved. If the first round has none, it's the plan.
- The class that's chosen for a gap never leaves it open over 14 days longer than another that it could
  have had at its turn. That place may later be taken back (the first limit above).
- Each place's `closes` has just the gaps that its class closes. `unplaced` has just the gaps that no
  place closes, old or new.
- `no_class` means that no class after today, open to them and not too early, would close the gap.
  `no_seat` means that some would, but each is full or on a day when they have another.

**Whether a class counts as coming before the lapse is only tested.** The proofs about plans take that
answer on trust (`Standing.is_due_by`). So they don't by themselves show that a class in time is
preferred to a late one, or that the 14-day limit starts on the right day.

The proofs don't cover a call that panics or runs out of time or memory, and don't say that a plan
closes as many gaps as it could. That the rounds end is only tested, and so is which goes first of two
gaps or classes that tie. test/same_plans.py pins two whole plans for 20,000 employees.
src/core/model.tests compares 6,000 small plans, of one round or several, with a slow model. Half have
moves. src/core/report_model.tests compares 3,000 people's reports with one that goes day by day.

### Checked by the database at every commit
No class has more places than its capacity, nobody has two on one day, and every place has its class's
day.

### Only tested
- Reading the rows that those functions are given, such as moves, free seats and booked places, and
  saving and sending their answers. That includes today's post in records, filters and a `PATCH`,
  leaving out inactive employees, refusing a pass in the future, the order of people in `/gaps`, and
  that a plan's reply lists no gap twice. test/large_company.py (which needs Python and psql) checks
  the built server's report and plan for 5,000 employees against a plain model, and
  slow/twenty_thousand.sh does so for 20,000.
- Who may see and change what. src/main.tests calls every route as each role and team, and with a
  token that's withdrawn during the request. src/access.tests checks that a manager's replies don't
  depend on another team's passes, duties, moves or leavers, or on who has a seat. How full a class is
  isn't secret, and nor are gaps in ids.
- Refusing what would be misread. src/api.tests sends names, ids and bodies to each route that reads
  a query string.
- Rescheduling, and that it costs nobody a confirmed place. src/rescheduling.tests has that, with a
  database from before it, and test/large_class.py reschedules a class of 100,000 places, which takes
  a second or two.
- That a place at the wrong site is removed, or listed in `elsewhere`. src/wrong_sites.tests checks every
  place after drawn moves, reschedulings, bookings and plans, and test/many_places.py lists them among
  100,000.
- How long plans take. test/big_plans.py expects four hard ones within 20 s each. slow/drawn_companies.sh
  draws more, and has one reach the limit. test/stays_healthy.py asks `/healthz` during plans and a
  report, on four cores and on one.
- Requests that race. src/races.tests runs a booking against a plan, and each of them against a cut in
  capacity, a rescheduling and an employee who is leaving, and a plan against a move. Other tests race
  bookings with bookings, and plans with plans. test/slow_plan.py checks that none of those, or a
  change to a class, makes a slow plan start again, and that a waiting plan is refused if its token is
  revoked.
