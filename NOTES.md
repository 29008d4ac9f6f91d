# Notes

## Open questions
- **Should a gap keep its early class when another gap's much later one would close it too?** It
  doesn't, since a gap gets a second place only for better timing. Say Ann has never had first aid or
  fire, first aid is on day 2, and fire is only taught with first aid, on day 300. With no `by` the two
  have the same timing, so day 2 is chosen and then taken back, and she waits 300 days for both. A `by`
  between the two days gets her both. The other way is to count a wait that's over 14 days shorter as
  better timing, which uses a second seat.
- **Does a class close a gap if its pass runs out before `by`?** Yes, if it puts the lapse off at
  all. So with a `by` more than a period away, someone can still be lacking on `by` though they aren't
  `unplaced`. The other way is to list them as unplaced, or to plan several renewals.

## Rules that must always hold
1. Everything that my job, site and duties demand is listed, once, with the strictest renewal
   period, and nothing else is.
2. Nobody is shown as qualified on a day that their passes don't cover.
3. A refresher counts only if it was taken before the earlier qualification lapsed.
4. A class never has more places, proposed and confirmed together, than its capacity.
5. Every proposed place is needed for a gap that it isn't too early for: it does something for that
   gap that the person's other places don't. A class is *too early* for a gap if it's more than 90 days
   before the lapse. Nobody is proposed two classes on one day.
6. A manager sees and changes only their own team, and only trainers and administrators record
   passes.
7. No gap is left while a free seat would close it, or while the same plan gives that seat to a less
   urgent gap. This leaves out the classes that are too early for it, and no others.
8. A plan says truly which gaps each place closes, which are left, and why.
9. Once a token is revoked or replaced, no request that was sent with it can start its work.
10. The class chosen for a gap never leaves it open over 14 days longer than another that was
    available at its turn.
11. Each place in a finished plan was given in its turn, and was then the best left for its gap,
    however many rounds the plan took.
12. A request that's refused changes nothing, and no part of my question about gaps or proposals is
    silently ignored.

## Other rules
The owner has decided these:
- Today is UTC's. East of UTC, a trainer may have to wait some hours to record a morning's passes.
- A proposal holds its seat. So the team that asks first gets it, until an administrator asks for the
  whole company.
- An urgent gap isn't moved to a later class to make room for another.
- Today's renewal period judges old refreshers. A new duty with a stricter period can make one late,
  and dropping the duty makes it count again.
- Waiting behind a plan is acceptable. A change to a class or a place waits for any plan that's
  running, and so does a leaver. If more than about 14 are waiting on one server (`SQL_POOL` less two),
  its other requests wait too.
- A 503 is acceptable for some of a great many plans that are asked for at once, and for a slow upload
  whose token was revoked meanwhile.

The rest:
- A pass on 1 March with a period of 12 months covers the end of next February, and lapses on
  1 March. If that month is too short for the day, it lapses on the month's last day.
- A late refresher is recorded, but ignored. It counts if a pass that bridges the break is recorded
  later.
- A pass can't be dated in the future, and a class or a `by` can't be in the past.
- A place doesn't close a gap in the report. Only a recorded pass does.
- A refresher is proposed only on the strength of recorded passes, never of another planned class.
- A place that's booked by hand, or proposed for another gap, closes a gap however early or late it
  is. The gap gets a second only if that one's timing is better, as when it prevents a lapse that the
  first wouldn't. Only the next renewal is planned, however far off `by` is.
- Today's classes aren't proposed, but places in them are kept and can still be booked.
- Proposals stay as they are until someone asks again, even if a pass, a job or a site changes. One
  that was given up may then come back.
- A booking by hand may be at any site and in any course, whether or not it closes a gap.
- A past class can still be canceled, and a past place given up. Neither changes any pass.
- A course can't be changed, and a class can't be moved. To change a requirement, add the new one
  and delete the old.
- An inactive employee keeps their passes, loses their places from today on, and is in no report of
  gaps or plan.
- A team is a manager's direct reports only.
- Revoking a token doesn't wait for a transaction that has already begun, so a plan may still finish.
- `ADMIN_TOKEN` can only be revoked by changing the setting.
- A route that reads no query string ignores one. A body over 64 KiB is 413 on any route.
- A name has at most 200 characters, a renewal period 1,200 months, and a class 100,000 seats.
