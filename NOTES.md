# Notes

## Open questions
- **Should a plan that needs hundreds of rounds settle for less?** No, since making plans faster mustn't
  change anyone's place. So a large company whose seats are only about enough can still get 503 for a
  distant `by` (README.md). The other way is to stop after some rounds, which would break rules 5 and 7.

## Rules that must always hold
1. Everything that my posts demand on any day from today through `by` is listed, once, and nothing
   else is. Its renewal period is the strictest of my post on `due_on`, or with no `due_on`, on the
   last of those days that demands it.
2. Nobody is shown as qualified on a day that their passes don't cover.
3. A refresher counts only if it was taken before the earlier qualification lapsed, by the period
   that the post held on its own day demands. If that post doesn't demand the training, it goes by the
   period of the day being judged.
4. A class never has more places, proposed and confirmed together, than its capacity.
5. Every proposed place is needed for a gap that it isn't too early for: it does something for that
   gap that the person's other places don't. A class is *too early* for a gap if it's more than 90 days
   before the lapse, and an `upcoming` gap lapses on its `due_on`. Nobody is proposed two classes on
   one day.
6. A manager sees and changes only their own team, and only trainers and administrators record
   passes.
7. No gap is left while a free seat would close it, or while the same plan gives that seat to a less
   urgent gap. This leaves out the classes that are too early for it, and no others.
8. A plan says truly which gaps each place closes, which are left, and why.
9. Once a token is revoked or replaced, no request that was sent with it can start its work.
10. The class chosen for a gap never leaves it open over 14 days longer than another that was
    available at its turn.
11. Each place in a finished plan was given in its turn, and was then the best left for its gap,
    however many rounds the plan took.
12. A request that's refused changes nothing, and no part of my question about gaps or proposals is
    silently ignored. A filter that names nothing, or a team that I may not see, is refused.
13. What a report says of a later day is what it will say when that day comes, if nothing is changed
    meanwhile: `due_on` is the first day on which the person will be shown as lacking.
14. A move never changes whether an earlier refresher counted, if the training was demanded when it
    was taken.
15. Nobody is proposed a class at a site where they won't be on its day.
16. Rescheduling a class never costs anyone a confirmed place, and leaves no proposal in that class
    for someone who won't be at its site.
17. Every place shows its class's day, even if the class is rescheduled during a booking or a plan.
18. A plan never counts on a place at the wrong site without listing it in `elsewhere`.
19. `/healthz` stays 200 during a plan, and answers within 2 s, even on one core.

## Other rules
The owner has decided these:
- Today is UTC's. East of UTC, a trainer may have to wait some hours to record a morning's passes.
- A proposal holds its seat. So the team that asks first gets it, until an administrator asks for the
  whole company.
- An urgent gap isn't moved to a later class to make room for another.
- A gap doesn't keep its early class when another gap's much later one closes it with the same timing.
- A class can close a gap though its pass runs out before `by`.
- Waiting behind a plan is acceptable. A change to a class or a place waits for any plan that's
  running, and so does a leaver. If more than about 14 are waiting on one server (`SQL_POOL` less two),
  its other requests wait too.
- A request has 30 s, including its wait behind plans, since bookings wait too. So a 503 is acceptable
  when even two long plans are asked for at once, and for a slow upload whose token was revoked
  meanwhile.
- A refresher that wasn't demanded is judged by the period of the demanded one that rests on it. So in
  rule 3, "the day being judged" is then the demanded one's day.
- Rescheduling is refused if it would give someone two classes on one day, even if either is only
  proposed, unless the proposal in that class is being removed for its site.
- A confirmed place still closes its gap at the wrong site, and after a long postponement.
- A class between two spells of a gap isn't proposed.
- A distant `by` may propose a second class for one renewal.
- A class that's been taken counts for nothing until its passes are recorded.
- Nobody is warned of a refresher that has become too late.
- A stricter requirement, or a `PATCH` that adds a duty, can make earlier refreshers late.
- A duty that a `PATCH` adds ends at a move that was entered earlier.
- Proposals at the right site can stop a trainer from shrinking a class.
- A trainer's reports and plans cover only their own team.

The rest:
- A pass on 1 March with a period of 12 months covers the end of next February, and lapses on
  1 March. If that month is too short for the day, it lapses on the month's last day.
- A late refresher is recorded, but ignored. It counts if a pass that bridges the break is recorded
  later.
- A pass can't be dated in the future, and a class or a `by` can't be in the past.
- A place doesn't close a gap in the report. Only a recorded pass does.
- A refresher is proposed only on the strength of recorded passes, never of another planned class.
- A place that's booked by hand, or proposed for another gap, closes a gap however early or late it
  is. The gap gets a second only if that one's timing is better, as when it prevents a lapse that the
  first wouldn't. Only the next renewal is planned, however far off `by` is.
- Today's classes aren't proposed, but they can still be booked. A plan keeps a proposal in one,
  unless it's at the wrong site.
- Proposals stay as they are until someone asks again, even if a pass, a post or a move changes. One
  that was given up may then come back.
- A class's `PATCH` that has `day` or `site_id` removes its proposals at the wrong site even if those
  fields don't change. One that has only `capacity` removes none.
- A person's list is in order of lapse. So a `current` training that stops being demanded before it
  lapses can come ahead of a gap.
- A training that's lacked, then not, and then lacked again by `by` is one gap, due on the first day.
  A class in either spell closes it.
- A booking by hand may be at any site and in any course, whether or not it closes a gap.
- A past class can still be canceled, and a past place given up. Neither changes any pass.
- A course can't be changed. To change a requirement, add the new one and delete the old.
- An inactive employee keeps their passes and moves, and can be given more. They lose their places
  from today on, and are in no report of gaps or plan.
- A team is a manager's direct reports only.
- Revoking a token doesn't wait for a transaction that has already begun, so a plan may still finish.
- `ADMIN_TOKEN` can only be revoked by changing the setting.
- A route that reads no query string ignores one. A body over 64 KiB is 413 on any route.
- A name has at most 200 characters, a renewal period 1,200 months, and a class 100,000 seats.
