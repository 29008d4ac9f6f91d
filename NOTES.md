# Notes

## Open questions
- **Which renewal period judges an old refresher?** The one that applies to the employee today. So
  a new duty with a stricter period can make an old refresher late, and call for the full course,
  and dropping the duty makes it count again: someone who was `lapsed` is then `current`, with no
  new pass. The other reading needs a history of everyone's jobs.
- **Whose day is "today"?** UTC's. Sites have no time zone, so east of UTC a trainer may have to
  wait some hours to record a morning's passes.
- **Does a proposal hold its seat?** Yes, or two managers could each be offered the last one. So the
  team that asks first gets it, until an administrator asks for the whole company. With a distant
  `by`, a manager can hold a seat for someone who passed last week, ahead of another team's person who
  was never qualified. Proposals could expire, or give way to more urgent gaps, but a manager could
  then lose one before confirming it.
- **Should an urgent gap take a later class, so that another can be closed?** It doesn't. If Ann
  lacks first aid (taught on the 10th and the 11th) and fire (only on the 10th), she may get first aid
  on the 10th and `no_seat` for fire. She may also take the only seat that would stop Bo lapsing.
  Moving her would close more gaps, but leave the most urgent one open for longer.
- **How long is it worth waiting for a course that closes more gaps?** There's no limit among
  classes with the same timing, and with no `by`, all have the same timing for someone who's lacking
  now. So one course years away beats two this week. The other way is to favor it only within some
  number of days, which the owner would have to choose.
- **Does a class close a gap if its pass runs out before `by`?** Yes, if it puts the lapse off at
  all, and the earliest such class is chosen. So with a `by` more than a period away, someone who
  passed yesterday can be sent again tomorrow, and still be lacking on `by` though they aren't
  `unplaced`. The other way is to list them as unplaced, or to plan several renewals.

## Rules that must always hold
1. Everything that my job, site and duties demand is listed, once, with the strictest renewal
   period, and nothing else is.
2. Nobody is shown as qualified on a day that their passes don't cover.
3. A refresher counts only if it was taken before the earlier qualification lapsed.
4. A class never has more places, proposed and confirmed together, than its capacity.
5. Nobody is proposed a class that does nothing for their gaps that their other places don't, or two
   classes on one day.
6. A manager sees and changes only their own team, and only trainers and administrators record
   passes.
7. No gap is left while a free seat would close it, or while the same plan gives that seat to a less
   urgent gap.
8. A plan says truly which gaps each place closes, which are left, and why.
9. Once a token is revoked or replaced, no request that was sent with it can start its work.

## Other rules
- A pass on 1 March with a period of 12 months covers the end of next February, and lapses on
  1 March. If that month is too short for the day, it lapses on the month's last day.
- A late refresher is recorded, but ignored. It counts if a pass that bridges the break is recorded
  later.
- A pass can't be dated in the future, and a class or a `by` can't be in the past.
- A place doesn't close a gap in the report. Only a recorded pass does.
- A refresher is proposed only on the strength of recorded passes, never of another planned class.
- A gap that has a place gets a second only if that one's timing is better, as when it prevents a
  lapse that the first wouldn't. Only the next renewal is planned, however far off `by` is.
- Today's classes aren't proposed, but places in them are kept and can still be booked.
- Proposals stay as they are until someone asks again, even if a pass, a job or a site changes. One
  that was given up may then come back.
- A change to a class or a place waits for any plan that's running, and so does a leaver. If more
  than about 14 are waiting on one server (`SQL_POOL` less two), its other requests wait too.
- A booking by hand may be at any site and in any course, whether or not it closes a gap.
- A past class can still be canceled, and a past place given up. Neither changes any pass.
- A course can't be changed, and a class can't be moved. To change a requirement, add the new one
  and delete the old.
- An inactive employee keeps their passes, loses their places from today on, and is in no report of
  gaps or plan.
- A team is a manager's direct reports only.
- Revoking a token doesn't wait for a transaction that has already begun, so a plan may still finish.
- `ADMIN_TOKEN` can only be revoked by changing the setting.
- A name has at most 200 characters, a renewal period 1,200 months, and a class 100,000 seats.
