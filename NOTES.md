# Notes

## Open questions
- **Which renewal period judges an old refresher?** The one that applies to the employee today. So
  a new duty with a stricter period can make an old refresher late, and call for the full course,
  and dropping the duty makes it count again. The other reading needs a history of everyone's jobs.
- **Whose day is "today"?** UTC's. Sites have no time zone, so east of UTC a trainer may have to
  wait some hours to record a morning's passes.
- **Does a proposal hold its seat?** Yes, or two managers could each be offered the last one. So the
  team that asks first gets it, until an administrator asks for the whole company.

## Rules that must always hold
1. Everything that my job, site and duties demand is listed, once, with the strictest renewal
   period, and nothing else is.
2. Nobody is shown as qualified on a day that their passes don't cover.
3. A refresher counts only if it was taken before the earlier qualification lapsed.
4. A class never has more places, proposed and confirmed together, than its capacity.
5. Nobody is proposed a class that wouldn't close a gap of theirs, or two classes on one day.
6. A manager sees and changes only their own team, and only trainers and administrators record
   passes.
