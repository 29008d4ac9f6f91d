// Whether a person's passes in one training qualify them, and until when.
import time { Date }
import ./needs { Demand, Months }
import ./timelines { Timeline }

pub data Pass { day: Date, is_refresher: Bool }

// `lapses_on` is the first day that it doesn't cover, or none if it's good for life.
pub data Qualification { passed_on: Date, lapses_on: Date? }

pub fn earned_on(day: Date, renewal: Months?) -> Qualification {
  claim result.passed_on == day
  claim every later: Date {
    result.lasts_through(later) == is_within(later, day, renewal)
  }

  // A lapse after the year 9999 is none too, since it's after every date.
  Qualification {
    passed_on: day,
    lapses_on: if renewal is some(months) { day.plus_months(months) } else { none },
  }
}

pub fn Qualification.lasts_through(self, day: Date) -> Bool {
  if @lapses_on is some(lapses_on) { day < lapses_on } else { true }
}

// What the latest pass that counts has earned, when it's judged by one renewal period.
pub data Cover { renewal_months: Months?, held: Qualification? }

pub fn Cover.is_lacking_on(self, day: Date) -> Bool {
  if @held is some(held) { not held.lasts_through(day) } else { true }
}

// The cover by each day's own period. It's none on the days when the training isn't demanded.
pub type Outlook = Timeline<Cover?>

// A full course always counts. A refresher has to come before the earlier qualification lapses, by
// the period of its own day. If it wasn't demanded then, it goes by the cover that's being
// `judged`.
pub fn Pass.counts_for(self, judged: Cover, outlook: Outlook) -> Bool {
  not @is_refresher or not (outlook.on(@day) else judged).is_lacking_on(@day)
}

// The passes may be in any order.
pub fn outlook_from(passes: [Pass], demand: Demand) -> Outlook {
  // Each day that demands the training has its own period, and the latest pass that counts by it.
  claim is_outlook(result, passes, demand)

  // Refreshers alone never qualify anyone, and a full course always does.
  claim every day: Date {
    if result.on(day) is some(cover) {
      (cover.held is none) == every pass in passes { pass.is_refresher }
    }
  }

  var outlook: Outlook = demand.needs.map(demanded => {
    demanded.map(need => Cover { renewal_months: need.renewal_months, held: none })
  })

  in_order = passes.sorted_by(each => each.day)
  for at, pass in in_order {
    invariant is_outlook(outlook, in_order[..at], demand)

    next = outlook.map(each => each.map(cover => with_pass(cover, pass, outlook)))
    prove every day: Date {
      is_cover_on(day, next.on(day), in_order[..at] + [pass], demand)
    } by {
      next_cover(in_order[..at], outlook, pass, demand, day)
    }

    outlook = next
  }

  prove every renewal: Months? {
    every pass in passes {
      counts(pass, in_order, demand, renewal) == counts(pass, passes, demand, renewal)
    }
  } by {
    order_is_ignored(pass, in_order, passes, demand, renewal)
  }

  prove every renewal: Months? {
    every pass in passes {
      if counts(pass, passes, demand, renewal) {
        any full in passes { not full.is_refresher }
      }
    }
  } by {
    rests_on_a_full_course(pass, passes, demand, renewal)
  }

  outlook
}

fn with_pass(cover: Cover, pass: Pass, outlook: Outlook) -> Cover {
  if not pass.counts_for(cover, outlook) { return cover }
  Cover { ..cover, held: earned_on(pass.day, cover.renewal_months) }
}

// ## The claims' terms

// Whether `day` comes before the renewal period that began on `start` has run out. In a month
// that's too short for the day of `start`, it runs out on the last day.
pub spec fn is_within(day: Date, start: Date, renewal: Months?) -> Bool {
  months = renewal else return true
  elapsed = (day.year - start.year) * 12 + day.month - start.month
  elapsed < months
    or (elapsed == months and day.day < min(start.day, time.days_in_month(day.year, day.month)))
}

// Whether a pass on `day` is in the period of an earlier one, or needn't be, because a full course
// was passed that day or since.
spec fn is_supported(day: Date, passes: [Pass], renewal: Months?) -> Bool {
  any other in passes {
    if other.day < day { is_within(day, other.day, renewal) } else { not other.is_refresher }
  }
}

// The period that judges a refresher on `day`, when the day being judged has the period `renewal`.
spec fn period_on(day: Date, demand: Demand, renewal: Months?) -> Months? {
  if demand.needs.on(day) is some(need) { need.renewal_months } else { renewal }
}

// The rule of SPEC.md: a refresher counts only in the period of an earlier pass that itself counts.
// That earlier pass is judged as it was on the refresher's day (see NOTES.md).
pub spec fn counts(pass: Pass, passes: [Pass], demand: Demand, renewal: Months?) -> Bool {
  decreases pass.day.year * 372 + pass.day.month * 31 + pass.day.day

  period = period_on(pass.day, demand, renewal)
  not pass.is_refresher or any earlier in passes {
    earlier.day < pass.day
      and is_within(pass.day, earlier.day, period)
      and counts(earlier, passes, demand, period)
  }
}

// Whether the training is demanded on `day`, and each pass that counts has run out by then.
pub spec fn lacks(passes: [Pass], demand: Demand, day: Date) -> Bool {
  need = demand.needs.on(day) else return false
  not any pass in passes {
    counts(pass, passes, demand, need.renewal_months)
      and is_within(day, pass.day, need.renewal_months)
  }
}

// Whether `cover` holds what the latest pass that counts has earned, or nothing if no pass counts.
pub spec fn is_latest(cover: Cover, passes: [Pass], demand: Demand) -> Bool {
  renewal = cover.renewal_months
  latest = cover.held else return every pass in passes { not counts(pass, passes, demand, renewal) }
  is_real = any pass in passes {
    pass.day == latest.passed_on and counts(pass, passes, demand, renewal)
  }

  is_last = every pass in passes {
    pass.day <= latest.passed_on or not counts(pass, passes, demand, renewal)
  }

  is_real and is_last and every day: Date {
    latest.lasts_through(day) == is_within(day, latest.passed_on, renewal)
  }
}

pub spec fn is_cover_on(day: Date, found: Cover?, passes: [Pass], demand: Demand) -> Bool {
  need = demand.needs.on(day) else return found is none
  found is some(cover)
    and cover.renewal_months == need.renewal_months
    and is_latest(cover, passes, demand)
}

pub spec fn is_outlook(outlook: Outlook, passes: [Pass], demand: Demand) -> Bool {
  every day: Date { is_cover_on(day, outlook.on(day), passes, demand) }
}

// ## Lemmas

// A move never changes whether an earlier refresher counted, if the training was demanded when it
// was taken. `before` and `after` may differ on any later day, and so may the period being judged.
pub proof fn later_move_changes_nothing(
  pass: Pass,
  passes: [Pass],
  before: Demand,
  after: Demand,
  renewal: Months?,
  new_renewal: Months?,
) {
  require every day: Date {
    if day <= pass.day { before.needs.on(day) == after.needs.on(day) }
  }

  require before.needs.on(pass.day) is not none or renewal == new_renewal
  claim counts(pass, passes, before, renewal) == counts(pass, passes, after, new_renewal)
  decreases pass.day.year * 372 + pass.day.month * 31 + pass.day.day

  spec period = period_on(pass.day, before, renewal)
  prove every earlier in passes {
    if earlier.day < pass.day {
      counts(earlier, passes, before, period) == counts(earlier, passes, after, period)
    }
  } by {
    later_move_changes_nothing(earlier, passes, before, after, period, period)
  }
}

// What `is_latest` comes to for someone whose passes are all judged by one period, as they are for
// someone with no moves.
pub proof fn one_period_has_no_break(cover: Cover, passes: [Pass], demand: Demand) {
  spec renewal = cover.renewal_months

  require is_latest(cover, passes, demand)
  require every pass in passes { period_on(pass.day, demand, renewal) == renewal }

  // There's no break in the refreshers that lead up to it from the last full course.
  claim if cover.held is some(held) {
    every pass in passes {
      if pass.day <= held.passed_on { is_supported(pass.day, passes, renewal) }
    }
  }

  // No pass is ignored, apart from a refresher that came too late.
  claim if cover.held is some(held) {
    every pass in passes {
      if pass.day > held.passed_on { pass.is_refresher and not held.lasts_through(pass.day) }
    }
  }

  prove every last in passes {
    every pass in passes {
      if pass.day <= last.day and counts(last, passes, demand, renewal) {
        is_supported(pass.day, passes, renewal)
      }
    }
  } by {
    chain_has_no_break(last, pass.day, passes, demand, renewal)
  }
}

proof fn chain_has_no_break(
  last: Pass,
  day: Date,
  passes: [Pass],
  demand: Demand,
  renewal: Months?,
) {
  require every pass in passes { period_on(pass.day, demand, renewal) == renewal }
  require passes.has(last) and day <= last.day and counts(last, passes, demand, renewal)
  claim is_supported(day, passes, renewal)
  decreases last.day.year * 372 + last.day.month * 31 + last.day.day

  prove every earlier in passes {
    if day <= earlier.day < last.day and counts(earlier, passes, demand, renewal) {
      is_supported(day, passes, renewal)
    }
  } by {
    chain_has_no_break(earlier, day, passes, demand, renewal)
  }
}

proof fn rests_on_a_full_course(pass: Pass, passes: [Pass], demand: Demand, renewal: Months?) {
  require passes.has(pass) and counts(pass, passes, demand, renewal)
  claim any full in passes { not full.is_refresher }
  decreases pass.day.year * 372 + pass.day.month * 31 + pass.day.day

  spec period = period_on(pass.day, demand, renewal)
  prove every earlier in passes {
    if earlier.day < pass.day and counts(earlier, passes, demand, period) {
      any full in passes { not full.is_refresher }
    }
  } by {
    rests_on_a_full_course(earlier, passes, demand, period)
  }
}

proof fn order_is_ignored(pass: Pass, a: [Pass], b: [Pass], demand: Demand, renewal: Months?) {
  require is_permutation(a, b)
  claim counts(pass, a, demand, renewal) == counts(pass, b, demand, renewal)
  decreases pass.day.year * 372 + pass.day.month * 31 + pass.day.day

  spec period = period_on(pass.day, demand, renewal)
  prove every earlier: Pass {
    if earlier.day < pass.day {
      counts(earlier, a, demand, period) == counts(earlier, b, demand, period)
    }
  } by {
    order_is_ignored(earlier, a, b, demand, period)
  }
}

// `with_pass` keeps a day's cover right.
proof fn next_cover(passes: [Pass], outlook: Outlook, new: Pass, demand: Demand, day: Date) {
  require is_outlook(outlook, passes, demand)
  require every pass in passes { pass.day <= new.day }
  claim if outlook.on(day) is some(cover) {
    is_cover_on(day, with_pass(cover, new, outlook), passes + [new], demand)
  } else {
    is_cover_on(day, none, passes + [new], demand)
  }

  prove is_cover_on(day, outlook.on(day), passes, demand)

  if outlook.on(day) is some(cover) {
    spec renewal = cover.renewal_months
    prove every pass in passes + [new] {
      counts(pass, passes + [new], demand, renewal) == counts(pass, passes, demand, renewal)
    } by {
      later_pass_changes_nothing(pass, passes, new, demand, renewal)
    }

    spec own = outlook.on(new.day) else cover
    prove is_cover_on(new.day, outlook.on(new.day), passes, demand)
    prove own.renewal_months == period_on(new.day, demand, renewal)
      and is_latest(own, passes, demand)
    prove if counts(new, passes, demand, renewal) { new.counts_for(cover, outlook) }

    // A refresher may rest on a pass of its own day, which has earned the same.
    prove if new.counts_for(cover, outlook) {
      any pass in passes + [new] {
        pass.day == new.day and counts(pass, passes, demand, renewal)
      }
    }
  }
}

// What the newest pass adds to the days that are covered.
pub proof fn one_more_pass(passes: [Pass], outlook: Outlook, new: Pass, demand: Demand) {
  require is_outlook(outlook, passes, demand)
  require every pass in passes { pass.day <= new.day }

  claim every day: Date {
    lacks(passes, demand, day) == (outlook.on(day) is some(cover) and cover.is_lacking_on(day))
  }

  claim every day: Date {
    lacks(passes + [new], demand, day)
      == (outlook.on(day) is some(cover)
        and cover.is_lacking_on(day)
        and not (new.counts_for(cover, outlook) and is_within(day, new.day, cover.renewal_months)))
  }

  prove every renewal: Months? {
    every pass in passes + [new] {
      counts(pass, passes + [new], demand, renewal) == counts(pass, passes, demand, renewal)
    }
  } by {
    later_pass_changes_nothing(pass, passes, new, demand, renewal)
  }
}

proof fn later_pass_changes_nothing(
  pass: Pass,
  passes: [Pass],
  new: Pass,
  demand: Demand,
  renewal: Months?,
) {
  require pass.day <= new.day
  claim counts(pass, passes + [new], demand, renewal) == counts(pass, passes, demand, renewal)
  decreases pass.day.year * 372 + pass.day.month * 31 + pass.day.day

  spec period = period_on(pass.day, demand, renewal)
  prove every earlier in passes {
    if earlier.day < pass.day {
      counts(earlier, passes + [new], demand, period) == counts(earlier, passes, demand, period)
    }
  } by {
    later_pass_changes_nothing(earlier, passes, new, demand, period)
  }
}
