// Whether a person's passes in one training qualify them, and until when.
import time { Date }
import ./needs { Months }

pub data Pass { day: Date, is_refresher: Bool }

// `lapses_on` is the first day that it doesn't cover, or none if it's good for life.
pub data Qualification { passed_on: Date, lapses_on: Date? }

pub fn earned_on(day: Date, renewal: Months?) -> Qualification {
  claim result.passed_on == day
  claim every later: Date {
    result.lasts_through(later) == is_within(later, day, renewal)
  }

  // A lapse after the year 9999 is none too, since it's after every date.
  Qualification {
    passed_on: day,
    lapses_on: if renewal is some(months) { day.plus_months(months) } else { none },
  }
}

pub fn Qualification.lasts_through(self, day: Date) -> Bool {
  if @lapses_on is some(lapses_on) { day < lapses_on } else { true }
}

// A full course always counts. A refresher has to come before the earlier qualification lapses.
pub fn Pass.counts_after(self, earlier: Qualification?) -> Bool {
  not @is_refresher or (earlier is some(held) and held.lasts_through(@day))
}

// Returns what the latest pass that counts has earned. The passes may be in any order.
pub fn qualification_from(passes: [Pass], renewal: Months?) -> Qualification? {
  // Refreshers alone never qualify anyone, and a full course always does.
  claim (result is none) == every pass in passes { pass.is_refresher }

  // It runs from the day of a real pass, for exactly the renewal period.
  claim if result is some(held) {
    any pass in passes { pass.day == held.passed_on } and every day: Date {
      held.lasts_through(day) == is_within(day, held.passed_on, renewal)
    }
  }

  // There's no break in the refreshers that lead up to it from the last full course.
  claim if result is some(held) {
    every pass in passes {
      if pass.day <= held.passed_on { is_supported(pass.day, passes, renewal) }
    }
  }

  // No pass is ignored, apart from a refresher that came too late.
  claim if result is some(held) {
    every pass in passes {
      if pass.day > held.passed_on { pass.is_refresher and not held.lasts_through(pass.day) }
    }
  }

  // It's from the latest of the passes that count.
  claim is_latest(result, passes, renewal)

  var held: Qualification? = none
  in_order = passes.sorted_by(each => each.day)
  for at, pass in in_order {
    invariant (held is none) == every seen in in_order[..at] { seen.is_refresher }
    invariant if held is some(latest) {
      every seen in in_order[..at] {
        if seen.day > latest.passed_on { seen.is_refresher and not latest.lasts_through(seen.day) }
      }
    }

    invariant if held is some(latest) {
      latest == earned_on(latest.passed_on, renewal) and any seen in in_order[..at] {
        seen.day == latest.passed_on and counts(seen, passes, renewal)
      }
    }

    invariant every seen in in_order[..at] {
      if counts(seen, passes, renewal) { held is some(latest) and seen.day <= latest.passed_on }
    }

    if pass.counts_after(held) { held = earned_on(pass.day, renewal) }
  }

  held
}

// ## The claims' terms

// Whether `day` comes before the renewal period that began on `start` has run out. In a month
// that's too short for the day of `start`, it runs out on the last day.
pub spec fn is_within(day: Date, start: Date, renewal: Months?) -> Bool {
  months = renewal else return true
  elapsed = (day.year - start.year) * 12 + day.month - start.month
  elapsed < months
    or (elapsed == months and day.day < min(start.day, time.days_in_month(day.year, day.month)))
}

// Whether a pass on `day` is in the period of an earlier one, or needn't be, because a full course
// was passed that day or since.
spec fn is_supported(day: Date, passes: [Pass], renewal: Months?) -> Bool {
  any other in passes {
    if other.day < day { is_within(day, other.day, renewal) } else { not other.is_refresher }
  }
}

// The rule of SPEC.md: a refresher counts only in the period of an earlier pass that itself counts.
pub spec fn counts(pass: Pass, passes: [Pass], renewal: Months?) -> Bool {
  decreases pass.day.year * 372 + pass.day.month * 31 + pass.day.day

  not pass.is_refresher or any earlier in passes {
    earlier.day < pass.day
      and is_within(pass.day, earlier.day, renewal)
      and counts(earlier, passes, renewal)
  }
}

// Whether some pass that counts hasn't run out by `day`.
pub spec fn covers(passes: [Pass], day: Date, renewal: Months?) -> Bool {
  any pass in passes {
    counts(pass, passes, renewal) and is_within(day, pass.day, renewal)
  }
}

// Whether `held` is what the latest pass that counts has earned, or is none if no pass counts.
pub spec fn is_latest(held: Qualification?, passes: [Pass], renewal: Months?) -> Bool {
  latest = held else return every pass in passes { not counts(pass, passes, renewal) }
  is_real = any pass in passes {
    pass.day == latest.passed_on and counts(pass, passes, renewal)
  }

  is_last = every pass in passes {
    pass.day <= latest.passed_on or not counts(pass, passes, renewal)
  }

  is_real and is_last and every day: Date {
    latest.lasts_through(day) == is_within(day, latest.passed_on, renewal)
  }
}

// ## Lemmas

// What the newest pass adds to the days that are covered.
pub proof fn one_more_pass(passes: [Pass], held: Qualification?, new: Pass, renewal: Months?) {
  require is_latest(held, passes, renewal)
  require every pass in passes { pass.day <= new.day }

  claim every day: Date {
    covers(passes, day, renewal) == (held is some(own) and own.lasts_through(day))
  }

  claim every day: Date {
    covers(passes + [new], day, renewal)
      == (covers(passes, day, renewal)
        or (new.counts_after(held) and is_within(day, new.day, renewal)))
  }

  prove every pass in passes + [new] {
    counts(pass, passes + [new], renewal) == counts(pass, passes, renewal)
  } by {
    later_pass_changes_nothing(pass, passes, new, renewal)
  }
}

proof fn later_pass_changes_nothing(pass: Pass, passes: [Pass], new: Pass, renewal: Months?) {
  require pass.day <= new.day
  claim counts(pass, passes + [new], renewal) == counts(pass, passes, renewal)
  decreases pass.day.year * 372 + pass.day.month * 31 + pass.day.day

  prove every earlier in passes {
    if earlier.day < pass.day {
      counts(earlier, passes + [new], renewal) == counts(earlier, passes, renewal)
    }
  } by {
    later_pass_changes_nothing(earlier, passes, new, renewal)
  }
}
