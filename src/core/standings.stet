// Where a person stands with each training that they need.
import json { Json }
import time { Date }
import ./needs { Demand, Months, Post, Requirement }
import ./qualifications { Cover, Outlook, Pass, Qualification }
import ./timelines { Timeline }

// A pass in a course gives one of these for each training that the course satisfies.
pub data Credit { training_id: Int, pass: Pass }

pub type Status = missing | lapsed | expiring | upcoming | current
pub Status is Json

// One line of a report, about the days from today through `by`. `due_on` is the first of those on
// which the person lacks the training. The period and `held` are as they'd be on that day, or if
// there's none, on the last that demands it.
pub data Standing {
  training_id: Int,
  status: Status,
  due_on: Date?,
  renewal_months: Months?,
  held: Qualification?,
  outlook: Outlook,  // A plan needs this for its classes' days, which may be after `by`.
}

fn outlook_for(demand: Demand, credits: [Credit]) -> Outlook {
  claim qualifications.is_outlook(result, passes_in(demand.training_id, credits), demand)

  // Nobody is qualified without a full course in this very training, or for longer than that day's
  // renewal period after one of their passes in it.
  claim every day: Date {
    if result.on(day) is some(cover) and not cover.is_lacking_on(day) {
      (any credit in credits {
        credit.training_id == demand.training_id and not credit.pass.is_refresher
      })
        and any credit in credits {
          credit.training_id == demand.training_id
            and qualifications.is_within(day, credit.pass.day, cover.renewal_months)
        }
    }
  }

  // They're qualified on just the days that their passes cover, so a late refresher adds nothing,
  // and no pass that counts is overlooked.
  claim every day: Date {
    (result.on(day) is some(cover) and cover.is_lacking_on(day)) == is_unmet(demand, credits, day)
  }

  own = credits.filter(credit => credit.training_id == demand.training_id)
  qualifications.outlook_from(own.map(credit => credit.pass), demand)
}

// Returns none if the training isn't demanded on any day from today through `by`.
pub fn standing_with(demand: Demand, credits: [Credit], today: Date, by: Date) -> Standing? {
  require today <= by
  claim (result is not none) == is_demanded(demand, today, by)
  claim if result is some(standing) { is_line(standing, demand, credits, today, by) }

  outlook = outlook_for(demand, credits)
  due_on = first_day_lacking(outlook, today, by)
  cover = try if due_on is some(day) { outlook.on(day) } else { last_cover(outlook, today, by) }
  Standing {
    training_id: demand.training_id,
    status: status_of(cover.held, due_on, today),
    due_on,
    renewal_months: cover.renewal_months,
    held: cover.held,
    outlook,
  }
}

fn is_lacking(outlook: Outlook, day: Date) -> Bool {
  outlook.on(day) is some(cover) and cover.is_lacking_on(day)
}

fn first_day_lacking(outlook: Outlook, today: Date, by: Date) -> Date? {
  require today <= by
  claim if result is some(due_on) { today <= due_on <= by and is_lacking(outlook, due_on) }
  claim every day: Date {
    if today <= day <= by and is_lacking(outlook, day) { result is some(due_on) and due_on <= day }
  }

  // Someone can only begin to lack it when a post begins, or when a pass runs out.
  starts = outlook.starts(today, by)
  lapses = starts.filter_map(start => outlook.on(start)?.held?.lapses_on)
  prove every day: Date {
    every start in starts {
      if outlook.is_steady(start, day) and is_lacking(outlook, day) {
        is_lacking(outlook, start)
          or any lapse in lapses { start < lapse <= day and is_lacking(outlook, lapse) }
      }
    }
  } by {
    prove outlook.on(start) == outlook.on(day)
    if outlook.on(start)?.held?.lapses_on is some(lapse) and lapse > start {
      prove lapses.has(lapse) and outlook.on(lapse) == outlook.on(day)
    }
  }

  (starts + lapses).filter(day => today <= day <= by and is_lacking(outlook, day)).min()
}

// Returns the cover on the last day from today through `by` that has one.
fn last_cover(outlook: Outlook, today: Date, by: Date) -> Cover? {
  require today <= by
  claim (result is none) == every day: Date {
    if today <= day <= by { outlook.on(day) is none }
  }

  claim every day: Date {
    if today <= day <= by and outlook.on(day) is not none {
      result == outlook.on(day)
        or any later: Date { day < later <= by and outlook.on(later) is not none }
    }
  }

  outlook.on(try outlook.starts(today, by).filter(start => outlook.on(start) is not none).max())
}

fn status_of(held: Qualification?, due_on: Date?, today: Date) -> Status {
  day = due_on else return :current
  if day == today {
    return if held is none { :missing } else { :lapsed }
  }

  if held?.lapses_on == day { :expiring } else { :upcoming }
}

// A plan times each gap by this, even one that a later move ends.
pub fn Standing.is_due_by(self, day: Date) -> Bool { @due_on is some(due_on) and due_on <= day }

// Sorts the most urgent first: what's missing today, and then the earliest lapse. An upcoming gap
// counts as lapsing when it's due.
pub fn Standing.urgency(self) -> Int {
  if @status is :missing { return Int.min_value() }
  lapse = if @status is :upcoming { @due_on } else { @held?.lapses_on }
  if lapse is some(day) { day.day_number() } else { Int.max_value() }
}

pub proof fn urgency_is_right(a: Standing, b: Standing) {
  claim (a.urgency() < b.urgency()) == is_more_urgent(a, b)
}

// Where a person stands with each training that they need on any day from today through `by`, most
// urgent first.
pub fn standings_of(
  posts: Timeline<Post>,
  requirements: [Requirement],
  credits: [Credit],
  today: Date,
  by: Date,
) -> List<Standing> {
  require today <= by

  // Whatever is demanded is listed.
  claim if needs.demands_of(posts, requirements) returns demanded {
    every demand in demanded {
      if is_demanded(demand, today, by) {
        any standing in result { is_line(standing, demand, credits, today, by) }
      }
    }
  }

  // Nothing else is.
  claim if needs.demands_of(posts, requirements) returns demanded {
    every standing in result {
      any demand in demanded { is_line(standing, demand, credits, today, by) }
    }
  }

  claim result.all_distinct(standing => standing.training_id)
  claim is_by_urgency(result)

  demanded = needs.demands_of(posts, requirements)
  var found = List<Standing>()
  for at, demand in demanded {
    invariant found.all_distinct(standing => standing.training_id)
    invariant every standing in found {
      any seen in demanded[..at] { is_line(standing, seen, credits, today, by) }
    }

    if standing_with(demand, credits, today, by) is some(standing) { found.push(standing) }
  }

  found.sort_by(standing => (standing.urgency(), standing.training_id))
  found
}

// Like `standings_of`, with only those that they lack on some day from today through `by`.
pub fn gaps_of(
  posts: Timeline<Post>,
  requirements: [Requirement],
  credits: [Credit],
  today: Date,
  by: Date,
) -> List<Standing> {
  require today <= by

  // No gap is hidden, and none is made up.
  claim if standings_of(posts, requirements, credits, today, by) returns listed {
    result == listed.filter(standing => standing.due_on is not none)
  }

  claim result.all_distinct(gap => gap.training_id)
  claim is_by_urgency(result)

  var found = standings_of(posts, requirements, credits, today, by)
  found.retain(standing => standing.due_on is not none)
  found
}

// What a report says of a later day is what it will say when that day comes. So `due_on` is the
// first day on which the person will be shown as lacking, and they'll be shown the same dates.
pub proof fn reports_come_true(
  demand: Demand,
  credits: [Credit],
  today: Date,
  by: Date,
  day: Date,
) {
  require today <= day <= by

  claim if standing_with(demand, credits, today, by) returns forecast {
    if standing_with(demand, credits, day, day) returns then {
      if forecast is some(line) and line.due_on is some(due_on) and due_on <= day {
        if due_on == day {
          then is some(shown)
            and shown.status is :missing | :lapsed
            and shown.renewal_months == line.renewal_months
            and shown.held == line.held
        }
      } else {
        if then is some(shown) { shown.status is :current }
      }
    }
  }
}

// ## The claims' terms

pub spec fn passes_in(training_id: Int, credits: [Credit]) -> [Pass] {
  credits.filter(credit => credit.training_id == training_id).map(credit => credit.pass)
}

pub spec fn is_unmet(demand: Demand, credits: [Credit], day: Date) -> Bool {
  qualifications.lacks(passes_in(demand.training_id, credits), demand, day)
}

spec fn is_demanded(demand: Demand, first: Date, last: Date) -> Bool {
  any day: Date { first <= day <= last and demand.needs.on(day) is not none }
}

// Whether it's the right line for this training, in a report on the days from today through `by`.
pub spec fn is_line(
  standing: Standing,
  demand: Demand,
  credits: [Credit],
  today: Date,
  by: Date,
) -> Bool {
  is_never_lacking_sooner = every day: Date {
    if today <= day <= by and is_unmet(demand, credits, day) {
      standing.due_on is some(due_on) and due_on <= day
    }
  }

  has_its_dates = if standing.due_on is some(due_on) {
    today <= due_on <= by
      and is_unmet(demand, credits, due_on)
      and is_as_on(due_on, standing, demand, credits)
  } else {
    every day: Date {
      if is_last_demanded(day, demand, today, by) { is_as_on(day, standing, demand, credits) }
    }
  }

  standing.training_id == demand.training_id
    and is_demanded(demand, today, by)
    and is_never_lacking_sooner
    and has_its_dates
    and has_its_status(standing, today)
    and qualifications.is_outlook(standing.outlook, passes_in(demand.training_id, credits), demand)
}

spec fn is_last_demanded(day: Date, demand: Demand, today: Date, by: Date) -> Bool {
  today <= day <= by and demand.needs.on(day) is not none and every later: Date {
    if day < later <= by { demand.needs.on(later) is none }
  }
}

// Whether it has that day's period, and the dates of the latest pass that counts by that period.
spec fn is_as_on(day: Date, standing: Standing, demand: Demand, credits: [Credit]) -> Bool {
  cover = Cover { renewal_months: standing.renewal_months, held: standing.held }
  qualifications.is_cover_on(day, cover, passes_in(demand.training_id, credits), demand)
}

spec fn has_its_status(standing: Standing, today: Date) -> Bool {
  Standing { due_on, held, .. } = standing
  is_due_later = due_on is some(day) and day > today
  match standing.status {
    :current => due_on is none
    :missing => due_on == today and held is none
    :lapsed => due_on == today and held?.lapses_on is some(lapse) and lapse <= today
    :expiring => is_due_later and due_on == held?.lapses_on
    :upcoming => is_due_later and due_on != held?.lapses_on
  }
}

spec fn lapse_of(standing: Standing) -> Date? {
  if standing.status is :upcoming { standing.due_on } else { standing.held?.lapses_on }
}

// Whether `a` is missing and `b` isn't, or else `a` lapses first.
pub spec fn is_more_urgent(a: Standing, b: Standing) -> Bool {
  if b.status is :missing { return false }
  if a.status is :missing { return true }
  day = lapse_of(a) else return false
  if lapse_of(b) is some(other) { day < other } else { true }
}

spec fn is_by_urgency(standings: [Standing]) -> Bool {
  every i in 0..standings.size {
    every j in 0..i { not is_more_urgent(standings[i], standings[j]) }
  }
}
