// Where a person stands with each training that they need.
import json { Json }
import time { Date }
import ./needs { Months, Need, Post, Requirement }
import ./qualifications { Pass, Qualification }

// A pass in a course gives one of these for each training that the course satisfies.
pub data Credit { training_id: Int, pass: Pass }

pub data Standing { training_id: Int, renewal_months: Months?, held: Qualification? }

pub fn standing_with(need: Need, credits: [Credit]) -> Standing {
  claim result.training_id == need.training_id and result.renewal_months == need.renewal_months

  // Nobody is qualified without a full course in this very training, or for longer than the
  // renewal period after one of their passes in it.
  claim every day: Date {
    if not result.is_lacking_on(day) {
      (any credit in credits {
        credit.training_id == need.training_id and not credit.pass.is_refresher
      })
        and any credit in credits {
          credit.training_id == need.training_id
            and qualifications.is_within(day, credit.pass.day, need.renewal_months)
        }
    }
  }

  // They're qualified on just the days that their passes cover, so a late refresher adds nothing,
  // and no pass that counts is overlooked.
  claim every day: Date { result.is_lacking_on(day) == is_unmet(need, credits, day) }

  // The dates that are shown are those of the latest pass that counts.
  claim follows_from(result, credits)

  Need { training_id, renewal_months } = need
  passes = credits.filter(credit => credit.training_id == training_id).map(credit => credit.pass)
  Standing {
    training_id,
    renewal_months,
    held: qualifications.qualification_from(passes, renewal_months),
  }
}

pub fn Standing.is_lacking_on(self, day: Date) -> Bool {
  if @held is some(held) { not held.lasts_through(day) } else { true }
}

// Sorts the most urgent first: never having been qualified, and then the earliest lapse.
pub fn Standing.urgency(self) -> Int {
  held = @held else return Int.min_value()
  if held.lapses_on is some(day) { day.day_number() } else { Int.max_value() }
}

pub proof fn urgency_is_right(a: Standing, b: Standing) {
  claim (a.urgency() < b.urgency()) == is_more_urgent(a, b)
}

// Where a person stands with each training that they need, most urgent first.
pub fn standings_of(post: Post, requirements: [Requirement], credits: [Credit]) -> List<Standing> {
  claim if needs.needs_of(post, requirements) returns needed {
    is_permutation(result.map(each => need_of(each)), needed)
  }

  claim result.all_distinct(standing => standing.training_id)
  claim every standing in result { follows_from(standing, credits) }
  claim is_by_urgency(result)

  var found = needs.needs_of(post, requirements).map(need => standing_with(need, credits))
  found.sort_by(standing => (standing.urgency(), standing.training_id))
  found
}

// Like `standings_of`, with only those that they lack now or will by the day `by`.
pub fn gaps_of(
  post: Post,
  requirements: [Requirement],
  credits: [Credit],
  by: Date,
) -> List<Standing> {
  // No gap is hidden, and none is made up.
  claim if needs.needs_of(post, requirements) returns needed {
    every need: Need {
      result.any(gap => need_of(gap) == need) == (needed.has(need) and is_unmet(need, credits, by))
    }
  }

  claim result.all_distinct(gap => gap.training_id)
  claim every gap in result { follows_from(gap, credits) }
  claim is_by_urgency(result)

  var found = standings_of(post, requirements, credits)
  found.retain(standing => standing.is_lacking_on(by))
  found
}

pub type Status = missing | lapsed | expiring | current
pub Status is Json

pub fn Standing.status(self, today: Date, by: Date) -> Status {
  claim (result is :current) == not (@is_lacking_on(today) or @is_lacking_on(by))
  claim (result is :missing) == (@held is none)
  claim (result is :lapsed) == (@held?.lapses_on is some(day) and day <= today)
  claim (result is :expiring) == (@held?.lapses_on is some(day) and today < day <= by)

  if @held is none { return :missing }
  if @is_lacking_on(today) { return :lapsed }
  if @is_lacking_on(by) { :expiring } else { :current }
}

// ## The claims' terms

pub spec fn passes_in(training_id: Int, credits: [Credit]) -> [Pass] {
  credits.filter(credit => credit.training_id == training_id).map(credit => credit.pass)
}

pub spec fn is_unmet(need: Need, credits: [Credit], day: Date) -> Bool {
  not qualifications.covers(passes_in(need.training_id, credits), day, need.renewal_months)
}

pub spec fn follows_from(standing: Standing, credits: [Credit]) -> Bool {
  passes = passes_in(standing.training_id, credits)
  qualifications.is_latest(standing.held, passes, standing.renewal_months)
}

pub spec fn need_of(standing: Standing) -> Need {
  Need { training_id: standing.training_id, renewal_months: standing.renewal_months }
}

// Whether `a` was never qualified and `b` was, or else `a` lapses first.
pub spec fn is_more_urgent(a: Standing, b: Standing) -> Bool {
  theirs = b.held else return false
  own = a.held else return true
  day = own.lapses_on else return false
  if theirs.lapses_on is some(other) { day < other } else { true }
}

spec fn is_by_urgency(standings: [Standing]) -> Bool {
  every i in 0..standings.size {
    every j in 0..i { not is_more_urgent(standings[i], standings[j]) }
  }
}
