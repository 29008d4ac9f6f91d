// Where a person stands with each training that they need.
import json { Json }
import time { Date }
import ./needs { Months, Need }
import ./qualifications { Pass, Qualification }

// A pass in a course gives one of these for each training that the course satisfies.
pub data Credit { training_id: Int, pass: Pass }

pub data Standing { training_id: Int, renewal_months: Months?, held: Qualification? }

pub fn standing_with(need: Need, credits: [Credit]) -> Standing {
  claim result.training_id == need.training_id and result.renewal_months == need.renewal_months

  // Nobody is qualified without a full course in this very training, or for longer than the
  // renewal period after one of their passes in it.
  claim every day: Date {
    if not result.is_lacking_on(day) {
      (any credit in credits {
        credit.training_id == need.training_id and not credit.pass.is_refresher
      })
        and any credit in credits {
          credit.training_id == need.training_id
            and qualifications.is_within(day, credit.pass.day, need.renewal_months)
        }
    }
  }

  // They're qualified on just the days that their passes cover, so a late refresher adds nothing,
  // and no pass that counts is overlooked.
  claim every day: Date {
    result.is_lacking_on(day)
      == not qualifications.covers(passes_in(need.training_id, credits), day, need.renewal_months)
  }

  // The dates that are shown are those of the latest pass that counts.
  claim follows_from(result, credits)

  Need { training_id, renewal_months } = need
  passes = credits.filter(credit => credit.training_id == training_id).map(credit => credit.pass)
  Standing {
    training_id,
    renewal_months,
    held: qualifications.qualification_from(passes, renewal_months),
  }
}

pub fn Standing.is_lacking_on(self, day: Date) -> Bool {
  if @held is some(held) { not held.lasts_through(day) } else { true }
}

// Sorts the most urgent first: never having been qualified, and then the earliest lapse.
pub fn Standing.urgency(self) -> Int {
  held = @held else return Int.min_value()
  if held.lapses_on is some(day) { day.day_number() } else { Int.max_value() }
}

pub type Status = missing | lapsed | expiring | current
pub Status is Json

pub fn Standing.status(self, today: Date, by: Date) -> Status {
  claim (result is :current) == not (@is_lacking_on(today) or @is_lacking_on(by))
  claim (result is :missing) == (@held is none)
  claim (result is :lapsed) == (@held?.lapses_on is some(day) and day <= today)
  claim (result is :expiring) == (@held?.lapses_on is some(day) and today < day <= by)

  if @held is none { return :missing }
  if @is_lacking_on(today) { return :lapsed }
  if @is_lacking_on(by) { :expiring } else { :current }
}

// ## The claims' terms

pub spec fn passes_in(training_id: Int, credits: [Credit]) -> [Pass] {
  credits.filter(credit => credit.training_id == training_id).map(credit => credit.pass)
}

pub spec fn follows_from(standing: Standing, credits: [Credit]) -> Bool {
  passes = passes_in(standing.training_id, credits)
  qualifications.is_latest(standing.held, passes, standing.renewal_months)
}
