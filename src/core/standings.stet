// Where a person stands with each training that they need.
import json { Json }
import time { Date }
import ./needs { Demand, Months, Post, Requirement }
import ./qualifications { Cover, Outlook, Pass, Qualification }
import ./timelines { Timeline }

// A pass in a course gives one of these for each training that the course satisfies.
pub data Credit { training_id: Int, pass: Pass }

pub data Standing { training_id: Int, renewal_months: Months?, held: Qualification? }

fn outlook_for(demand: Demand, credits: [Credit]) -> Outlook {
  claim qualifications.is_outlook(result, passes_in(demand.training_id, credits), demand)

  // Nobody is qualified without a full course in this very training, or for longer than that day's
  // renewal period after one of their passes in it.
  claim every day: Date {
    if result.on(day) is some(cover) and not cover.is_lacking_on(day) {
      (any credit in credits {
        credit.training_id == demand.training_id and not credit.pass.is_refresher
      })
        and any credit in credits {
          credit.training_id == demand.training_id
            and qualifications.is_within(day, credit.pass.day, cover.renewal_months)
        }
    }
  }

  // They're qualified on just the days that their passes cover, so a late refresher adds nothing,
  // and no pass that counts is overlooked.
  claim every day: Date {
    (result.on(day) is some(cover) and cover.is_lacking_on(day)) == is_unmet(demand, credits, day)
  }

  own = credits.filter(credit => credit.training_id == demand.training_id)
  qualifications.outlook_from(own.map(credit => credit.pass), demand)
}

// Returns none if the training isn't demanded today.
pub fn standing_with(demand: Demand, credits: [Credit], today: Date) -> Standing? {
  claim (result is none) == (demand.needs.on(today) is none)

  // The dates that are shown are those of the latest pass that counts.
  claim if result is some(standing) { follows_from(standing, demand, credits, today) }

  Cover { renewal_months, held } = try outlook_for(demand, credits).on(today)
  Standing { training_id: demand.training_id, renewal_months, held }
}

pub fn Standing.is_lacking_on(self, day: Date) -> Bool {
  if @held is some(held) { not held.lasts_through(day) } else { true }
}

// Sorts the most urgent first: never having been qualified, and then the earliest lapse.
pub fn Standing.urgency(self) -> Int {
  held = @held else return Int.min_value()
  if held.lapses_on is some(day) { day.day_number() } else { Int.max_value() }
}

pub proof fn urgency_is_right(a: Standing, b: Standing) {
  claim (a.urgency() < b.urgency()) == is_more_urgent(a, b)
}

// Where a person stands with each training that they need, most urgent first.
pub fn standings_of(
  posts: Timeline<Post>,
  requirements: [Requirement],
  credits: [Credit],
  today: Date,
) -> List<Standing> {
  // Whatever is demanded is listed, and nothing else is.
  claim if needs.demands_of(posts, requirements) returns demanded {
    (every demand in demanded {
      (demand.needs.on(today) is not none)
        == result.any(each => each.training_id == demand.training_id)
    })
      and every standing in result {
        any demand in demanded { follows_from(standing, demand, credits, today) }
      }
  }

  claim result.all_distinct(standing => standing.training_id)
  claim is_by_urgency(result)

  demanded = needs.demands_of(posts, requirements)
  var found = demanded.filter_map(demand => standing_with(demand, credits, today))
  found.sort_by(standing => (standing.urgency(), standing.training_id))
  found
}

// Like `standings_of`, with only those that they lack now or will by the day `by`.
pub fn gaps_of(
  posts: Timeline<Post>,
  requirements: [Requirement],
  credits: [Credit],
  today: Date,
  by: Date,
) -> List<Standing> {
  // No gap is hidden, and none is made up.
  claim if standings_of(posts, requirements, credits, today) returns listed {
    every each: Standing {
      result.has(each) == (listed.has(each) and each.is_lacking_on(by))
    }
  }

  claim result.all_distinct(gap => gap.training_id)
  claim is_by_urgency(result)

  var found = standings_of(posts, requirements, credits, today)
  found.retain(standing => standing.is_lacking_on(by))
  found
}

pub type Status = missing | lapsed | expiring | current
pub Status is Json

pub fn Standing.status(self, today: Date, by: Date) -> Status {
  claim (result is :current) == not (@is_lacking_on(today) or @is_lacking_on(by))
  claim (result is :missing) == (@held is none)
  claim (result is :lapsed) == (@held?.lapses_on is some(day) and day <= today)
  claim (result is :expiring) == (@held?.lapses_on is some(day) and today < day <= by)

  if @held is none { return :missing }
  if @is_lacking_on(today) { return :lapsed }
  if @is_lacking_on(by) { :expiring } else { :current }
}

// ## The claims' terms

pub spec fn passes_in(training_id: Int, credits: [Credit]) -> [Pass] {
  credits.filter(credit => credit.training_id == training_id).map(credit => credit.pass)
}

pub spec fn is_unmet(demand: Demand, credits: [Credit], day: Date) -> Bool {
  qualifications.lacks(passes_in(demand.training_id, credits), demand, day)
}

// Whether it has the period and the dates that go with that day.
pub spec fn follows_from(standing: Standing, demand: Demand, credits: [Credit], day: Date) -> Bool {
  cover = Cover { renewal_months: standing.renewal_months, held: standing.held }
  standing.training_id == demand.training_id
    and qualifications.is_cover_on(day, cover, passes_in(demand.training_id, credits), demand)
}

// Whether `a` was never qualified and `b` was, or else `a` lapses first.
pub spec fn is_more_urgent(a: Standing, b: Standing) -> Bool {
  theirs = b.held else return false
  own = a.held else return true
  day = own.lapses_on else return false
  if theirs.lapses_on is some(other) { day < other } else { true }
}

spec fn is_by_urgency(standings: [Standing]) -> Bool {
  every i in 0..standings.size {
    every j in 0..i { not is_more_urgent(standings[i], standings[j]) }
  }
}
