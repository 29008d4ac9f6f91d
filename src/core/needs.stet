// Which training a person needs, given their job, site and duties.
import sql { Row }
import time { Date }
import ./timelines { Timeline }

// A renewal period. Where it's optional, none means that a pass is good for life.
pub type Months = Int where 1 <= it <= 1200

pub data Post { job_id: Int, site_id: Int, duty_ids: List<Int> }

// This applies to whoever meets every condition that it has, so one with none applies to everyone.
pub data Requirement {
  training_id: Int,
  job_id: Int? = none,
  site_id: Int? = none,
  duty_id: Int? = none,
  renewal_months: Months?,
}

pub Requirement is Row

pub data Need { training_id: Int, renewal_months: Months? }

// What a person's posts demand of one training. It's none on the days when they don't need it.
pub data Demand { training_id: Int, needs: Timeline<Need?> }

fn Requirement.applies_to(self, post: Post) -> Bool {
  if @job_id is some(job_id) and job_id != post.job_id { return false }
  if @site_id is some(site_id) and site_id != post.site_id { return false }
  if @duty_id is some(duty_id) and not post.duty_ids.has(duty_id) { return false }
  true
}

fn stricter(a: Months?, b: Months?) -> Months? {
  if a is some(first) and b is some(second) { min(first, second) } else { a else b }
}

pub fn needs_of(post: Post, requirements: [Requirement]) -> List<Need> {
  // No training is listed twice.
  claim every i in 0..result.size {
    every j in 0..i { result[i].training_id != result[j].training_id }
  }

  // Whatever is demanded is listed, and nobody gets longer to renew than any demand allows.
  claim every requirement in requirements {
    if demands(requirement, post) {
      any need in result { honors(need, requirement) }
    }
  }

  // Nothing else is listed, and no period is made up.
  claim every need in result {
    any requirement in requirements { demands(requirement, post) and copies(need, requirement) }
  }

  var needs = List<Need>()
  for requirement in requirements {
    if not requirement.applies_to(post) { continue }
    Requirement { training_id, renewal_months, .. } = requirement
    if needs.find_where(need => need.training_id == training_id) is some(at) {
      needs[at].renewal_months = stricter(needs[at].renewal_months, renewal_months)
    } else {
      needs.push(Need { training_id, renewal_months })
    }
  }

  needs
}

// Returns a Demand for each training that any of the posts needs.
pub fn demands_of(posts: Timeline<Post>, requirements: [Requirement]) -> List<Demand> {
  claim result.all_distinct(demand => demand.training_id)

  // Whatever is demanded on any day is listed.
  claim every day: Date {
    every requirement in requirements {
      if demands(requirement, posts.on(day)) {
        any demand in result { demand.training_id == requirement.training_id }
      }
    }
  }

  // On each day it has the strictest period of that day's post, or none if it isn't demanded.
  claim every demand in result {
    every day: Date {
      is_strictest(demand.needs.on(day), demand.training_id, posts.on(day), requirements)
    }
  }

  needed = posts.map(post => needs_of(post, requirements))
  training_ids_in(needed).map(training_id => demand_for(training_id, needed))
}

fn training_ids_in(needed: Timeline<List<Need>>) -> List<Int> {
  claim result.all_distinct(id => id)
  claim every day: Date {
    every need in needed.on(day) { result.has(need.training_id) }
  }

  var ids = List<Int>()
  add_ids(edit ids, needed.original)
  for at, change in needed.changes {
    invariant every need in needed.original { ids.has(need.training_id) }
    invariant every seen in needed.changes[..at] {
      every need in seen.value { ids.has(need.training_id) }
    }

    add_ids(edit ids, change.value)
  }

  ids
}

fn add_ids(edit ids: List<Int>, needs: [Need]) {
  claim if (old ids).all_distinct(id => id) { ids.all_distinct(id => id) }
  claim every id: Int {
    ids.has(id) == ((old ids).has(id) or needs.any(need => need.training_id == id))
  }

  for need in needs { ids.push_unique(need.training_id) }
}

fn demand_for(training_id: Int, needed: Timeline<List<Need>>) -> Demand {
  claim result.training_id == training_id
  claim every day: Date {
    result.needs.on(day) == need_for(training_id, needed.on(day))
  }

  Demand { training_id, needs: needed.map(needs => need_for(training_id, needs)) }
}

fn need_for(training_id: Int, needs: [Need]) -> Need? {
  needs.first_where(need => need.training_id == training_id)
}

// ## The claims' terms

spec fn is_strictest(
  found: Need?,
  training_id: Int,
  post: Post,
  requirements: [Requirement],
) -> Bool {
  is_strict = every requirement in requirements {
    if requirement.training_id == training_id and demands(requirement, post) {
      found is some(need) and honors(need, requirement)
    }
  }

  is_strict
    and if found is some(need) {
      need.training_id == training_id and any requirement in requirements {
        demands(requirement, post) and copies(need, requirement)
      }
    }
}

spec fn demands(requirement: Requirement, post: Post) -> Bool {
  (requirement.job_id is none or requirement.job_id == post.job_id)
    and (requirement.site_id is none or requirement.site_id == post.site_id)
    and (requirement.duty_id is none or any id in post.duty_ids { requirement.duty_id == id })
}

spec fn honors(need: Need, requirement: Requirement) -> Bool {
  need.training_id == requirement.training_id
    and if requirement.renewal_months is some(most) {
      need.renewal_months is some(months) and months <= most
    }
}

spec fn copies(need: Need, requirement: Requirement) -> Bool {
  need.training_id == requirement.training_id and need.renewal_months == requirement.renewal_months
}
