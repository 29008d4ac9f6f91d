// Which training a person needs, given their job, site and duties.
import sql { Row }

// A renewal period. Where it's optional, none means that a pass is good for life.
pub type Months = Int where 1 <= it <= 1200

pub data Post { job_id: Int, site_id: Int, duty_ids: List<Int> }

// This applies to whoever meets every condition that it has, so one with none applies to everyone.
pub data Requirement {
  training_id: Int,
  job_id: Int? = none,
  site_id: Int? = none,
  duty_id: Int? = none,
  renewal_months: Months?,
}

pub Requirement is Row

pub data Need { training_id: Int, renewal_months: Months? }

fn Requirement.applies_to(self, post: Post) -> Bool {
  if @job_id is some(job_id) and job_id != post.job_id { return false }
  if @site_id is some(site_id) and site_id != post.site_id { return false }
  if @duty_id is some(duty_id) and not post.duty_ids.has(duty_id) { return false }
  true
}

fn stricter(a: Months?, b: Months?) -> Months? {
  if a is some(first) and b is some(second) { min(first, second) } else { a else b }
}

pub fn needs_of(post: Post, requirements: [Requirement]) -> List<Need> {
  // No training is listed twice.
  claim every i in 0..result.size {
    every j in 0..i { result[i].training_id != result[j].training_id }
  }

  // Whatever is demanded is listed, and nobody gets longer to renew than any demand allows.
  claim every requirement in requirements {
    if demands(requirement, post) {
      any need in result { honors(need, requirement) }
    }
  }

  // Nothing else is listed, and no period is made up.
  claim every need in result {
    any requirement in requirements { demands(requirement, post) and copies(need, requirement) }
  }

  var needs = List<Need>()
  for requirement in requirements {
    if not requirement.applies_to(post) { continue }
    Requirement { training_id, renewal_months, .. } = requirement
    if needs.find_where(need => need.training_id == training_id) is some(at) {
      needs[at].renewal_months = stricter(needs[at].renewal_months, renewal_months)
    } else {
      needs.push(Need { training_id, renewal_months })
    }
  }

  needs
}

// ## The claims' terms

spec fn demands(requirement: Requirement, post: Post) -> Bool {
  (requirement.job_id is none or requirement.job_id == post.job_id)
    and (requirement.site_id is none or requirement.site_id == post.site_id)
    and (requirement.duty_id is none or any id in post.duty_ids { requirement.duty_id == id })
}

spec fn honors(need: Need, requirement: Requirement) -> Bool {
  need.training_id == requirement.training_id
    and if requirement.renewal_months is some(most) {
      need.renewal_months is some(months) and months <= most
    }
}

spec fn copies(need: Need, requirement: Requirement) -> Bool {
  need.training_id == requirement.training_id and need.renewal_months == requirement.renewal_months
}
