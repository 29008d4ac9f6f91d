const first_aid = 1
const driver = Post { job_id: 10, site_id: 20, duty_ids: [30, 31] }

fn for_duty(duty_id: Int, renewal_months: Months?) -> Requirement {
  Requirement { training_id: first_aid, duty_id, renewal_months }
}

test "two duties that demand one training list it once, with the stricter period" {
  (strict, loose) = (for_duty(30, 12), for_duty(31, each(some(36), some(12), none)))
  expected = [Need { training_id: first_aid, renewal_months: 12 }]
  expect needs_of(driver, [strict, loose]) == expected
  expect needs_of(driver, [loose, strict]) == expected
}

test "someone else's duty doesn't shorten the period" {
  needs = needs_of(driver, [for_duty(30, 36), for_duty(32, 6)])
  expect needs == [Need { training_id: first_aid, renewal_months: 36 }]
}

test "a requirement applies only if all of its conditions do" {
  everyone = Requirement { training_id: first_aid, renewal_months: none }
  expect needs_of(driver, [everyone]).size == 1
  expect needs_of(driver, [Requirement { ..everyone, job_id: 10, site_id: 20, duty_id: 31 }]).size
    == 1
  expect needs_of(driver, [Requirement { ..everyone, job_id: 10, site_id: 21 }]).is_empty()
  expect needs_of(driver, [Requirement { ..everyone, job_id: 11, site_id: 20 }]).is_empty()
}
