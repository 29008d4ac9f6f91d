import ./samples { date, day, demand, lapsing, missing, today }
import ./timelines { Change }

fn credit(training_id: Int, day: Str, is_refresher: Bool = false) -> Credit {
  Credit { training_id, pass: Pass { day: date(day), is_refresher } }
}

// Returns the line's status, due date, period and lapse.
fn line(demanded: Demand, credits: [Credit], by: Str) -> Text {
  Standing { status, due_on, renewal_months, held, .. } =
    standing_with(demanded, credits, today(), date(by)) else return "not listed"
  "{status} {shown(due_on)} {renewal_months else 0} {shown(held?.lapses_on)}"
}

fn shown(on: Date?) -> Text {
  if on is some(known) { "{known}" } else { "null" }
}

test "a pass in another training doesn't bridge a break" {
  broken: List<Credit> = [credit(1, "2025-06-01"), credit(1, "2026-12-01", true)]
  by = date("2028-01-01")
  for (training_id, lapse) in [(2, "2026-06-01"), (1, "2027-12-01")] {
    credits = broken + [credit(training_id, "2026-05-01")]
    expect standing_with(demand(12), credits, today(), by) == lapsing(1, lapse)
  }
}

test "the status changes on the day of the lapse" {
  by = "2027-06-30"
  expect line(demand(12), [], by) == "missing 2027-03-01 12 null"
  for (passed_on, expected) in [
    ("2026-03-01", "lapsed 2027-03-01 12 2027-03-01"),
    ("2026-03-02", "expiring 2027-03-02 12 2027-03-02"),
    ("2026-06-30", "expiring 2027-06-30 12 2027-06-30"),
    ("2026-07-01", "current null 12 2027-07-01"),
  ] {
    expect line(demand(12), [credit(1, passed_on)], by) == expected
  }
}

test "a move makes a gap upcoming, unless it's on the very day of the lapse" {
  passed = [credit(1, "2026-04-01")]
  for (moves_on, expected) in [
    ("2027-03-31", "expiring 2027-04-01 12 2027-04-01"),
    ("2027-04-01", "expiring 2027-04-01 12 2027-04-01"),
    ("2027-04-02", "upcoming 2027-04-02 12 2027-04-01"),
  ] {
    expect line(demand(each(some(36), none), [(moves_on, 12)]), passed, "9999-12-31") == expected
  }
}

test "a training is listed only if it's demanded on a day from today through `by`" {
  expect line(demand(12, [(day(0), none), (day(11), 12)]), [], day(10)) == "not listed"
  expect line(demand(12, [(day(1), none)]), [], day(10)) == "missing {day(0)} 12 null"
  expect line(demand(none, [(day(10), 12)]), [], day(10)) == "upcoming {day(10)} 12 null"
}

test "a line goes by its first day lacking, or else by the last day that demands it" {
  changing = demand(24, [(day(10), 12), (day(20), 36), (day(30), none), (day(40), 6)])
  recent = [credit(1, "2026-06-01")]
  expect line(changing, recent, day(19)) == "current null 12 2027-06-01"
  expect line(changing, recent, day(39)) == "current null 36 2029-06-01"
  expect line(changing, recent, day(40)) == "upcoming {day(40)} 6 2026-12-01"
  expect line(changing, [credit(1, "2026-01-01")], day(40)) == "upcoming {day(10)} 12 2027-01-01"
}

test "gaps come most urgent first, and by training if they tie" {
  posts = timelines.of(Post { job_id: 1, site_id: 1, duty_ids: [] }, [])
  requirements = [5, 4, 3, 2, 1].map(training_id => Requirement { training_id, renewal_months: 12 })
  credits = [credit(1, "2026-06-30"), credit(2, "2026-07-01"), credit(3, "2026-01-01")]
  expect gaps_of(posts, requirements, credits, today(), date("2027-06-30"))
    == [missing(4), missing(5), lapsing(3, "2027-01-01"), lapsing(1, "2027-06-30")]
}

test "an upcoming gap takes its turn by its due date, even if it was never held" {
  clerk = Post { job_id: 1, site_id: 1, duty_ids: [] }
  posts = timelines.of(clerk, [Change { day: date(day(30)), value: Post { ..clerk, job_id: 2 } }])
  requirements = [1, 2, 3, 4].map(training_id => {
    Requirement {
      training_id,
      job_id: if training_id <= 2 { some(2) } else { none },
      renewal_months: 12,
    }
  })

  credits = [credit(2, "2020-01-01"), credit(3, "2026-04-01"), credit(4, "2026-03-30")]
  gaps = gaps_of(posts, requirements, credits, today(), date(day(60)))
  expect gaps.map(gap => gap.training_id) == [4, 1, 2, 3]
}
