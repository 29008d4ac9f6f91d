import ./samples { date, demand, lapsing, missing }

fn today() -> Date { date("2027-03-01") }

fn credit(training_id: Int, day: Str, is_refresher: Bool = false) -> Credit {
  Credit { training_id, pass: Pass { day: date(day), is_refresher } }
}

test "a pass in another training doesn't bridge a break" {
  broken: List<Credit> = [credit(1, "2025-06-01"), credit(1, "2026-12-01", true)]
  expect standing_with(demand(12), broken + [credit(2, "2026-05-01")], today())
    == lapsing(1, "2026-06-01")
  expect standing_with(demand(12), broken + [credit(1, "2026-05-01")], today())
    == lapsing(1, "2027-12-01")
}

test "the status changes on the day of the lapse" {
  by = date("2027-06-30")
  expect missing(1).status(today(), by) == :missing
  expect lapsing(1, "2027-03-01").status(today(), by) == :lapsed
  expect lapsing(1, each("2027-03-02", "2027-06-30")).status(today(), by) == :expiring
  expect lapsing(1, "2027-07-01").status(today(), by) == :current
}

test "gaps come most urgent first, and by training if they tie" {
  posts = timelines.of(Post { job_id: 1, site_id: 1, duty_ids: [] }, [])
  requirements = [5, 4, 3, 2, 1].map(training_id => Requirement { training_id, renewal_months: 12 })
  credits = [credit(1, "2026-06-30"), credit(2, "2026-07-01"), credit(3, "2026-01-01")]
  expect gaps_of(posts, requirements, credits, today(), date("2027-06-30"))
    == [missing(4), missing(5), lapsing(3, "2027-01-01"), lapsing(1, "2027-06-30")]
}
