fn date(text: Str) -> Date { Date.parse(text) else panic("a test's date is valid") }
fn full(day: Str) -> Pass { Pass { day: date(day), is_refresher: false } }
fn refresher(day: Str) -> Pass { Pass { day: date(day), is_refresher: true } }

fn lapse(passes: [Pass], renewal: Months? = 12) -> Text {
  held = qualification_from(passes, renewal) else return "unqualified"
  if held.lapses_on is some(day) { "{day}" } else { "never" }
}

test "a refresher counts until the day before the lapse" {
  expect lapse([full("2025-03-01"), refresher("2026-02-28")]) == "2027-02-28"
  expect lapse([full("2025-03-01"), refresher("2026-03-01")]) == "2026-03-01"
}

test "a late refresher doesn't support the next one, but a full course starts again" {
  broken: List<Pass> = [full("2023-01-10"), refresher("2024-06-01"), refresher("2025-01-01")]
  expect lapse(broken) == "2024-01-10"
  expect lapse(broken + [full("2024-12-01")]) == "2026-01-01"
}

test "refreshers alone qualify nobody" {
  expect lapse([]) == "unqualified"
  expect lapse([refresher("2025-01-01"), refresher("2025-02-01")], each(some(12), none))
    == "unqualified"
}

test "passes may be recorded out of order, or on one day" {
  expect lapse([refresher("2026-06-01"), refresher("2025-09-01"), full("2025-01-01")])
    == "2027-06-01"
  expect lapse([refresher("2025-01-01"), full("2025-01-01")]) == "2026-01-01"
}

test "the ends of months and of the calendar" {
  expect lapse([full("2024-02-29")]) == "2025-02-28"
  expect lapse([full("2025-08-31")], 1) == "2025-09-30"
  expect lapse([full("9999-06-01")]) == "never"
  expect lapse([full("1990-01-01"), refresher("2025-01-01")], none) == "never"
}
