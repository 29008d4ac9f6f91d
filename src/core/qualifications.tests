import ./needs { Need }
import ./samples { date, demand }

fn full(day: Str) -> Pass { Pass { day: date(day), is_refresher: false } }
fn refresher(day: Str) -> Pass { Pass { day: date(day), is_refresher: true } }

fn lapse(passes: [Pass], renewal: Months? = 12) -> Text {
  always = timelines.of(some(Need { training_id: 1, renewal_months: renewal }), [])
  lapse_under(Demand { training_id: 1, needs: always }, passes)
}

// Goes by the period of 1 March 2027.
fn lapse_under(demanded: Demand, passes: [Pass]) -> Text {
  cover = outlook_from(passes, demanded).on(date("2027-03-01")) else return "not demanded"
  held = cover.held else return "unqualified"
  if held.lapses_on is some(day) { "{day}" } else { "never" }
}

test "a refresher counts until the day before the lapse" {
  expect lapse([full("2025-03-01"), refresher("2026-02-28")]) == "2027-02-28"
  expect lapse([full("2025-03-01"), refresher("2026-03-01")]) == "2026-03-01"
}

test "a late refresher doesn't support the next one, but a full course starts again" {
  broken: List<Pass> = [full("2023-01-10"), refresher("2024-06-01"), refresher("2025-01-01")]
  expect lapse(broken) == "2024-01-10"
  expect lapse(broken + [full("2024-12-01")]) == "2026-01-01"
}

test "refreshers alone qualify nobody" {
  expect lapse([]) == "unqualified"
  expect lapse([refresher("2025-01-01"), refresher("2025-02-01")], each(some(12), none))
    == "unqualified"
}

test "passes may be recorded out of order, or on one day" {
  expect lapse([refresher("2026-06-01"), refresher("2025-09-01"), full("2025-01-01")])
    == "2027-06-01"
  expect lapse([refresher("2025-01-01"), full("2025-01-01")]) == "2026-01-01"
}

test "the ends of months and of the calendar" {
  expect lapse([full("2024-02-29")]) == "2025-02-28"
  expect lapse([full("2025-08-31")], 1) == "2025-09-30"
  expect lapse([full("9999-06-01")]) == "never"
  expect lapse([full("1990-01-01"), refresher("2025-01-01")], none) == "never"
}

test "a refresher is judged by the period of its own day" {
  passes = [full("2024-01-01"), refresher("2026-06-01")]
  expect lapse_under(demand(36, [("2026-06-02", 12)]), passes) == "2027-06-01"
  expect lapse_under(demand(36, [("2026-06-01", 12)]), passes) == "2025-01-01"
  expect lapse_under(demand(12, [("2026-06-01", 36)]), passes) == "2029-06-01"
  expect lapse_under(demand(12, [("2026-06-02", 36)]), passes) == "2027-01-01"
}

test "a refresher that wasn't demanded is judged by the period of the day being judged" {
  passes = [full("2024-01-01"), refresher("2026-06-01")]
  expect lapse_under(demand(none, [("2027-01-01", 36)]), passes) == "2029-06-01"
  expect lapse_under(demand(none, [("2027-01-01", 12)]), passes) == "2025-01-01"
  expect lapse_under(demand(12, [("2027-01-01", none)]), passes) == "not demanded"
}

// The one that wasn't demanded is judged by the period of the demanded one that rests on it.
test "a later move doesn't change a demanded refresher by way of one that wasn't demanded" {
  in_time = [full("2023-01-01"), refresher("2024-09-01"), refresher("2026-05-01")]
  expect lapse_under(demand(none, [("2026-01-01", 36), ("2027-03-01", 12)]), in_time)
    == "2027-05-01"

  late = [full("2024-01-01"), refresher("2025-09-01"), refresher("2026-05-01")]
  expect lapse_under(demand(none, [("2026-01-01", 12), ("2027-03-01", 36)]), late) == "2028-09-01"
}
