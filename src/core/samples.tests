// Short ways to write the values that the planner's tests need.
import time { Date }
import ./choices { Offer, Person, Window }
import ./needs { Demand, Months, Need }
import ./qualifications { Cover, Qualification }
import ./standings { Standing, Status }
import ./timelines { Change }

pub fn date(text: Str) -> Date { Date.parse(text) else panic("a test's date is valid") }

pub fn today() -> Date { date("2027-03-01") }

pub fn until(by: Str) -> Window { Window { today: today(), by: date(by) } }

// The day that's this many days after today.
pub fn day(number: Int) -> Text {
  "{today().plus_days(number) else panic("a test's date is near")}"
}

// Training 1 is demanded with this period from each of these days. None means it isn't demanded.
pub fn demand(original: Months?, changes: [(Str, Months?)] = []) -> Demand {
  periods = timelines.of(original, changes.map(((on, value)) => Change { day: date(on), value }))
  needs =
    periods.map(period => period.map(months => Need { training_id: 1, renewal_months: months }))
  Demand { training_id: 1, needs }
}

// A gap in a training that's always demanded, every 12 months.
fn gap(training_id: Int, status: Status, due_on: Date, held: Qualification?) -> Standing {
  outlook = timelines.of(some(Cover { renewal_months: 12, held }), [])
  Standing { training_id, status, due_on, renewal_months: 12, held, outlook }
}

pub fn missing(training_id: Int) -> Standing { gap(training_id, :missing, today(), none) }

pub fn lapsing(training_id: Int, on: Str) -> Standing {
  passed_on = date(on).plus_months(-12) else panic("a test's date is recent")
  status: Status = if date(on) <= today() { :lapsed } else { :expiring }
  gap(training_id, status, max(date(on), today()), Qualification { passed_on, lapses_on: date(on) })
}

pub fn full(on: Str, take training_ids: List<Int>, free_seats: Size = 1) -> Offer {
  Offer { class_id: 0, day: date(on), site_id: none, is_refresher: false, training_ids, free_seats }
}

pub fn refresher(on: Str, take training_ids: List<Int>) -> Offer {
  Offer { ..full(on, training_ids), is_refresher: true }
}

pub fn with_gaps(take gaps: List<Standing>) -> Person {
  Person { employee_id: 0, sites: timelines.of(1, []), gaps, booked: [] }
}
