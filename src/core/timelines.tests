import ./samples { date }

fn sites() -> Timeline<Int> {
  of(1, [
    Change { day: date("2027-06-01"), value: 3 },
    Change { day: date("2027-03-01"), value: 2 },
  ])
}

test "a change holds from its own day until the next, in whatever order they're given" {
  days = ["0001-01-01", "2027-02-28", "2027-03-01", "2027-05-31", "2027-06-01", "9999-12-31"]
  expect days.map(day => sites().on(date(day))) == [1, 1, 2, 2, 3, 3]
  expect days.map(day => sites().map(site => -site).on(date(day))) == [-1, -1, -2, -2, -3, -3]
}
