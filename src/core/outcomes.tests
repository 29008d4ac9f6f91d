import ./samples { date, full, lapsing, missing, refresher, until, with_gaps }

fn reasons(person: Person, offers: [Offer]) -> List<(Int, Reason)> {
  plan_for([person], offers, until("2027-06-30")).unplaced.map(gap => (gap.training_id, gap.reason))
}

test "a place lists only the gaps that it closes" {
  gaps: List<Standing> = [missing(1), lapsing(2, "2027-03-10"), lapsing(3, "2027-03-11")]
  person = Person { ..with_gaps(gaps), employee_id: 7 }
  offer = Offer { ..refresher("2027-03-10", [1, 2, 3, 4]), class_id: 9 }
  plan = plan_for([person], [offer], until("2027-06-30"))
  expect plan.proposals
    == [Proposed { employee_id: 7, class_id: 9, day: date("2027-03-10"), closes: [3] }]
  expect reasons(person, [offer]) == [(1, :no_class), (2, :no_class)]
}

test "a class that's full or on a busy day is no_seat, and one that's today or elsewhere no_class" {
  person = Person { ..with_gaps([missing(1), missing(2)]), booked: [full("2027-03-09", [2])] }
  expect reasons(person, [full("2027-03-10", [1], 0)]) == [(1, :no_seat)]
  expect reasons(person, [full("2027-03-09", [1])]) == [(1, :no_seat)]
  expect reasons(person, [full("2027-03-01", [1])]) == [(1, :no_class)]
  expect reasons(person, [Offer { ..full("2027-03-10", [1]), site_id: 2 }]) == [(1, :no_class)]
}
