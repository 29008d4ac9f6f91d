import ./samples { date, day, full, lapsing, missing, refresher, until, with_gaps }

fn reasons(person: Person, offers: [Offer]) -> List<(Int, Reason)> {
  plan_for([person], offers, until("2027-06-30")).unplaced.map(gap => (gap.training_id, gap.reason))
}

test "a place lists only the gaps that it closes" {
  gaps: List<Standing> = [missing(1), lapsing(2, "2027-03-10"), lapsing(3, "2027-03-11")]
  person = Person { ..with_gaps(gaps), employee_id: 7 }
  offer = Offer { ..refresher("2027-03-10", [1, 2, 3, 4]), class_id: 9 }
  plan = plan_for([person], [offer], until("2027-06-30"))
  expect plan.proposals
    == [Proposed { employee_id: 7, class_id: 9, day: date("2027-03-10"), closes: [3] }]
  expect reasons(person, [offer]) == [(1, :no_class), (2, :no_class)]
}

test "a class that's full or on a busy day is no_seat, and one that's today or elsewhere no_class" {
  person = Person { ..with_gaps([missing(1), missing(2)]), booked: [full("2027-03-09", [2])] }
  expect reasons(person, [full("2027-03-10", [1], 0)]) == [(1, :no_seat)]
  expect reasons(person, [full("2027-03-09", [1])]) == [(1, :no_seat)]
  expect reasons(person, [full("2027-03-01", [1])]) == [(1, :no_class)]
  expect reasons(person, [Offer { ..full("2027-03-10", [1]), site_id: 2 }]) == [(1, :no_class)]
}

// Returns the number of each proposal's day and what it closes, for a plan that leaves no gap.
fn places_by_day_300(person: Person, offers: [Offer]) -> List<(Int, List<Int>)> {
  window = until(day(300))
  plan = plan_for([person], offers, window)
  expect plan.unplaced == []
  plan.proposals.map(place => (place.day.day_number() - window.today.day_number(), place.closes))
}

test "a renewal is proposed at most 90 days before the lapse" {
  is_refresher = each(false, true)
  offers = [2, 109, 110, 150].map(number => Offer { ..full(day(number), [1]), is_refresher })
  expect places_by_day_300(with_gaps([lapsing(1, day(200))]), offers) == [(110, [1])]
}

test "a gap whose classes are all too early is no_class, and takes one after the lapse" {
  ann = with_gaps([lapsing(1, day(200))])
  early = [2, 109].map(number => full(day(number), [1], each(0, 1)))
  plan = plan_for([ann], early, until(day(300)))
  expect plan.proposals == []
  expect plan.unplaced == [Unplaced { employee_id: 0, training_id: 1, reason: :no_class }]
  expect places_by_day_300(ann, early + [full(day(210), [1])]) == [(210, [1])]
}

test "a class that's given for another gap closes one that it's too early for, but isn't favored" {
  ann = with_gaps([missing(2), lapsing(1, day(200))])
  offers: List<Offer> = [full(day(5), [1, 2]), full(day(150), [1])]
  expect places_by_day_300(ann, offers) == [(5, [2, 1])]
  expect places_by_day_300(ann, offers + [full(day(3), [2])]) == [(3, [2]), (150, [1])]
}

test "a place isn't kept just for a gap that it's too early for" {
  ann = with_gaps([missing(2), missing(3), lapsing(1, day(200))])
  offers = [full(day(5), [1, 2]), full(day(30), [2, 3]), full(day(150), [1])]
  expect places_by_day_300(ann, offers) == [(30, [2, 3]), (150, [1])]
}

test "an early place whose pass wouldn't last is followed by one that would" {
  ann = Person { ..with_gaps([lapsing(1, day(200))]), booked: [full(day(2), [1])] }
  expect plan_for([ann], [full(day(150), [1])], until(day(300))).proposals.size == 0
  expect plan_for([ann], [full(day(150), [1])], until(day(400))).proposals.size == 1
}

test "a seat that's freed goes to whichever of two equally urgent people has more gaps" {
  (first_aid, fire, lifting, ladders) = (1, 2, 3, 4)
  gaps: List<List<Standing>> = [
    [missing(first_aid), lapsing(fire, day(20)), lapsing(lifting, day(20))],
    [missing(lifting)],
    [missing(lifting), missing(ladders)],
  ]

  (ann, bo, cy) = (0, 1, 2)
  people = [ann, bo, cy].map(id => Person { ..with_gaps(gaps[id]), employee_id: id })
  offers = [
    full(day(15), [first_aid, fire]),
    refresher(day(16), [lifting]),
    full(day(25), [first_aid, fire, lifting]),
  ]

  plan = plan_for(people, offers, until(day(60)))
  expect plan.proposals.map(place => (place.employee_id, place.day))
    == [(ann, date(day(15))), (ann, date(day(16))), (cy, date(day(25)))]
  expect plan.unplaced.map(gap => (gap.employee_id, gap.training_id, gap.reason))
    == [(bo, lifting, :no_seat), (cy, ladders, :no_class)]
}
