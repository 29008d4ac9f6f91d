import ./samples { date, day, demand, full, lapsing, missing, refresher, today, until, with_gaps }
import ./timelines { Change }

// Chooses for the person's first gap.
fn choice(person: Person, offers: [Offer], by: Str = "2027-06-30") -> Size? {
  best_offer(offers, shortlists_of(offers), person, person.gaps[0], until(by))
}

test "a course that closes more gaps wins, and then the earlier class" {
  offers = [full("2027-03-10", [1]), full("2027-03-05", [1, 3]), full("2027-03-19", [1, 2])]
  expect choice(with_gaps([missing(1), missing(2)]), offers) == 2
  expect choice(with_gaps([missing(1)]), offers) == 1
}

test "closing more gaps isn't worth a lapse, or missing the date" {
  offers = [full("2027-05-01", [1, 2]), full("2027-04-20", [1])]
  expect choice(with_gaps([lapsing(1, "2027-05-01"), missing(2)]), offers) == 1
  expect choice(with_gaps([missing(1), missing(2)]), offers, "2027-04-30") == 1
  expect choice(with_gaps([missing(1), missing(2)]), offers, "2027-03-01") == 0
}

test "a refresher is only for someone who is still qualified on its day" {
  offers = [refresher("2027-04-01", [1])]
  expect choice(with_gaps([lapsing(1, "2027-04-02")]), offers) == 0
  expect choice(with_gaps([lapsing(1, "2027-04-01")]), offers) is none
  expect choice(with_gaps([missing(1)]), offers) is none
}

test "a class has to be after today, at the person's site, with a seat, on a free day" {
  person = Person { ..with_gaps([missing(1)]), booked: [full("2027-03-09", [2])] }
  fine = Offer { ..full("2027-03-02", [1]), site_id: 1 }
  expect choice(person, [fine]) == 0
  expect choice(person, [Offer { ..fine, site_id: 2 }, Offer { ..fine, free_seats: 0 }]) is none
  expect choice(person, [full("2027-03-01", [1]), full("2027-03-09", [1])]) is none
}

test "a class has to be at the site where the person will be on its day" {
  sites = timelines.of(1, [Change { day: date(day(10)), value: 2 }])
  person = Person { ..with_gaps([missing(1)]), sites }
  for (number, site_id, is_open) in [(9, 1, true), (9, 2, false), (10, 1, false), (10, 2, true)] {
    expect (choice(person, [Offer { ..full(day(number), [1]), site_id }]) == 0) == is_open
  }
}

test "a gap that has a place gets another only if its timing is better" {
  person = Person { ..with_gaps([lapsing(1, "2027-05-01")]), booked: [full("2027-06-01", [1])] }
  expect choice(person, [full("2027-05-15", [1])]) is none
  expect choice(person, [full("2027-04-15", [1])]) == 0
}

test "for a distant date, a renewal that lasts until then wins, but nobody waits for one" {
  offers = [full("2027-03-10", [1]), full("2027-11-01", [1])]
  expect choice(with_gaps([lapsing(1, "2027-12-01")]), offers, "2028-06-01") == 1
  expect choice(with_gaps([missing(1)]), offers, each("2028-06-01", "9999-12-31")) == 0
}

test "the 14 days run from the earliest class that could be given" {
  person = Person { ..with_gaps([missing(1), missing(2)]), booked: [full(day(3), [9])] }
  out_of_reach = each(
    full(day(0), [1]),
    full(day(2), [1], 0),
    Offer { ..full(day(2), [1]), site_id: 2 },
    full(day(3), [1]),
    refresher(day(2), [1]),
    full(day(2), [2]),
  )

  expect choice(person, [out_of_reach, full(day(34), [1, 2]), full(day(20), [1])]) == 1
  expect choice(person, [out_of_reach, full(day(35), [1, 2]), full(day(20), [1])]) == 2
}

test "one short wait doesn't lead to another" {
  offers = [full(day(2), [1]), full(day(12), [1, 2]), full(day(22), [1, 2, 3])]
  person = with_gaps([missing(1), missing(2), missing(3)])
  expect choice(person, offers) == 1 and choice(person, offers.reversed()) == 1
}

test "the 14 days may run past the last date that there is" {
  offers = [full("9999-12-30", [1]), full("9999-12-31", [1, 2])]
  expect choice(with_gaps([missing(1), missing(2)]), offers) == 1
}

// Someone whose one gap is in a training that's demanded like this, and who may have a full pass.
fn facing(demanded: Demand, by: Str, passed_on: Str? = none) -> Person {
  var credits = List<Credit>()
  if passed_on is some(on) {
    credits.push(Credit { training_id: 1, pass: Pass { day: date(on), is_refresher: false } })
  }

  gap = standings.standing_with(demanded, credits, today(), date(by)) else panic("it's demanded")
  with_gaps([gap])
}

test "a refresher before the duty begins is judged by the duty's period" {
  ann = facing(demand(none, [(day(60), 12)]), day(90), "2026-03-31")  // It runs out on day 30.
  expect choice(ann, [refresher(day(29), [1])], day(90)) == 0
  expect choice(ann, [refresher(day(30), [1])], day(90)) is none
}

test "a class doesn't close an upcoming gap if its pass would run out first" {
  ann = facing(demand(none, [("2027-05-10", 1)]), "2027-05-10")
  expect choice(ann, [full("2027-04-10", [1])], "2027-05-10") is none
  expect choice(ann, [full("2027-04-11", [1])], "2027-05-10") == 0
}

test "whether a pass lasts through `by` goes by the line's period" {
  ann = facing(demand(none, [("2027-05-01", 3), ("2027-06-01", 36)]), "2027-07-10")
  expect choice(ann, [full("2027-04-10", [1]), full("2027-04-11", [1])], "2027-07-10") == 1
}

test "a class after `by` closes a gap only if they'll be lacking on its day" {
  ann = facing(demand(12, [(day(10), none), (day(20), 12)]), day(0))
  for (number, is_lacking) in [(9, true), (10, false), (19, false), (20, true)] {
    expect (choice(ann, [full(day(number), [1])], day(0)) == 0) == is_lacking
  }
}

test "the 14-day limit on an upcoming gap begins when it's due" {
  alone = facing(demand(none, [(day(40), 12)]), day(90))
  ann = Person { ..alone, gaps: alone.gaps + [missing(2)] }
  expect choice(ann, [full(day(2), [1]), full(day(39), [1, 2])], day(90)) == 1
  expect choice(ann, [full(day(40), [1]), full(day(54), [1, 2])], day(90)) == 1
  expect choice(ann, [full(day(40), [1]), full(day(55), [1, 2])], day(90)) == 0
}
