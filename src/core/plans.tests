import random
import ./samples { date, day, full, lapsing, missing, refresher, until, with_gaps }

// Returns each proposal's person and offer.
fn plan(people: [Person], offers: [Offer], by: Str = "2027-06-30") -> List<(Int, Int)> {
  propose(people, offers, until(by)).map(each => (Int(each.person), Int(each.offer)))
}

test "scarce seats go to the most urgent gaps" {
  people = [
    lapsing(1, "2027-06-01"),
    lapsing(1, "2027-01-01"),
    lapsing(1, "2027-04-01"),
    missing(1),
  ].map(gap => with_gaps([gap]))

  expect plan(people, [full("2027-03-10", [1], 3)]) == [(3, 0), (1, 0), (2, 0)]
}

test "of two who are as urgent, the last seat goes to the one with more gaps" {
  people = [with_gaps([missing(1)]), with_gaps([missing(1), missing(2)])]
  expect plan(people, [full("2027-03-10", [1, 2]), full("2027-03-20", [1])]) == [(1, 0), (0, 1)]
}

test "two gaps get classes on different days" {
  offers = [full("2027-03-10", [1]), full("2027-03-10", [2]), full("2027-03-11", [2])]
  expect plan([with_gaps([missing(1), missing(2)])], offers) == [(0, 0), (0, 2)]
}

test "a gap that a shared course would close too late gets its own class" {
  person = with_gaps([missing(1), lapsing(2, "2027-04-01")])
  offers = [full("2027-05-01", [1, 2]), refresher("2027-03-20", [2])]
  expect plan([person], offers) == [(0, 0), (0, 1)]
}

test "a day that's freed goes to an urgent gap, even if a less urgent one had the seat" {
  ann = with_gaps([missing(1), missing(4), lapsing(2, "2027-03-20"), lapsing(3, "2027-03-20")])
  offers = [
    full("2027-03-24", [1, 2, 3]),
    full("2027-03-10", [1, 2]),
    full("2027-03-11", [3]),
    full("2027-03-24", [4]),
  ]

  expect plan([ann, with_gaps([lapsing(4, "2027-06-01")])], offers) == [(0, 1), (0, 2), (0, 3)]
}

test "someone who's lacking waits at most 14 days for a course that closes more" {
  ann = with_gaps([missing(1), missing(2)])
  singles: List<Offer> = [full(day(2), [1]), full(day(3), [2])]
  by = day(each(0, 90))
  expect plan([ann], singles + [full(day(17), [1, 2])], by) == [(0, 0), (0, 1)]
  expect plan([ann], singles + [full(day(16), [1, 2])], by) == [(0, 2)]
}

test "the wait has no limit before the lapse, but has after it" {
  in_time = with_gaps([lapsing(1, day(80)), lapsing(2, day(80))])
  expect plan([in_time], [full(day(2), [1]), full(day(3), [2]), full(day(70), [1, 2])], day(90))
    == [(0, 2)]

  too_late = with_gaps([lapsing(1, day(10)), lapsing(2, day(10))])
  expect plan([too_late], [full(day(20), [1]), full(day(21), [2]), full(day(60), [1, 2])], day(90))
    == [(0, 0), (0, 1)]
}

// README.md gives this as a limit, which the owner has accepted.
test "a class that another gap needs closes this one too, however late it is" {
  ann = with_gaps([missing(1), missing(2)])
  offers = [full(day(2), [1]), full(day(300), [1, 2])]
  expect plan([ann], offers, day(0)) == [(0, 1)]
  expect plan([ann], offers, day(30)) == [(0, 0), (0, 1)]
}

test "there may be nobody, or nothing on offer" {
  expect plan([], [full("2027-03-10", [1])]).is_empty()
  expect plan([with_gaps([missing(1)]), with_gaps([])], []).is_empty()
}

// With so few values, people often compete for a seat and classes often share a day.
type Few = Int where 0 <= it <= 3
data SmallGap { training_id: Few, lapse_month: Few? }
data SmallClass { month: Few, training_ids: List<Few>, is_refresher: Bool, seats: Few }

fn day_in(month: Few) -> Text { "2027-0{month + 3}-01" }

test "a seat that would close a gap is only ever withheld for one that's as urgent" (
  gaps_by_person: List<List<SmallGap>>,
  classes: List<SmallClass>,
) {
  people = gaps_by_person.map(gaps => with_gaps(gaps.map(gap => {
    if gap.lapse_month is some(month) {
      lapsing(gap.training_id, day_in(month))
    } else {
      missing(gap.training_id)
    }
  })))

  offers = classes.map(class => Offer {
    ..full(day_in(class.month), class.training_ids.map(id => Int(id)), class.seats),
    is_refresher: class.is_refresher,
  })

  proposals = plan(people, offers)
  for who, person in people {
    own = proposals.filter(each => each.0 == who).map(each => offers[each.1])
    for gap in person.gaps {
      if own.any(offer => offer.closes(gap)) { continue }
      for at, offer in offers {
        if offer.day == date("2027-03-01") or own.any(other => other.day == offer.day) { continue }
        if not offer.closes(gap) { continue }
        seated = proposals.filter(each => each.1 == at).map(each => people[each.0])
        expect seated.size == offer.free_seats
        expect seated.all(rival => {
          rival.gaps.any(theirs => offer.closes(theirs) and theirs.urgency() <= gap.urgency())
        })
      }
    }
  }
}

// A few people with most of five gaps, and classes that overlap and have a seat or two.
fn crowded(seed: u64) -> (List<Person>, List<Offer>) {
  var rng = random.new(seed)
  trainings: List<Int> = [1, 2, 3, 4, 5]
  people = List.filled_by(5, _ => with_gaps(trainings.filter(_ => rng.below(4) > 0).map(id => {
    if rng.below(2) == 0 { missing(id) } else { lapsing(id, "2027-0{2 + rng.below(5)}-15") }
  })))

  offers = List.filled_by(12, _ => {
    on = "2027-0{3 + rng.below(5)}-{1 + rng.below(2)}0"
    offer = full(on, trainings.filter(_ => rng.below(5) < 2), 1 + rng.below(2))
    Offer { ..offer, is_refresher: rng.below(4) == 0 }
  })

  (people, offers)
}

test "each place would still be proposed if the person's others were already booked" (seed: u64) {
  (people, offers) = crowded(seed)
  proposals = plan(people, offers)
  for (who, at) in proposals {
    others = proposals.filter(each => each.0 == who and each.1 != at).map(each => offers[each.1])
    expect plan([Person { ..people[who], booked: others }], [offers[at]]) == [(0, 0)]
  }
}
