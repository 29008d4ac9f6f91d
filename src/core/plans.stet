// Shares out the free seats, to the most urgent gaps first.
import time { Date }
import ./choices { Offer, Person, Window }

// These are positions in the lists that were passed to `propose`.
pub data Proposal { person: Size, offer: Size }

data Turn { person: Size, gap: Size }

// Of two who are as urgent, the one with more gaps goes first, since a seat may close several.
fn turns_by_urgency(people: [Person]) -> List<Turn> {
  claim every turn in result {
    turn.person < people.size and turn.gap < people[turn.person].gaps.size
  }

  var turns = List<Turn>()
  for at, person in people {
    for gap in 0..person.gaps.size { turns.push(Turn { person: at, gap }) }
  }

  turns.sorted_by(turn => {
    gaps = people[turn.person].gaps
    (gaps[turn.gap].urgency(), -gaps.size)
  })
}

pub fn propose(people: [Person], offers: [Offer], window: Window) -> List<Proposal> {
  claim every each in result { each.person < people.size and each.offer < offers.size }

  // No class is given more people than it has free seats.
  claim every at in 0..offers.size {
    result.count(each => each.offer == at) <= offers[at].free_seats
  }

  // Each is an upcoming class that the person can go to, and that closes a gap of theirs.
  claim every each in result { is_of_use(offers[each.offer], people[each.person], window) }

  // Nobody is given two classes on one day.
  claim every i in 0..result.size {
    every j in 0..i {
      result[i].person != result[j].person
        or offers[result[i].offer].day != offers[result[j].offer].day
    }
  }

  shortlists = choices.shortlists_of(offers)
  var planned = copy people, left = copy offers, proposals = List<Proposal>()
  for turn in turns_by_urgency(people) {
    invariant left.size == offers.size and planned.size == people.size
    invariant every each in proposals { each.person < people.size and each.offer < offers.size }
    invariant every i in 0..offers.size {
      left[i] == Offer { ..offers[i], free_seats: left[i].free_seats }
        and left[i].free_seats + proposals.count(each => each.offer == i) == offers[i].free_seats
    }

    invariant every i in 0..people.size {
      planned[i].site_id == people[i].site_id
        and planned[i].gaps == people[i].gaps
        and every other in people[i].booked { is_busy(planned[i], other.day) }
    }

    invariant every each in proposals { is_busy(planned[each.person], offers[each.offer].day) }
    invariant every each in proposals { is_of_use(offers[each.offer], people[each.person], window) }

    person = planned[turn.person]
    at = choices.best_offer(left, shortlists, person, person.gaps[turn.gap], window) else continue
    left[at].free_seats -= 1
    planned[turn.person].booked.push(offers[at])
    proposals.push(Proposal { person: turn.person, offer: at })
  }

  proposals
}

// ## The claims' terms

spec fn is_busy(person: Person, day: Date) -> Bool {
  any other in person.booked { other.day == day }
}

spec fn is_of_use(offer: Offer, person: Person, window: Window) -> Bool {
  offer.day > window.today
    and (offer.site_id is none or offer.site_id == person.site_id)
    and not is_busy(person, offer.day)
    and any gap in person.gaps { offer.closes(gap) }
}
