// What a manager is told about a plan: the places, what each closes, and the gaps that are left.
import json { Json }
import time { Date }
import ./choices { Offer, Person, Shortlists, Window }
import ./plans { Given, Proposal }
import ./standings { Standing }

// `closes` has the ids of trainings.
pub data Proposed { employee_id: Int, class_id: Int, day: Date, closes: List<Int> }

// With `no_seat`, each class that would do is full, or on a day when the employee has another.
pub type Reason = no_class | no_seat
pub data Unplaced { employee_id: Int, training_id: Int, reason: Reason }

pub data Plan { by: Date, proposals: List<Proposed>, unplaced: List<Unplaced> }
pub Plan is Json

pub fn plan_for(people: [Person], offers: [Offer], window: Window) -> Plan {
  spec given = Given { people, offers, window }
  claim result.by == window.by

  // The places are those that the planner chose, each with just the gaps that it closes.
  claim if plans.propose(people, offers, window) returns chosen {
    result.proposals.size == chosen.size and every k, each in chosen {
      describes(result.proposals[k], people[each.person], offers[each.offer])
    }
  }

  // A gap is listed as unplaced just when none of the person's places, old or new, closes it.
  claim if plans.propose(people, offers, window) returns chosen {
    every entry: Unplaced {
      result.unplaced.has(entry) == any who, person in people {
        is_left_out(entry, person, given.places_of(who, chosen), offers, window.today)
      }
    }
  }

  // No place is listed as closing nothing.
  claim every place in result.proposals { not place.closes.is_empty() }

  chosen = plans.propose(people, offers, window)
  placed = plans.with_places(people, offers, window, chosen)
  Plan {
    by: window.by,
    proposals: chosen.map(each => proposed(people[each.person], offers[each.offer])),
    unplaced: unplaced(placed, offers, window.today),
  }
}

fn proposed(person: Person, offer: Offer) -> Proposed {
  claim describes(result, person, offer)

  Proposed {
    employee_id: person.employee_id,
    class_id: offer.class_id,
    day: offer.day,
    closes: person.gaps.filter(gap => offer.closes(gap)).map(gap => gap.training_id),
  }
}

// Lists the gaps that no place closes, whether it's confirmed or proposed.
fn unplaced(people: [Person], offers: [Offer], today: Date) -> List<Unplaced> {
  claim every entry: Unplaced {
    result.has(entry)
      == any person in people { is_left_out(entry, person, person.booked, offers, today) }
  }

  shortlists = choices.shortlists_of(offers)
  var found = List<Unplaced>()
  for person in people { found.append(unplaced_of(person, offers, shortlists, today)) }

  found
}

fn unplaced_of(
  person: Person,
  offers: [Offer],
  shortlists: Shortlists,
  today: Date,
) -> List<Unplaced> {
  proved require choices.indexes(shortlists, offers)
  claim every entry: Unplaced {
    result.has(entry) == is_left_out(entry, person, person.booked, offers, today)
  }

  var found = List<Unplaced>()
  for gap in person.gaps {
    if person.booked.any(offer => offer.closes(gap)) { continue }
    found.push(Unplaced {
      employee_id: person.employee_id,
      training_id: gap.training_id,
      reason: reason_for(person, gap, offers, shortlists, today),
    })
  }

  found
}

fn reason_for(
  person: Person,
  gap: Standing,
  offers: [Offer],
  shortlists: Shortlists,
  today: Date,
) -> Reason {
  proved require choices.indexes(shortlists, offers)
  claim (result is :no_seat) == any offer in offers { would_do(offer, person, gap, today) }

  has_class = shortlists.get(choices.kind_of(gap, today)) is some(listed) and listed.any(each => {
    offer = offers[each.at]
    offer.is_open_to(person, today) and offer.closes(gap) and not offer.is_too_early_for(gap)
  })

  if has_class { :no_seat } else { :no_class }
}

// What `no_seat` means. Unless a place closes the gap, each class that would do is full, or is on a
// day when the person has another.
pub proof fn no_seat_is_true(
  people: [Person],
  offers: [Offer],
  window: Window,
  who: Size,
  gap: Size,
  at: Size,
) {
  require who < people.size and gap < people[who].gaps.size and at < offers.size
  require would_do(offers[at], people[who], people[who].gaps[gap], window.today)

  spec given = Given { people, offers, window }
  claim if plans.propose(people, offers, window) returns chosen {
    chosen.count(each => each.offer == at) == offers[at].free_seats
      or any place in given.places_of(who, chosen) {
        place.closes(people[who].gaps[gap]) or place.day == offers[at].day
      }
  }

  prove if plans.propose(people, offers, window) returns chosen {
    given.is_settled(plans.Turn { person: who, gap }, chosen)
      and not given.is_available(at, plans.Turn { person: who, gap }, chosen)
  }
}

// ## The claims' terms

spec fn describes(place: Proposed, person: Person, offer: Offer) -> Bool {
  place.employee_id == person.employee_id
    and place.class_id == offer.class_id
    and place.day == offer.day
    and every id: Int {
      place.closes.has(id) == any gap in person.gaps { gap.training_id == id and offer.closes(gap) }
    }
}

// Whether the class is one for this gap, whether or not it has a seat.
spec fn would_do(offer: Offer, person: Person, gap: Standing, today: Date) -> Bool {
  offer.day > today
    and (offer.site_id is none or offer.site_id == person.sites.on(offer.day))
    and offer.closes(gap)
    and not choices.is_too_early(offer, gap)
}

spec fn is_left_out(
  entry: Unplaced,
  person: Person,
  places: [Offer],
  offers: [Offer],
  today: Date,
) -> Bool {
  any gap in person.gaps { reports(entry, person, gap, places, offers, today) }
}

// Whether `entry` names this gap, which none of `places` closes, with the right reason.
spec fn reports(
  entry: Unplaced,
  person: Person,
  gap: Standing,
  places: [Offer],
  offers: [Offer],
  today: Date,
) -> Bool {
  entry.employee_id == person.employee_id
    and entry.training_id == gap.training_id
    and (entry.reason is :no_seat) == offers.any(offer => would_do(offer, person, gap, today))
    and every place in places { not place.closes(gap) }
}
