// Looks over a plan for places that the rest of it has made needless.
import ./choices { Listed, Offer, Person, Shortlists, Window }
import ./plans { Given, Proposal }
import ./standings { Standing }

// This takes only one place from each person, since two may each make the other needless.
pub fn without_undeserved(
  people: [Person],
  offers: [Offer],
  window: Window,
  plan: [Proposal],
) -> List<Proposal> {
  spec given = Given { people, offers, window }
  proved require given.is_possible(plan)
  claim given.is_possible(result)
  claim (result.size == plan.size) == every each in plan { given.is_deserved(each, plan) }

  // No place is added or changed, and none that's deserved is taken back.
  claim every each in result { plan.has(each) }
  claim every each in plan { result.has(each) or not given.is_deserved(each, plan) }

  placed = plans.with_places(people, offers, window, plan)
  rivals = rival_urgencies(placed, offers, window)
  var kept = List<Proposal>(), losers = Set<Size>()
  for done, each in plan {
    invariant given.is_possible(kept)
    invariant every at in 0..offers.size {
      kept.count(one => one.offer == at) <= plan[..done].count(one => one.offer == at)
    }

    invariant every one in kept { plan[..done].has(one) }

    // Nothing is taken back until an undeserved place is met, and the first of those always is.
    invariant kept.size <= done
      and (kept.size == done) == every one in plan[..done] { given.is_deserved(one, plan) }
    invariant if kept.size == done { losers.is_empty() }
    invariant every one in plan[..done] { kept.has(one) or not given.is_deserved(one, plan) }

    is_deserved = deserves(placed[each.person], offers[each.offer], rivals[each.offer], window)
    proof deserves_is_right(given, plan, placed, each, rivals[each.offer], is_deserved)
    if is_deserved or losers.has(each.person) { kept.push(each) } else { losers.add(each.person) }
  }

  kept
}

// Whether the person needs their place in this class, for a gap that's as urgent as `rival`.
fn deserves(person: Person, offer: Offer, rival: Int, window: Window) -> Bool {
  claim result == is_needed(person, offer, rival, window)

  others = person.booked.filter(other => other.day != offer.day)
  person.gaps.any(gap => gap.urgency() <= rival and offer.helps(gap, others, window.by))
}

// For each class, the urgency of the most urgent gap that it would help, if it had a seat.
fn rival_urgencies(people: [Person], offers: [Offer], window: Window) -> List<Int> {
  claim result.size == offers.size
  claim every at, offer in offers { is_rival(result[at], offer, people, window) }

  shortlists = choices.shortlists_of(offers)
  var rivals = List.filled(offers.size, Int.max_value())
  for who, person in people {
    invariant every at, offer in offers { is_real(rivals[at], offer, people, window) }

    for done, gap in person.gaps {
      invariant every at, offer in offers {
        every seen in people[..who] { bounds(rivals[at], offer, seen, seen.gaps, window) }
      }

      invariant every at, offer in offers {
        bounds(rivals[at], offer, person, person.gaps[..done], window)
      }

      add_rival(edit rivals, offers, shortlists, person, gap, window)
    }
  }

  rivals
}

fn add_rival(
  edit rivals: [Int],
  offers: [Offer],
  shortlists: Shortlists,
  person: Person,
  gap: Standing,
  window: Window,
) {
  proved require choices.indexes(shortlists, offers) and rivals.size == offers.size
  claim every at, offer in offers {
    rivals[at]
      == if choices.is_wanted(offer, person, gap, person.booked, window) {
        min(old rivals[at], gap.urgency())
      } else {
        old rivals[at]
      }
  }

  urgency = gap.urgency()
  days = person.days_for(gap, window)
  listed = choices.listed_on(shortlists, choices.kind_of(gap, window.today), days)
  for done, Listed { at, .. } in listed {
    invariant every i, offer in offers {
      rivals[i]
        == if listed[..done].any(each => each.at == i)
            and choices.is_wanted(offer, person, gap, person.booked, window) {
              min((old rivals)[i], urgency)
            } else {
              (old rivals)[i]
            }
    }

    if urgency < rivals[at] and offers[at].is_wanted_by(person, gap, window) {
      rivals[at] = urgency
    }
  }
}

// ## The claims' terms

spec fn is_needed(person: Person, offer: Offer, rival: Int, window: Window) -> Bool {
  others = person.booked.filter(other => other.day != offer.day)
  any gap in person.gaps {
    gap.urgency() <= rival and choices.adds_to(offer, gap, others, window.by)
  }
}

spec fn is_rival(urgency: Int, offer: Offer, people: [Person], window: Window) -> Bool {
  is_real(urgency, offer, people, window)
    and every person in people { bounds(urgency, offer, person, person.gaps, window) }
}

// Whether a gap with this urgency wants the class, or it stands for no gap at all.
spec fn is_real(urgency: Int, offer: Offer, people: [Person], window: Window) -> Bool {
  urgency == Int.max_value() or any person in people {
    any gap in person.gaps {
      gap.urgency() == urgency and choices.is_wanted(offer, person, gap, person.booked, window)
    }
  }
}

// Whether none of these gaps that wants the class is more urgent than `urgency`.
spec fn bounds(
  urgency: Int,
  offer: Offer,
  person: Person,
  gaps: [Standing],
  window: Window,
) -> Bool {
  every gap in gaps {
    if choices.is_wanted(offer, person, gap, person.booked, window) { urgency <= gap.urgency() }
  }
}

// ## Lemmas

proof fn deserves_is_right(
  given: Given,
  plan: [Proposal],
  placed: [Person],
  place: Proposal,
  rival: Int,
  answer: Bool,
) {
  require given.is_view(placed, plan)
    and place.person < placed.size
    and place.offer < given.offers.size
  require is_rival(rival, given.offers[place.offer], placed, given.window)
  require answer == is_needed(placed[place.person], given.offers[place.offer], rival, given.window)
  claim answer == given.is_deserved(place, plan)

  spec offer = given.offers[place.offer]
  prove every who, person in given.people {
    every gap in person.gaps {
      choices.is_wanted(offer, person, gap, given.places_of(who, plan), given.window)
        == choices.is_wanted(offer, placed[who], gap, placed[who].booked, given.window)
    }
  }

  prove every person in given.people {
    every theirs in person.gaps {
      every gap in given.people[place.person].gaps {
        standings.is_more_urgent(theirs, gap) == (theirs.urgency() < gap.urgency())
      }
    }
  }
}
