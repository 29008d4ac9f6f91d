// Looks over a plan for places that the rest of it has made needless.
import ./choices { Listed, Offer, Person, Shortlists, Window }
import ./memos { Memo, Wish, is_needed }
import ./plans { Draft, Given, Proposal }
import ./standings { Standing }

// The places that stay, and the positions of the people who lose one.
pub data Review { kept: List<Proposal>, losers: Set<Size> }

// This takes only one place from each person, since two may each make the other needless.
pub fn look_over(people: [Person], offers: [Offer], window: Window, draft: Draft) -> Review {
  spec given = Given { people, offers, window }
  proved require given.is_draft(draft) and every memo in draft.memos { not memo.is_stale }
  claim given.is_possible(result.kept) and given.spares_others(result, draft.plan)
  claim (result.kept.size == draft.plan.size)
    == every each in draft.plan { given.is_deserved(each, draft.plan) }

  // No place is added or changed, and none that's deserved is taken back.
  claim every each in result.kept { draft.plan.has(each) }
  claim every each in draft.plan {
    result.kept.has(each) or not given.is_deserved(each, draft.plan)
  }

  Draft { plan, placed, shortlists, .. } = draft
  rivals = rival_urgencies(placed, draft.memos, offers, shortlists, window)
  var kept = List<Proposal>(), losers = Set<Size>()
  for done, each in plan {
    invariant given.is_possible(kept)
    invariant every at in 0..offers.size {
      kept.count(one => one.offer == at) <= plan[..done].count(one => one.offer == at)
    }

    invariant every one in kept { plan[..done].has(one) }
    invariant given.spares_others(Review { kept, losers }, plan[..done])

    // Nothing is taken back until an undeserved place is met, and the first of those always is.
    invariant kept.size <= done
      and (kept.size == done) == every one in plan[..done] { given.is_deserved(one, plan) }

    (memo, offer, rival) = (draft.memos[each.person], offers[each.offer], rivals[each.offer])
    is_deserved = memo.deserves(offer.day, rival)
    proof place_is_alone(given, plan, each)
    proof memos.deserves_means(memo, placed[each.person], offer, rival, window)
    proof deserves_is_right(given, plan, placed, each, rival, is_deserved)
    if is_deserved or losers.has(each.person) { kept.push(each) } else { losers.add(each.person) }
  }

  Review { kept, losers }
}

// For each class, the urgency of the most urgent gap that it would help, if it had a seat.
fn rival_urgencies(
  people: [Person],
  fresh: [Memo],
  offers: [Offer],
  shortlists: Shortlists,
  window: Window,
) -> List<Int> {
  proved require choices.indexes(shortlists, offers) and fresh.size == people.size
  proved require every who, person in people { memos.is_memo_of(fresh[who], person, window) }
  claim result.size == offers.size
  claim every at, offer in offers { is_rival(result[at], offer, people, window) }

  var rivals = List.filled(offers.size, Int.max_value())
  for who, person in people {
    invariant every at, offer in offers { is_real(rivals[at], offer, people, window) }

    for done, gap in person.gaps {
      invariant every at, offer in offers {
        every seen in people[..who] { bounds(rivals[at], offer, seen, seen.gaps, window) }
      }

      invariant every at, offer in offers {
        bounds(rivals[at], offer, person, person.gaps[..done], window)
      }

      add_rival(edit rivals, offers, shortlists, person, gap, fresh[who].wishes[done], window)
    }
  }

  rivals
}

fn add_rival(
  edit rivals: [Int],
  offers: [Offer],
  shortlists: Shortlists,
  person: Person,
  gap: Standing,
  wish: Wish,
  window: Window,
) {
  proved require choices.indexes(shortlists, offers) and rivals.size == offers.size
  proved require memos.is_wish_of(wish, person, gap, window)
  claim every at, offer in offers {
    rivals[at]
      == if choices.is_wanted(offer, person, gap, person.booked, window) {
        min(old rivals[at], gap.urgency())
      } else {
        old rivals[at]
      }
  }

  listed = choices.listed_on(shortlists, wish.kind, wish.days)
  for done, Listed { at, .. } in listed {
    invariant every i, offer in offers {
      rivals[i]
        == if listed[..done].any(each => each.at == i)
            and choices.is_wanted(offer, person, gap, person.booked, window) {
              min((old rivals)[i], wish.urgency)
            } else {
              (old rivals)[i]
            }
    }

    if wish.urgency < rivals[at] and offers[at].is_wanted_by(person, gap, window) {
      rivals[at] = wish.urgency
    }
  }
}

// ## The claims' terms

spec fn is_rival(urgency: Int, offer: Offer, people: [Person], window: Window) -> Bool {
  is_real(urgency, offer, people, window)
    and every person in people { bounds(urgency, offer, person, person.gaps, window) }
}

// Whether a gap with this urgency wants the class, or it stands for no gap at all.
spec fn is_real(urgency: Int, offer: Offer, people: [Person], window: Window) -> Bool {
  urgency == Int.max_value() or any person in people {
    any gap in person.gaps {
      gap.urgency() == urgency and choices.is_wanted(offer, person, gap, person.booked, window)
    }
  }
}

// Whether none of these gaps that wants the class is more urgent than `urgency`.
spec fn bounds(
  urgency: Int,
  offer: Offer,
  person: Person,
  gaps: [Standing],
  window: Window,
) -> Bool {
  every gap in gaps {
    if choices.is_wanted(offer, person, gap, person.booked, window) { urgency <= gap.urgency() }
  }
}

// ## Lemmas

// A proposed class is the only one that its person has on its day.
proof fn place_is_alone(given: Given, plan: [Proposal], place: Proposal) {
  require given.is_possible(plan) and plan.has(place)

  spec offer = given.offers[place.offer]
  claim given.places_of(place.person, plan).has(offer)
  claim every other in given.places_of(place.person, plan) {
    other.day != offer.day or other == offer
  }
}

proof fn deserves_is_right(
  given: Given,
  plan: [Proposal],
  placed: [Person],
  place: Proposal,
  rival: Int,
  answer: Bool,
) {
  require given.is_view(placed, plan)
    and place.person < placed.size
    and place.offer < given.offers.size
  require is_rival(rival, given.offers[place.offer], placed, given.window)
  require answer == is_needed(placed[place.person], given.offers[place.offer], rival, given.window)
  claim answer == given.is_deserved(place, plan)

  spec offer = given.offers[place.offer]
  prove every who, person in given.people {
    every gap in person.gaps {
      choices.is_wanted(offer, person, gap, given.places_of(who, plan), given.window)
        == choices.is_wanted(offer, placed[who], gap, placed[who].booked, given.window)
    }
  }

  prove every person in given.people {
    every theirs in person.gaps {
      every gap in given.people[place.person].gaps {
        standings.is_more_urgent(theirs, gap) == (theirs.urgency() < gap.urgency())
      }
    }
  }
}
