// What each round of a plan asks about a person. A round changes few people's places, so the
// answers are kept until it changes theirs.
import time { Date }
import ./choices { Days, GapKind, Offer, Person, Window }
import ./standings { Standing }

// Where to look for the classes that one gap wants.
pub data Wish { kind: GapKind, days: Days, urgency: Int }

// The urgency of the most urgent gap that needs the place on that day, or none if no gap does.
data Stake { day: Date, urgency: Int? }

// It has a wish for each of the person's gaps, and a stake for each of their places.
pub type Memo { pub is_stale: Bool, pub readonly wishes: List<Wish>, stakes: List<Stake> }

pub fn of(person: Person, window: Window) -> Memo {
  claim not result.is_stale and is_memo_of(result, person, window)

  Memo {
    is_stale: false,
    wishes: person.gaps.map(gap => Wish {
      kind: choices.kind_of(gap, window.today),
      days: person.days_for(gap, window.by),
      urgency: gap.urgency(),
    }),
    stakes: person.booked.map(offer => stake_in(offer, person, window)),
  }
}

fn stake_in(offer: Offer, person: Person, window: Window) -> Stake {
  claim is_stake_in(result, offer, person, window)

  var urgency: Int? = none
  for gap in person.gaps {
    if offer.is_needed_for(gap, person.booked, window.by) {
      urgency = min(gap.urgency(), urgency else Int.max_value())
    }
  }

  Stake { day: offer.day, urgency }
}

// Whether the person needs their place on that day, for a gap that's as urgent as `rival`.
pub fn Memo.deserves(self, day: Date, rival: Int) -> Bool {
  @stakes.any(stake => stake.day == day and stake.urgency is some(urgency) and urgency <= rival)
}

// What `deserves` means, for someone who has no other place on that day.
pub proof fn deserves_means(memo: Memo, person: Person, offer: Offer, rival: Int, window: Window) {
  require is_memo_of(memo, person, window)
  require person.booked.has(offer)
  require every other in person.booked { other.day != offer.day or other == offer }
  claim memo.deserves(offer.day, rival) == is_needed(person, offer, rival, window)
}

// ## The claims' terms

pub spec fn is_needed(person: Person, offer: Offer, rival: Int, window: Window) -> Bool {
  others = person.booked.filter(other => other.day != offer.day)
  any gap in person.gaps {
    gap.urgency() <= rival and choices.adds_to(offer, gap, others, window.by)
  }
}

spec fn is_stake_in(stake: Stake, offer: Offer, person: Person, window: Window) -> Bool {
  stake.day == offer.day and every rival: Int {
    is_needed(person, offer, rival, window) == (stake.urgency is some(urgency) and urgency <= rival)
  }
}

pub spec fn is_wish_of(wish: Wish, person: Person, gap: Standing, window: Window) -> Bool {
  wish.kind == choices.kind_of(gap, window.today)
    and wish.urgency == gap.urgency()
    and choices.spans(wish.days, person, gap, window.by)
}

pub spec fn is_memo_of(memo: Memo, person: Person, window: Window) -> Bool {
  memo.wishes.size == person.gaps.size
    and memo.stakes.size == person.booked.size
    and (every at, gap in person.gaps { is_wish_of(memo.wishes[at], person, gap, window) })
    and every at, offer in person.booked { is_stake_in(memo.stakes[at], offer, person, window) }
}
