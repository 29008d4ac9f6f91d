// Shares out the free seats, to the most urgent gaps first.
import time { Date }
import ./choices { Offer, Person, Shortlists, Window }
import ./memos { Memo }
import ./reviews { Review }
import ./standings

// These are positions in the lists that were passed to `propose`. `gap` is the one that the class
// was chosen for, though it may close others too.
pub data Proposal { person: Size, gap: Size, offer: Size }

pub data Turn { person: Size, gap: Size }

// A plan so far, with what would otherwise be worked out again in each round. `placed` is the
// people, with their places in `plan` as if they were booked, and each of them has a memo.
pub data Draft {
  plan: List<Proposal>,
  placed: List<Person>,
  memos: List<Memo>,
  turns: List<Turn>,
  shortlists: Shortlists,
}

// Of two who are as urgent, the one with more gaps goes first, since a seat may close several.
fn turns_by_urgency(people: [Person]) -> List<Turn> {
  claim is_in_order(result, people)

  var turns = List<Turn>()
  for at, person in people {
    invariant every turn in turns { is_turn(turn, people) }
    invariant every who in 0..at {
      every gap in 0..people[who].gaps.size { turns.has(Turn { person: who, gap }) }
    }

    for gap in 0..person.gaps.size { turns.push(Turn { person: at, gap }) }
  }

  turns.sorted_by(turn => {
    gaps = people[turn.person].gaps
    (gaps[turn.gap].urgency(), -gaps.size)
  })
}

// A class that's given for one gap can make an earlier one needless. So this takes back each place
// that's no longer deserved and shares out the seats again, until there's none to take back. Each
// round either drops a needless place, which sets back only gaps that it was too early for, or
// helps a gap that's more urgent than any that it sets back.
pub fn propose(people: [Person], offers: [Offer], window: Window) -> List<Proposal> {
  spec given = Given { people, offers, window }
  claim given.is_possible(result)

  // No gap is left while a free seat would close it, or would close it with better timing. Here
  // and below, a class that's too early for a gap is no reason to give or keep a place.
  claim every turn: Turn { given.is_settled(turn, result) }

  // In the finished plan, each place does something for a gap that the person's other places don't,
  // and no more urgent gap is left wanting that class.
  claim every each in result { given.is_deserved(each, result) }

  // The first round stands, unless it has a place that isn't deserved.
  claim if first_round(people, offers, window) returns first {
    result == first.plan or any each in first.plan { not given.is_deserved(each, first.plan) }
  }

  // However many rounds it took, each place was given in its turn, and was then the best left.
  claim any history: History { given.leads_to(history, result) }

  var draft = first_round(people, offers, window)
  spec var history = History { plans: [[], draft.plan] }
  loop {
    invariant given.is_draft(draft) and given.leads_to(history, draft.plan)

    draft.refresh_memos(people, offers, window)
    review = reviews.look_over(people, offers, window, draft)
    if review.kept.size == draft.plan.size { return take draft.plan }
    spec before = draft.plan
    spec kept = review.kept
    draft.take_back(people, offers, window, review)
    draft.share_out(people, offers, window)
    prove given.is_round(before, kept, draft.plan)
    spec history = History { plans: history.plans + [draft.plan] }
  }
}

fn first_round(people: [Person], offers: [Offer], window: Window) -> Draft {
  spec given = Given { people, offers, window }
  claim given.is_draft(result) and given.is_round([], [], result.plan)
  claim every turn: Turn { given.is_settled(turn, result.plan) }

  var draft = Draft {
    plan: [],
    placed: people,
    memos: people.map(person => memos.of(person, window)),
    turns: turns_by_urgency(people),
    shortlists: choices.shortlists_of(offers),
  }

  draft.share_out(people, offers, window)
  draft
}

// Adds to the places that it has, with one turn for each gap.
fn Draft.share_out(edit self, people: [Person], offers: [Offer], window: Window) {
  spec given = Given { people, offers, window }
  spec kept = old @plan
  proved require given.is_draft(self)
  claim given.is_draft(self)
  claim @plan.size >= kept.size and @plan[..kept.size] == kept
  claim every turn: Turn { given.is_settled(turn, @plan) }

  // Nobody gets a place while a gap that's ahead of theirs could still get one, and each place is
  // the best that was left for its gap.
  claim every k in kept.size..@plan.size { given.is_fair(@plan[k], @plan[..k]) }

  var left = without_seats(offers, @plan)
  for done, turn in @turns {
    invariant given.is_possible(@plan) and given.is_view(@placed, @plan)
    invariant are_memos_of(@memos, @placed, window)
    invariant given.is_left(left, @plan)
    invariant every each in @plan { is_busy(@placed[each.person], offers[each.offer].day) }
    invariant every past in @turns[..done] { given.is_settled(past, @plan) }
    invariant @plan.size >= kept.size and @plan[..kept.size] == kept
    invariant every k in kept.size..@plan.size { given.is_fair(@plan[k], @plan[..k]) }

    person = @placed[turn.person]
    best = best_for(turn.gap, person, @memos[turn.person], left, @shortlists, window)
    proof view_agrees(given, turn, @plan, left, person, best)
    at = best else continue
    next = Proposal { person: turn.person, gap: turn.gap, offer: at }
    proof best_settles(given, turn, @plan, next)
    prove every past in @turns[..done] { given.is_settled(past, @plan + [next]) } by {
      stays_settled(given, past, @plan, next)
    }

    prove every other: Turn {
      if is_ahead(other, turn, people) { @turns[..done].has(other) }
    }

    prove given.is_fair(next, @plan)

    left[at].free_seats -= 1
    @placed[turn.person].booked.push(offers[at])
    @memos[turn.person].is_stale = true
    @plan.push(next)
  }

  prove every turn: Turn {
    if not is_turn(turn, people) { given.is_settled(turn, @plan) }
  }
}

// After the first round, the memo is usually enough to show that the gap can't get a place.
fn best_for(
  gap: Size,
  person: Person,
  memo: Memo,
  offers: [Offer],
  shortlists: Shortlists,
  window: Window,
) -> Size? {
  proved require gap < person.gaps.size and choices.indexes(shortlists, offers)
  proved require memo.is_stale or memos.is_memo_of(memo, person, window)
  claim choices.is_choice(result, offers, person, person.gaps[gap], window)

  if not memo.is_stale {
    listed = choices.listed_on(shortlists, memo.wishes[gap].kind, memo.wishes[gap].days)
    if listed.all(each => offers[each.at].free_seats == 0) { return none }
  }

  choices.best_offer(offers, shortlists, person, person.gaps[gap], window)
}

fn Draft.refresh_memos(edit self, people: [Person], offers: [Offer], window: Window) {
  spec given = Given { people, offers, window }
  proved require given.is_draft(self)
  claim given.is_draft(self) and @plan == old @plan
  claim every memo in @memos { not memo.is_stale }

  for who, person in @placed {
    if @memos[who].is_stale { @memos[who] = memos.of(person, window) }
  }
}

// Leaves only the places that the review has kept.
fn Draft.take_back(
  edit self,
  people: [Person],
  offers: [Offer],
  window: Window,
  take review: Review,
) {
  spec given = Given { people, offers, window }
  proved require given.is_draft(self) and given.is_possible(review.kept)
  proved require given.spares_others(review, @plan)
  claim given.is_draft(self) and @plan == old review.kept

  for who in review.losers {
    invariant are_memos_of(@memos, @placed, window) and @placed.size == people.size
    invariant every i in 0..people.size {
      if review.losers.has(i) and not _rest.has(i) {
        given.is_view_of(i, @placed[i], []) and @memos[i].is_stale
      } else {
        given.is_view_of(i, @placed[i], @plan)
      }
    }

    @placed[who].booked = people[who].booked
    @memos[who].is_stale = true
  }

  for done, each in review.kept {
    invariant are_memos_of(@memos, @placed, window) and @placed.size == people.size
    invariant every i in 0..people.size {
      given.is_view_of(
        i,
        @placed[i],
        if review.losers.has(i) { review.kept[..done] } else { @plan },
      )
    }

    if review.losers.has(each.person) { @placed[each.person].booked.push(offers[each.offer]) }
  }

  @plan = take review.kept
}

// Returns `people`, with their places in `plan` as if they were booked.
pub fn with_places(
  people: [Person],
  offers: [Offer],
  window: Window,
  plan: [Proposal],
) -> List<Person> {
  spec given = Given { people, offers, window }
  proved require every each in plan { each.person < people.size and each.offer < offers.size }
  claim given.is_view(result, plan)

  var placed = copy people
  for each in plan { placed[each.person].booked.push(offers[each.offer]) }

  placed
}

fn without_seats(offers: [Offer], plan: [Proposal]) -> List<Offer> {
  proved require every each in plan { each.offer < offers.size }
  proved require every at in 0..offers.size {
    plan.count(each => each.offer == at) <= offers[at].free_seats
  }

  claim result.size == offers.size and every i in 0..offers.size {
    result[i] == Offer { ..offers[i], free_seats: result[i].free_seats }
      and result[i].free_seats + plan.count(each => each.offer == i) == offers[i].free_seats
  }

  var left = copy offers
  for done, taken in plan {
    invariant left.size == offers.size and every i in 0..offers.size {
      left[i] == Offer { ..offers[i], free_seats: left[i].free_seats }
        and left[i].free_seats + plan[..done].count(each => each.offer == i) == offers[i].free_seats
    }

    left[taken.offer].free_seats -= 1
  }

  left
}

// ## The claims' terms

spec fn is_busy(person: Person, day: Date) -> Bool {
  any other in person.booked { other.day == day }
}

spec fn is_of_use(offer: Offer, person: Person, window: Window) -> Bool {
  offer.day > window.today
    and (offer.site_id is none or offer.site_id == person.sites.on(offer.day))
    and not is_busy(person, offer.day)
    and any gap in person.gaps { offer.closes(gap) }
}

spec fn is_turn(turn: Turn, people: [Person]) -> Bool {
  turn.person < people.size and turn.gap < people[turn.person].gaps.size
}

// Whether `a` is the more urgent gap, or is as urgent and its person has more gaps.
spec fn is_ahead(a: Turn, b: Turn, people: [Person]) -> Bool {
  if not (is_turn(a, people) and is_turn(b, people)) { return false }
  (own, theirs) = (people[a.person].gaps, people[b.person].gaps)
  if standings.is_more_urgent(own[a.gap], theirs[b.gap]) { return true }
  not standings.is_more_urgent(theirs[b.gap], own[a.gap]) and own.size > theirs.size
}

// Every gap has a turn, and none comes after one that it's ahead of.
spec fn is_in_order(turns: [Turn], people: [Person]) -> Bool {
  (every turn: Turn { turns.has(turn) == is_turn(turn, people) }) and every i in 0..turns.size {
    every j in 0..i { not is_ahead(turns[i], turns[j], people) }
  }
}

spec fn are_memos_of(kept: [Memo], people: [Person], window: Window) -> Bool {
  kept.size == people.size
    and every who, memo in kept { memo.is_stale or memos.is_memo_of(memo, people[who], window) }
}

// What `propose` was given. Its methods ask about a plan, or about the first part of one.
pub spec data Given { people: [Person], offers: [Offer], window: Window }

pub spec fn Given.is_possible(self, plan: [Proposal]) -> Bool {
  is_in_range = every each in plan { each.person < @people.size and each.offer < @offers.size }
  if not is_in_range { return false }

  // No class is given more people than it has free seats.
  fits = every at in 0..@offers.size {
    plan.count(each => each.offer == at) <= @offers[at].free_seats
  }

  // Each is an upcoming class that the person can go to, and that closes a gap of theirs.
  helps = every each in plan {
    is_of_use(@offers[each.offer], @people[each.person], @window)
  }

  // Nobody is given two classes on one day.
  fits and helps and every i in 0..plan.size {
    every j in 0..i {
      plan[i].person != plan[j].person or @offers[plan[i].offer].day != @offers[plan[j].offer].day
    }
  }
}

// Whether `placed` is just the people, with their places in `plan` as if they were booked.
pub spec fn Given.is_view(self, placed: [Person], plan: [Proposal]) -> Bool {
  placed.size == @people.size and every who, person in placed { @is_view_of(who, person, plan) }
}

spec fn Given.is_view_of(self, who: Int, placed: Person, plan: [Proposal]) -> Bool {
  person = @people.get(who) else return false
  placed.employee_id == person.employee_id
    and placed.sites == person.sites
    and placed.gaps == person.gaps
    and placed.booked == @places_of(who, plan)
}

pub spec fn Given.is_draft(self, draft: Draft) -> Bool {
  @is_possible(draft.plan)
    and @is_view(draft.placed, draft.plan)
    and are_memos_of(draft.memos, draft.placed, @window)
    and is_in_order(draft.turns, @people)
    and choices.indexes(draft.shortlists, @offers)
}

// Whether `left` is just the offers, without the seats that `plan` has taken.
spec fn Given.is_left(self, left: [Offer], plan: [Proposal]) -> Bool {
  left.size == @offers.size and every i in 0..@offers.size {
    left[i] == Offer { ..@offers[i], free_seats: left[i].free_seats }
      and left[i].free_seats + plan.count(each => each.offer == i) == @offers[i].free_seats
  }
}

// Whether everyone but the review's losers has the same places as in `plan`.
pub spec fn Given.spares_others(self, review: Review, plan: [Proposal]) -> Bool {
  (every who in review.losers { who < @people.size }) and every who in 0..@people.size {
    review.losers.has(who) or @places_of(who, review.kept) == @places_of(who, plan)
  }
}

// The classes that this person had already, and then those that are proposed for them.
pub spec fn Given.places_of(self, who: Int, plan: [Proposal]) -> [Offer] {
  person = @people.get(who) else return []
  person.booked + plan.flat_map(each => {
    if each.person == who and each.offer < @offers.size { [@offers[each.offer]] } else { [] }
  })
}

// Whether the class still has a seat, and would help the gap.
pub spec fn Given.is_available(self, at: Int, turn: Turn, plan: [Proposal]) -> Bool {
  offer = @offers.get(at) else return false
  if not is_turn(turn, @people) { return false }
  person = @people[turn.person]
  plan.count(each => each.offer == at) < offer.free_seats
    and choices.is_wanted(
      offer,
      person,
      person.gaps[turn.gap],
      @places_of(turn.person, plan),
      @window,
    )
}

pub spec fn Given.is_settled(self, turn: Turn, plan: [Proposal]) -> Bool {
  opaque
  every at in 0..@offers.size { not @is_available(at, turn, plan) }
}

// Whether some gap that it isn't too early for would be worse off without this place, and no gap
// that the class would help is more urgent than that one.
pub spec fn Given.is_deserved(self, place: Proposal, plan: [Proposal]) -> Bool {
  opaque
  person = @people.get(place.person) else return false
  offer = @offers.get(place.offer) else return false
  others = @places_of(place.person, plan).filter(other => other.day != offer.day)
  any gap in person.gaps {
    choices.adds_to(offer, gap, others, @window.by) and every who, rival in @people {
      every theirs in rival.gaps {
        if choices.is_wanted(offer, rival, theirs, @places_of(who, plan), @window) {
          not standings.is_more_urgent(theirs, gap)
        }
      }
    }
  }
}

// Whether the class is available, and isn't too long a wait after another that is.
spec fn Given.competes(self, at: Int, turn: Turn, plan: [Proposal]) -> Bool {
  if not @is_available(at, turn, plan) { return false }
  gap = @people[turn.person].gaps[turn.gap]
  every other in 0..@offers.size {
    if @is_available(other, turn, plan) {
      not choices.is_long_after(@offers[at], @offers[other], gap)
    }
  }
}

// Whether no available class has better timing, and none that competes is better at all.
spec fn Given.is_best(self, at: Int, turn: Turn, plan: [Proposal]) -> Bool {
  opaque
  if not @competes(at, turn, plan) { return false }
  (person, places) = (@people[turn.person], @places_of(turn.person, plan))
  (gap, by) = (person.gaps[turn.gap], @window.by)
  has_best_timing = every other in 0..@offers.size {
    if @is_available(other, turn, plan) {
      choices.lateness(@offers[at], gap, by) <= choices.lateness(@offers[other], gap, by)
    }
  }

  has_best_timing and every other in 0..@offers.size {
    if @competes(other, turn, plan) {
      choices.is_as_good(@offers[at], @offers[other], person, gap, places, by)
    }
  }
}

spec fn Given.is_fair(self, next: Proposal, earlier: [Proposal]) -> Bool {
  opaque
  turn = Turn { person: next.person, gap: next.gap }
  @is_best(next.offer, turn, earlier) and every other: Turn {
    if is_ahead(other, turn, @people) { @is_settled(other, earlier) }
  }
}

// Whether one round can lead from `before` to `after`. It takes back only places that aren't
// deserved, which leaves `kept`, and each place that it adds is fair when it's added.
spec fn Given.is_round(self, before: [Proposal], kept: [Proposal], after: [Proposal]) -> Bool {
  opaque
  if not (@is_possible(after) and kept.size <= after.size and after[..kept.size] == kept) {
    return false
  }

  (every each in kept { before.has(each) })
    and (every each in before { kept.has(each) or not @is_deserved(each, before) })
    and every k in kept.size..after.size { @is_fair(after[k], after[..k]) }
}

// The plan as it was at the start, and after each round.
spec data History { plans: List<List<Proposal>> }

// Whether it starts with no places, and goes a round at a time to `last`.
spec fn Given.leads_to(self, history: History, last: [Proposal]) -> Bool {
  plans = history.plans
  plans.size > 0
    and plans[0].is_empty()
    and plans[plans.size - 1] == last
    and every i in 1..plans.size {
      any kept: [Proposal] { @is_round(plans[i - 1], kept, plans[i]) }
    }
}

// ## Lemmas

// A later proposal only takes a seat and a day away.
proof fn stays_settled(given: Given, turn: Turn, plan: [Proposal], next: Proposal) {
  require given.is_settled(turn, plan)
  claim given.is_settled(turn, plan + [next])
}

// No class that's left has better timing than the best one.
proof fn best_settles(given: Given, turn: Turn, plan: [Proposal], next: Proposal) {
  require next.person == turn.person and given.is_best(next.offer, turn, plan)
  claim given.is_settled(turn, plan + [next])
}

// `left` and `person` are the loop's own view of the plan so far.
proof fn view_agrees(
  given: Given,
  turn: Turn,
  plan: [Proposal],
  left: [Offer],
  person: Person,
  best: Size?,
) {
  require is_turn(turn, given.people) and left.size == given.offers.size
  require person.sites == given.people[turn.person].sites
  require person.gaps == given.people[turn.person].gaps
  require person.booked == given.places_of(turn.person, plan)
  require every i in 0..left.size {
    left[i] == Offer { ..given.offers[i], free_seats: left[i].free_seats }
      and left[i].free_seats + plan.count(each => each.offer == i) == given.offers[i].free_seats
  }

  require choices.is_choice(best, left, person, person.gaps[turn.gap], given.window)

  claim if best is some(at) { given.is_best(at, turn, plan) } else { given.is_settled(turn, plan) }

  spec gap = person.gaps[turn.gap]
  prove every i in 0..left.size {
    given.is_available(i, turn, plan)
      == (left[i].free_seats > 0
        and choices.is_wanted(left[i], person, gap, person.booked, given.window))
  }

  prove every i in 0..left.size {
    choices.gaps_helped(left[i], person, person.booked, given.window.by) == choices.gaps_helped(
      given.offers[i],
      given.people[turn.person],
      person.booked,
      given.window.by,
    )
  }
}
