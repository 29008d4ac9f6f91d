// Which class is best for one gap of one person.
import sql { Row }
import time { Date }
import ./needs { Demand }
import ./qualifications { Pass }
import ./standings { Credit, Standing, is_unmet }
import ./timelines { Timeline }

// A class that's on offer. One with no site is open to every site.
pub data Offer {
  class_id: Int,
  day: Date,
  site_id: Int?,
  is_refresher: Bool,
  training_ids: List<Int>,
  free_seats: Size,
}

pub Offer is Row

// `sites` has the id of their site on each day, and `booked` the classes in which they already hold
// a place.
pub data Person {
  employee_id: Int,
  sites: Timeline<Int>,
  gaps: List<Standing>,
  booked: List<Offer>,
}

// A plan has classes after `today`, for the gaps that will be open by the day `by`.
pub data Window { today: Date, by: Date }

// Whether a pass in this class is what they need, on its day or when the gap is due, whichever is
// later. Only recorded passes are relied on, so a refresher is never planned on top of a course
// that someone might fail.
pub fn Offer.closes(self, gap: Standing) -> Bool {
  // Nobody is sent to a class in something else, or to a refresher after they've lapsed.
  claim if result {
    @training_ids.has(gap.training_id) and not (@is_refresher and gap.is_due_by(@day))
  }

  // A full course is always a way back, for as long as they're lacking.
  claim if @training_ids.has(gap.training_id) and not @is_refresher and gap.is_due_by(@day) {
    result == (gap.outlook.on(@day) is some(cover) and cover.is_lacking_on(@day))
  }

  if not @training_ids.has(gap.training_id) { return false }
  needed_on = max(@day, gap.due_on else return false)
  cover = gap.outlook.on(needed_on) else return false
  cover.is_lacking_on(needed_on)
    and Pass { day: @day, is_refresher: @is_refresher }.counts_for(cover, gap.outlook)
    and qualifications.earned_on(@day, cover.renewal_months).lasts_through(needed_on)
}

// What `closes` means for the employee.
pub proof fn closing_ends_the_lack(
  offer: Offer,
  gap: Standing,
  due_on: Date,
  demand: Demand,
  credits: [Credit],
  window: Window,
) {
  require standings.is_line(gap, demand, credits, window.today, window.by) and gap.due_on == due_on
  require offer.training_ids.has(gap.training_id) and offer.day >= window.today
  require every credit in credits { credit.pass.day <= offer.day }  // None is in the future.

  spec pass = Pass { day: offer.day, is_refresher: offer.is_refresher }
  spec with_pass = credits + [Credit { training_id: gap.training_id, pass }]
  spec later = if offer.day > due_on { offer.day } else { due_on }

  // On the later of the two days, they'd lack the training without its pass, and wouldn't with it.
  claim offer.closes(gap)
    == (is_unmet(demand, credits, later) and not is_unmet(demand, with_pass, later))

  // Before it's due, a class will do just when its period runs past that day. That goes for a
  // refresher too, if the training is demanded on its day.
  claim if offer.day < due_on
      and (not offer.is_refresher or demand.needs.on(offer.day) is not none) {
    offer.closes(gap) == qualifications.is_within(due_on, offer.day, gap.renewal_months)
  }

  // With no moves, it closes the gap just when it would qualify them on any day that they'd
  // otherwise be lacking.
  claim if demand.needs.changes.is_empty() {
    offer.closes(gap) == any day: Date {
      day >= offer.day and is_unmet(demand, credits, day) and not is_unmet(demand, with_pass, day)
    }
  }

  spec passes = standings.passes_in(gap.training_id, credits)
  prove standings.passes_in(gap.training_id, with_pass) == passes + [pass]
  qualifications.one_more_pass(passes, gap.outlook, pass, demand)
}

pub fn Offer.is_open_to(self, person: Person, today: Date) -> Bool {
  @day > today and (@site_id is none or @site_id == person.sites.on(@day))
}

// When a class comes for a gap, from best to worst. The first two both come before it's due, but
// a pass in the second would itself lapse by the date that was asked about.
type Timing = lasting | before_lapse | by_the_date | later

fn Offer.timing(self, gap: Standing, by: Date) -> Timing {
  claim Int(result) == lateness(self, gap, by)

  if gap.is_due_by(@day) {
    return if @day <= by { :by_the_date } else { :later }
  }

  if qualifications.earned_on(@day, gap.renewal_months).lasts_through(by) {
    :lasting
  } else {
    :before_lapse
  }
}

// How many days before a gap is due a class may be proposed for it.
const max_days_early = 90

pub fn Offer.is_too_early_for(self, gap: Standing) -> Bool {
  claim result == is_too_early(self, gap)

  due_on = gap.due_on else return false
  @day.day_number() + max_days_early < due_on.day_number()
}

// Whether the gap is a reason to take the class, which has to close it with better timing than any
// that's already booked. One that's booked counts even if it's too early.
pub fn Offer.helps(self, gap: Standing, booked: [Offer], by: Date) -> Bool {
  claim result == adds_to(self, gap, booked, by)

  @closes(gap) and not @is_too_early_for(gap) and booked.all(other => @beats(other, gap, by))
}

// Like `helps`, for a class that's already one of `booked`.
pub fn Offer.is_needed_for(self, gap: Standing, booked: [Offer], by: Date) -> Bool {
  claim result == adds_to(self, gap, booked.filter(other => other.day != @day), by)

  @closes(gap)
    and not @is_too_early_for(gap)
    and booked.all(other => other.day == @day or @beats(other, gap, by))
}

fn Offer.beats(self, other: Offer, gap: Standing, by: Date) -> Bool {
  not other.closes(gap) or Int(@timing(gap, by)) < Int(other.timing(gap, by))
}

pub fn Offer.suits(self, person: Person, gap: Standing, window: Window) -> Bool {
  claim result == can_take(self, person, gap, window)

  @free_seats > 0 and @is_wanted_by(person, gap, window)
}

pub fn Offer.is_wanted_by(self, person: Person, gap: Standing, window: Window) -> Bool {
  claim result == is_wanted(self, person, gap, person.booked, window)

  @is_open_to(person, window.today)
    and @helps(gap, person.booked, window.by)
    and person.booked.all(other => other.day != @day)
}

// A run of day numbers, which is empty if `last` comes before `first`.
pub data Days { first: Int, last: Int }

const no_days = Days { first: 1, last: 0 }

pub fn Days.has(self, day: Int) -> Bool { @first <= day <= @last }

// The only days on which a class could help the gap. After a plan's first round, most gaps have a
// place with the best timing that they can get, and so have none.
pub fn Person.days_for(self, gap: Standing, by: Date) -> Days {
  claim spans(result, self, gap, by)

  due = Int((gap.due_on else return no_days).day_number())
  var days = Days { first: due - max_days_early, last: Int.max_value() }
  for other in @booked {
    if not other.closes(gap) { continue }
    better = days_to_beat(other.timing(gap, by), gap, by)
    days = Days { first: max(days.first, better.first), last: min(days.last, better.last) }
  }

  days
}

// The only days on which a class could have better timing than this.
fn days_to_beat(timing: Timing, gap: Standing, by: Date) -> Days {
  claim every offer: Offer {
    if offer.closes(gap) and lateness(offer, gap, by) < Int(timing) { is_on(offer, result) }
  }

  due = Int((gap.due_on else return no_days).day_number())
  in_time = Days { first: Int.min_value(), last: due - 1 }
  match timing {
    :lasting => no_days
    :before_lapse => {
      months = gap.renewal_months else return in_time
      Days { ..in_time, first: (by.plus_months(-months) else return in_time).day_number() }
    }
    :by_the_date => in_time
    :later => Days { ..in_time, last: max(in_time.last, by.day_number()) }
  }
}

// The lowest is best: by its timing, then by how many gaps it closes, and then the earliest.
fn Offer.rank(self, person: Person, gap: Standing, by: Date) -> (Int, Int, Date) {
  claim result.0 == lateness(self, gap, by) and result.2 == @day
  claim result.1 == -gaps_helped(self, person, person.booked, by)

  closed = person.gaps.count(each => @helps(each, person.booked, by))
  (Int(@timing(gap, by)), -closed, @day)
}

// The offers that are worth trying for each kind of gap, in order of day and then of position. With
// this, a gap isn't compared with every class in the company.
pub type Shortlists = Map<GapKind, List<Listed>>

// An offer's day number, and its position.
pub data Listed { day: Int, at: Size }

pub data GapKind { training_id: Int, can_refresh: Bool }

pub fn kind_of(gap: Standing, today: Date) -> GapKind {
  GapKind { training_id: gap.training_id, can_refresh: not gap.is_due_by(today) }
}

fn Offer.kinds(self) -> List<GapKind> {
  claim every kind: GapKind { result.has(kind) == is_for(self, kind) }

  var kinds = List<GapKind>()
  for training_id in @training_ids {
    kinds.push(GapKind { training_id, can_refresh: true })
    if not @is_refresher { kinds.push(GapKind { training_id, can_refresh: false }) }
  }

  kinds
}

spec fn is_for(offer: Offer, kind: GapKind) -> Bool {
  offer.training_ids.has(kind.training_id) and (kind.can_refresh or not offer.is_refresher)
}

pub fn shortlists_of(offers: [Offer]) -> Shortlists {
  claim indexes(result, offers)

  var shortlists = Shortlists()
  for at, offer in offers {
    invariant has_just(shortlists, offers[..at])

    add_to(edit shortlists, offer.kinds(), Listed { day: offer.day.day_number(), at })
  }

  for _, edit listed in shortlists { listed.sort_by(each => each.day) }

  shortlists
}

fn add_to(edit shortlists: Shortlists, kinds: [GapKind], new: Listed) {
  claim every kind: GapKind {
    every each: Listed {
      lists(shortlists, kind, each)
        == (lists(old shortlists, kind, each) or (each == new and kinds.has(kind)))
    }
  }

  for kind in kinds { shortlists.get_or_insert(kind, []).push(new) }
}

// Returns the part of a shortlist that's on these days.
pub fn listed_on(shortlists: Shortlists, kind: GapKind, days: Days) -> [Listed] {
  proved require are_by_day(shortlists)
  claim is_by_day(result)
  claim every each: Listed {
    result.has(each) == (lists(shortlists, kind, each) and days.has(each.day))
  }

  if days.last < days.first { return [] }
  listed = shortlists.get(kind) else return []
  rest = listed[listed.partition_point(each => each.day < days.first)..]
  rest[..rest.partition_point(each => each.day <= days.last)]
}

pub spec fn lists(shortlists: Shortlists, kind: GapKind, each: Listed) -> Bool {
  shortlists.get(kind) is some(listed) and listed.has(each)
}

spec fn is_by_day(listed: [Listed]) -> Bool {
  every i in 0..listed.size {
    every j in 0..i { listed[j].day <= listed[i].day }
  }
}

spec fn are_by_day(shortlists: Shortlists) -> Bool {
  every _, listed in shortlists { is_by_day(listed) }
}

spec fn has_just(shortlists: Shortlists, offers: [Offer]) -> Bool {
  (every _, listed in shortlists {
    every each in listed {
      each.at < offers.size and each.day == offers[each.at].day.day_number()
    }
  })
    and every at in 0..offers.size {
      every kind: GapKind {
        if is_for(offers[at], kind) {
          lists(shortlists, kind, Listed { day: offers[at].day.day_number(), at })
        }
      }
    }
}

pub spec fn indexes(shortlists: Shortlists, offers: [Offer]) -> Bool {
  has_just(shortlists, offers) and are_by_day(shortlists)
}

// How many days longer someone who's lacking may wait, for a course that closes more gaps.
const max_extra_wait = 14

// Returns the position of the best offer, and of the first if several are as good.
pub fn best_offer(
  offers: [Offer],
  shortlists: Shortlists,
  person: Person,
  gap: Standing,
  window: Window,
) -> Size? {
  proved require indexes(shortlists, offers)
  claim (result is none) == every offer in offers { not offer.suits(person, gap, window) }
  claim if result is some(at) { at < offers.size and offers[at].suits(person, gap, window) }

  // It's the best that there is, in terms that don't rest on `suits` or `rank`.
  claim is_choice(result, offers, person, gap, window)

  // Nobody is left to lapse when there's a class that would prevent it.
  claim if result is some(at) and gap.is_due_by(offers[at].day) {
    every offer in offers {
      if offer.suits(person, gap, window) { gap.is_due_by(offer.day) }
    }
  }

  // Nobody is still lacking and waiting for their class 14 days after another that they could have
  // had.
  claim if result is some(at) {
    every offer in offers {
      every day: Date {
        if can_take(offer, person, gap, window) and gap.is_due_by(day) and day < offers[at].day {
          days_from(offer.day, day) < 14
        }
      }
    }
  }

  (kind, days) = (kind_of(gap, window.today), person.days_for(gap, window.by))
  listed = listed_on(shortlists, kind, days)
  earliest = try listed.first_where(each => offers[each.at].suits(person, gap, window))

  // If that one is in time, no class that's late can beat it.
  due = Int((try gap.due_on).day_number())
  last = if earliest.day < due { due - 1 } else { earliest.day + max_extra_wait }
  contenders = listed_on(shortlists, kind, Days { first: earliest.day, last })
  prove every at, offer in offers {
    if can_take(offer, person, gap, window) {
      each = Listed { day: offer.day.day_number(), at }
      listed.has(each) and earliest.day <= each.day and contenders.has(each) == (each.day <= last)
    }
  }

  best = best_of(contenders, earliest.at, offers, person, gap, window)
  prove earliest.day <= offers[best].day.day_number() <= last
  prove every offer in offers {
    if can_take(offer, person, gap, window) and offer.day.day_number() <= last {
      is_as_good(offers[best], offer, person, gap, person.booked, window.by)
    }
  }

  prove every offer in offers { gap.is_due_by(offer.day) == (due <= offer.day.day_number()) }
  prove competes(offers[best], offers, person, gap, window)
  best
}

// Returns the suitable contender that ranks best, or `first` if none beats it. Ranking is slow, so
// this skips those that couldn't win even if they helped every gap that they might.
fn best_of(
  contenders: [Listed],
  first: Size,
  offers: [Offer],
  person: Person,
  gap: Standing,
  window: Window,
) -> Size {
  proved require first < offers.size and can_take(offers[first], person, gap, window)
  proved require every each in contenders {
    each.at < offers.size and each.day == offers[each.at].day.day_number()
  }

  claim is_best_of(result, contenders, first, offers, person, gap, window)

  chances = person.gaps.map(own => {
    is_taught = contenders.any(each => offers[each.at].training_ids.has(own.training_id))
    (own.training_id, if is_taught { person.days_for(own, window.by) } else { no_days })
  })

  var best = first, best_rank = offers[first].rank(person, gap, window.by)
  for done, Listed { day, at } in contenders {
    invariant is_best_of(best, contenders[..done], first, offers, person, gap, window)
    invariant best_rank.0 == lateness(offers[best], gap, window.by)
      and best_rank.1 == -gaps_helped(offers[best], person, person.booked, window.by)
      and best_rank.2 == offers[best].day

    offer = offers[at]
    if offer.free_seats == 0 { continue }
    most = chances.count(((id, days)) => days.has(day) and offer.training_ids.has(id))
    prove every i, own in person.gaps {
      if adds_to(offer, own, person.booked, window.by) {
        chances[i].1.has(day) and offer.training_ids.has(chances[i].0)
      }
    }

    prove gaps_helped(offer, person, person.booked, window.by) <= most
    could_win = (Int(offer.timing(gap, window.by)), -most, offer.day) < best_rank
    if not (could_win and offer.suits(person, gap, window)) { continue }
    rank = offer.rank(person, gap, window.by)
    if rank < best_rank { (best, best_rank) = (at, rank) }
  }

  best
}

// ## The claims' terms
// These take `booked` apart from the person, so that a claim can add places to it.

spec fn days_from(first: Date, last: Date) -> Int { last.day_number() - first.day_number() }

pub spec fn is_too_early(offer: Offer, gap: Standing) -> Bool {
  gap.due_on is some(due_on) and days_from(offer.day, due_on) > 90
}

pub spec fn is_on(offer: Offer, days: Days) -> Bool { days.has(offer.day.day_number()) }

// Whether every class that would help the gap is on one of these days.
pub spec fn spans(days: Days, person: Person, gap: Standing, by: Date) -> Bool {
  every offer: Offer {
    if adds_to(offer, gap, person.booked, by) { is_on(offer, days) }
  }
}

// The lower, the better a class's day is for the gap.
pub spec fn lateness(offer: Offer, gap: Standing, by: Date) -> Int {
  is_in_time = not gap.is_due_by(offer.day)
  if is_in_time and qualifications.is_within(by, offer.day, gap.renewal_months) { return 0 }
  if is_in_time { return 1 }
  if offer.day <= by { 2 } else { 3 }
}

// Whether the class closes the gap and isn't too early, and none of `booked` closes it as well.
pub spec fn adds_to(offer: Offer, gap: Standing, booked: [Offer], by: Date) -> Bool {
  offer.closes(gap) and not is_too_early(offer, gap) and every other in booked {
    if other.closes(gap) { lateness(offer, gap, by) < lateness(other, gap, by) }
  }
}

// Whether the person could go to the class if it had a seat, and it would do the gap some good.
pub spec fn is_wanted(
  offer: Offer,
  person: Person,
  gap: Standing,
  booked: [Offer],
  window: Window,
) -> Bool {
  offer.day > window.today
    and (offer.site_id is none or offer.site_id == person.sites.on(offer.day))
    and adds_to(offer, gap, booked, window.by)
    and every other in booked { other.day != offer.day }
}

pub spec fn gaps_helped(offer: Offer, person: Person, booked: [Offer], by: Date) -> Int {
  person.gaps.count(gap => adds_to(offer, gap, booked, by))
}

// Timing decides, then the number of gaps that each class closes, and then which comes first.
pub spec fn is_as_good(
  a: Offer,
  b: Offer,
  person: Person,
  gap: Standing,
  booked: [Offer],
  by: Date,
) -> Bool {
  later_by = lateness(a, gap, by) - lateness(b, gap, by)
  extra_gaps = gaps_helped(a, person, booked, by) - gaps_helped(b, person, booked, by)
  if later_by != 0 { return later_by < 0 }
  if extra_gaps != 0 { return extra_gaps > 0 }
  a.day <= b.day
}

// Whether `other` rules the class out: the person would already be lacking on its day, and would
// then wait over 14 days more.
pub spec fn is_long_after(offer: Offer, other: Offer, gap: Standing) -> Bool {
  gap.is_due_by(other.day) and days_from(other.day, offer.day) > 14
}

// Whether `choice` is the best of the wanted classes that have a seat, or is none if none has.
pub spec fn is_choice(
  choice: Size?,
  offers: [Offer],
  person: Person,
  gap: Standing,
  window: Window,
) -> Bool {
  at = choice else return every offer in offers { not can_take(offer, person, gap, window) }
  chosen = offers.get(at) else return false
  has_best_timing = every offer in offers {
    if can_take(offer, person, gap, window) {
      lateness(chosen, gap, window.by) <= lateness(offer, gap, window.by)
    }
  }

  has_best_timing and competes(chosen, offers, person, gap, window) and every offer in offers {
    if competes(offer, offers, person, gap, window) {
      is_as_good(chosen, offer, person, gap, person.booked, window.by)
    }
  }
}

// Whether `best` is `first` or a contender, and no contender that could be taken is better.
spec fn is_best_of(
  best: Size,
  contenders: [Listed],
  first: Size,
  offers: [Offer],
  person: Person,
  gap: Standing,
  window: Window,
) -> Bool {
  chosen = offers.get(best) else return false
  can_take(chosen, person, gap, window)
    and (best == first or any each in contenders { each.at == best })
    and every each in contenders {
      if offers.get(each.at) is some(offer) and can_take(offer, person, gap, window) {
        is_as_good(chosen, offer, person, gap, person.booked, window.by)
      }
    }
}

spec fn competes(
  offer: Offer,
  offers: [Offer],
  person: Person,
  gap: Standing,
  window: Window,
) -> Bool {
  can_take(offer, person, gap, window) and every other in offers {
    if can_take(other, person, gap, window) { not is_long_after(offer, other, gap) }
  }
}

spec fn can_take(offer: Offer, person: Person, gap: Standing, window: Window) -> Bool {
  offer.free_seats > 0 and is_wanted(offer, person, gap, person.booked, window)
}
