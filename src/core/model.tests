// Compares whole plans with a slow model, which is written from README.md and shares no code with
// the planner. Its days are counted from today, and every training renews at 12 months.
import random
import ./choices { Offer, Person }
import ./needs { Demand, Need }
import ./plans
import ./qualifications { Pass }
import ./samples { date, day, full, today, until, with_gaps }
import ./standings { Credit, Standing }
import ./timelines { Change }

const never_held = -1000
const far_off = 1000

// An upcoming gap was never held, and is first demanded on the day `lapse`. From the day `ends`, a
// gap's training is no longer demanded.
data Gap { training: Int, lapse: Int, is_upcoming: Bool = false, ends: Int = far_off }
data Class { on: Int, trainings: List<Int>, is_refresher: Bool, seats: Size, site: Int? = none }
data Place { who: Size, class: Size }

// `gaps` has each person's. A place in `booked` isn't in one of its class's `seats`. `moves` has
// the day on which each person goes from site 1 to site 2.
data World {
  gaps: List<List<Gap>>,
  moves: List<Int>,
  classes: List<Class>,
  booked: List<Place>,
  by: Int,
}

fn Class.closes(self, gap: Gap) -> Bool {
  can_refresh = @on < gap.lapse and not gap.is_upcoming
  @trainings.has(gap.training) and @on < gap.ends and (can_refresh or not @is_refresher)
}

fn Class.timing(self, gap: Gap, by: Int) -> Int {
  if @on < gap.lapse {
    return if @on + 366 > by { 0 } else { 1 }
  }

  if @on <= by { 2 } else { 3 }
}

fn World.is_reason(self, gap: Gap, place: Place, plan: [Place]) -> Bool {
  class = @classes[place.class]
  site = if class.on < @moves[place.who] { 1 } else { 2 }
  if (class.site else site) != site { return false }
  if not class.closes(gap) or gap.lapse - class.on > 90 { return false }
  (@booked + plan).filter(held => held.who == place.who).all(held => {
    other = @classes[held.class]
    other.on != class.on
      and (not other.closes(gap) or class.timing(gap, @by) < other.timing(gap, @by))
  })
}

fn World.choose(self, who: Size, gap: Gap, plan: [Place]) -> Place? {
  var open = List<(Place, Class)>()
  for at, class in @classes {
    place = Place { who, class: at }
    has_seat = plan.count(held => held.class == at) < class.seats
    if has_seat and @is_reason(gap, place, plan) { open.push((place, class)) }
  }

  best = try open.map(((_, class)) => class.timing(gap, @by)).min()
  open.retain(((_, class)) => class.timing(gap, @by) == best)
  earliest = try open.map(((_, class)) => class.on).min()
  if earliest >= gap.lapse { open.retain(((_, class)) => class.on <= earliest + 14) }
  open.sort_by(
    ((place, class)) => (-@gaps[who].count(own => @is_reason(own, place, plan)), class.on)
  )
  open[0].0
}

fn World.is_deserved(self, place: Place, plan: [Place]) -> Bool {
  others = plan.filter(other => other != place)
  needs = @gaps[place.who].filter(gap => @is_reason(gap, place, others))
  lapse = needs.map(gap => gap.lapse).min() else return false
  @turns()
    .all(((who, gap)) => gap.lapse >= lapse or not @is_reason(gap, Place { ..place, who }, plan))
}

fn World.turns(self) -> List<(Size, Gap)> {
  var turns = List<(Size, Gap)>()
  for who, own in @gaps {
    for gap in own { turns.push((who, gap)) }
  }

  turns.sorted_by(((who, gap)) => (gap.lapse, -@gaps[who].size))
}

// Returns the plan, and how many rounds it took.
fn World.plan(self) -> (List<Place>, Int) {
  var plan = List<Place>()
  for round in 1..100 {
    for (who, gap) in @turns() {
      if @choose(who, gap, plan) is some(place) { plan.push(place) }
    }

    // Each person loses only the first of their undeserved places.
    undeserved = plan.filter(place => not @is_deserved(place, plan))
    if undeserved.is_empty() { return (plan, round) }
    plan.retain(place => undeserved.first_where(lost => lost.who == place.who) != place)
  }

  panic("the rounds end")
}

// A few people, and overlapping classes with a seat or two. Its days are close together, in two
// groups that are about 90 apart, so that both limits often decide.
fn small_world(edit rng: random.Rng) -> World {
  trainings: List<Int> = [1, 2, 3, 4, 5]
  by = [0, 15, 60, 130, 380][rng.below(5)]
  gaps = List.filled_by(4, _ => {
    own = trainings.map(training => Gap {
      training,
      lapse: [never_held, rng.below(35) - 5, 90 + rng.below(30)][rng.below(3)],
    })

    own.filter(gap => gap.lapse <= by and rng.below(5) > 0).sorted_by(gap => gap.lapse)
  })

  classes = List.filled_by(12, _ => Class {
    on: 1 + rng.below(30) + [0, 0, 0, 100][rng.below(4)],
    trainings: trainings.filter(_ => rng.below(5) < 2),
    is_refresher: rng.below(4) == 0,
    seats: 1 + rng.below(2),
  })

  World { gaps, moves: List.filled(4, far_off), classes, booked: [Place { who: 0, class: 0 }], by }
}

// Gives some of the classes a site, and has moves begin or end some of the gaps.
fn world_with_moves(edit rng: random.Rng) -> World {
  var world = small_world(edit rng)
  for edit class in world.classes { class.site = [none, none, some(1), some(2)][rng.below(4)] }
  for edit move in world.moves { move = rng.below(40) }
  for edit own in world.gaps {
    for edit gap in own {
      gap.is_upcoming = gap.lapse > 0 and rng.below(2) == 0
      if rng.below(3) == 0 { gap.ends = max(gap.lapse, 0) + 1 + rng.below(25) }
    }
  }

  world
}

fn Gap.real(self, by: Int) -> Standing {
  need = Need { training_id: @training, renewal_months: 12 }
  begins = if @is_upcoming { @lapse } else { never_held }
  needs = timelines.of(none, [change(begins, some(need)), change<Need?>(@ends, none)])

  var credits = List<Credit>()
  if @lapse != never_held and not @is_upcoming {
    passed_on = date(day(@lapse)).plus_months(-12) else panic("a test's date is recent")
    credits.push(Credit {
      training_id: @training,
      pass: Pass { day: passed_on, is_refresher: false },
    })
  }

  standings.standing_with(Demand { training_id: @training, needs }, credits, today(), date(day(by)))
    else panic("a gap is demanded")
}

fn change<T>(number: Int, take value: T) -> Change<T> { Change { day: date(day(number)), value } }

fn World.real_plan(self) -> List<Place> {
  offers = @classes.map(class => Offer {
    ..full(day(class.on), class.trainings, class.seats),
    is_refresher: class.is_refresher,
    site_id: class.site,
  })

  var people = List.filled_by(@gaps.size, who => Person {
    ..with_gaps(@gaps[who].map(gap => gap.real(@by))),
    sites: timelines.of(1, [change(@moves[who], 2)]),
  })

  for place in @booked { people[place.who].booked.push(offers[place.class]) }

  plans.propose(people, offers, until(day(@by)))
    .map(each => Place { who: each.person, class: each.offer })
}

test "a plan agrees with the model" (seed: u64) {
  var rng = random.new(seed)
  world = if each(false, true) { world_with_moves(edit rng) } else { small_world(edit rng) }
  expect world.real_plan() == world.plan().0
}

test "plans of one, two and three rounds agree with the model" {
  set_time_limit(120s)
  has_moves = each(false, true)
  var rng = random.new(1), seen = Set<Int>()
  for _ in 0..3000 {
    world = if has_moves { world_with_moves(edit rng) } else { small_world(edit rng) }
    (expected, rounds) = world.plan()
    expect world.real_plan() == expected
    seen.add(rounds)
  }

  expect seen.has(1) and seen.has(2) and seen.has(3)
}
