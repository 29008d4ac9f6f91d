// Compares whole plans with a slow model, which is written from README.md and shares no code with
// the planner. Its days are counted from today, and every training renews at 12 months.
import random
import ./choices { Offer, Person }
import ./plans
import ./samples { day, full, lapsing, missing, until, with_gaps }

const never_held = -1000

data Gap { training: Int, lapse: Int }
data Class { on: Int, trainings: List<Int>, is_refresher: Bool, seats: Size }
data Place { who: Size, class: Size }

// `gaps` has each person's. A place in `booked` isn't in one of its class's `seats`.
data World { gaps: List<List<Gap>>, classes: List<Class>, booked: List<Place>, by: Int }

fn Class.closes(self, gap: Gap) -> Bool {
  @trainings.has(gap.training) and (@on < gap.lapse or not @is_refresher)
}

fn Class.timing(self, gap: Gap, by: Int) -> Int {
  if @on < gap.lapse {
    return if @on + 366 > by { 0 } else { 1 }
  }

  if @on <= by { 2 } else { 3 }
}

fn World.is_reason(self, gap: Gap, place: Place, plan: [Place]) -> Bool {
  class = @classes[place.class]
  if not class.closes(gap) or gap.lapse - class.on > 90 { return false }
  (@booked + plan).filter(held => held.who == place.who).all(held => {
    other = @classes[held.class]
    other.on != class.on
      and (not other.closes(gap) or class.timing(gap, @by) < other.timing(gap, @by))
  })
}

fn World.choose(self, who: Size, gap: Gap, plan: [Place]) -> Place? {
  var open = List<(Place, Class)>()
  for at, class in @classes {
    place = Place { who, class: at }
    has_seat = plan.count(held => held.class == at) < class.seats
    if has_seat and @is_reason(gap, place, plan) { open.push((place, class)) }
  }

  best = try open.map(((_, class)) => class.timing(gap, @by)).min()
  open.retain(((_, class)) => class.timing(gap, @by) == best)
  earliest = try open.map(((_, class)) => class.on).min()
  if earliest >= gap.lapse { open.retain(((_, class)) => class.on <= earliest + 14) }
  open.sort_by(
    ((place, class)) => (-@gaps[who].count(own => @is_reason(own, place, plan)), class.on)
  )
  open[0].0
}

fn World.is_deserved(self, place: Place, plan: [Place]) -> Bool {
  others = plan.filter(other => other != place)
  needs = @gaps[place.who].filter(gap => @is_reason(gap, place, others))
  lapse = needs.map(gap => gap.lapse).min() else return false
  @turns()
    .all(((who, gap)) => gap.lapse >= lapse or not @is_reason(gap, Place { ..place, who }, plan))
}

fn World.turns(self) -> List<(Size, Gap)> {
  var turns = List<(Size, Gap)>()
  for who, own in @gaps {
    for gap in own { turns.push((who, gap)) }
  }

  turns.sorted_by(((who, gap)) => (gap.lapse, -@gaps[who].size))
}

// Returns the plan, and how many rounds it took.
fn World.plan(self) -> (List<Place>, Int) {
  var plan = List<Place>()
  for round in 1..100 {
    for (who, gap) in @turns() {
      if @choose(who, gap, plan) is some(place) { plan.push(place) }
    }

    // Each person loses only the first of their undeserved places.
    undeserved = plan.filter(place => not @is_deserved(place, plan))
    if undeserved.is_empty() { return (plan, round) }
    plan.retain(place => undeserved.first_where(lost => lost.who == place.who) != place)
  }

  panic("the rounds end")
}

// A few people, and overlapping classes with a seat or two. Its days are close together, in two
// groups that are about 90 apart, so that both limits often decide.
fn small_world(edit rng: random.Rng) -> World {
  trainings: List<Int> = [1, 2, 3, 4, 5]
  by = [0, 15, 60, 130, 380][rng.below(5)]
  gaps = List.filled_by(4, _ => {
    own = trainings.map(training => Gap {
      training,
      lapse: [never_held, rng.below(35) - 5, 90 + rng.below(30)][rng.below(3)],
    })

    own.filter(gap => gap.lapse <= by and rng.below(5) > 0).sorted_by(gap => gap.lapse)
  })

  classes = List.filled_by(12, _ => Class {
    on: 1 + rng.below(30) + [0, 0, 0, 100][rng.below(4)],
    trainings: trainings.filter(_ => rng.below(5) < 2),
    is_refresher: rng.below(4) == 0,
    seats: 1 + rng.below(2),
  })

  World { gaps, classes, booked: [Place { who: 0, class: 0 }], by }
}

fn World.real_plan(self) -> List<Place> {
  offers = @classes.map(class => Offer {
    ..full(day(class.on), class.trainings, class.seats),
    is_refresher: class.is_refresher,
  })

  var people: List<Person> = @gaps.map(own => with_gaps(own.map(gap => {
    if gap.lapse == never_held {
      missing(gap.training)
    } else {
      lapsing(gap.training, day(gap.lapse))
    }
  })))

  for place in @booked { people[place.who].booked.push(offers[place.class]) }

  plans.propose(people, offers, until(day(@by)))
    .map(each => Place { who: each.person, class: each.offer })
}

test "a plan agrees with the model" (seed: u64) {
  var rng = random.new(seed)
  world = small_world(edit rng)
  expect world.real_plan() == world.plan().0
}

test "plans of one, two and three rounds agree with the model" {
  set_time_limit(120s)
  var rng = random.new(1), seen = Set<Int>()
  for _ in 0..3000 {
    world = small_world(edit rng)
    (expected, rounds) = world.plan()
    expect world.real_plan() == expected
    seen.add(rounds)
  }

  expect seen.has(1) and seen.has(2) and seen.has(3)
}
