// Draws moves, reschedulings, bookings and plans, and after each one checks every place against
// where its person will be. Days are counted from today.
import json
import keys { KeyChecks }
import random
import server/scenarios
import ./core/samples { day }
import ./scenes { Company, User, admin, column, driver, fire, first_aid, north, south }

with scenarios
with Keys, KeyChecks = scenes.fake_keys()

const people = [1, 2, 3, 4]
const days = 4

data Class { on: Int, site: Int? }
data Place { on: Int, who: Int, class: Int, is_confirmed: Bool }

// `moves` has the site for a person and a day. Everyone starts at North.
data World { classes: Map<Int, Class>, moves: Map<(Int, Int), Int> }

fn World.site_of(self, who: Int, on: Int) -> Int {
  for past in reverse 0..=on {
    if @moves.get((who, past)) is some(site) { return site }
  }

  north
}

fn World.is_wrong(self, place: Place) -> Bool {
  class = @classes.get(place.class) else panic("every class is known")
  class.site is some(site) and site != @site_of(place.who, class.on)
}

// They're in order of day, and then of person.
fn World.places(self) -> List<Place> {
  reply = admin().get("/places")
  List.filled_by(reply.int_at("items.size"), at => {
    class = reply.int_at("items.{at}.class_id")
    Place {
      on: @classes.get(class)?.on else panic("every class is known"),
      who: reply.int_at("items.{at}.employee_id"),
      class,
      is_confirmed: reply.json_at("items.{at}.is_confirmed") == "true",
    }
  })
}

fn some_site(edit rng: random.Rng) -> Int? { [none, some(north), some(south)][rng.below(3)] }

fn manager_of(who: Int, company: Company) -> User {
  if who <= 2 { company.mia } else { company.max }
}

// Person 4 is a clerk, and so has no gap.
fn set_up(company: Company, edit rng: random.Rng) -> World {
  var world = World { classes: Map(), moves: Map() }
  for who in people {
    _ = scenes.hire("{who}", manager_of(who, company), job_id: job_of(who))
  }

  for training in [first_aid, fire] {
    rule = json.object().put("training_id", training).put("job_id", driver)
    _ = scenes.add("/requirements", rule.put("renewal_months", 12).finish())
    course = scenes.add_course("{training}", [training])
    for _ in 0..2 {
      class = Class { on: rng.below(days), site: some_site(edit rng) }
      world.classes[scenes.schedule(course, day(class.on), people.size, class.site)] = class
    }
  }

  world
}

fn job_of(who: Int) -> Int {
  if who == 4 { scenes.clerk } else { driver }
}

fn World.move(edit self, who: Int, on: Int, site: Int) {
  if @moves.has((who, on)) { return }
  before = @places()
  _ = scenes.move_on(who, day(on), job_of(who), site_id: site)
  @moves[(who, on)] = site
  expect @places() == before
}

// Sends the day, the site or both. Only the class's proposals at the wrong site go, and any other
// clash refuses the change.
fn World.reschedule(edit self, company: Company, id: Int, edit rng: random.Rng) {
  var class = @classes.get(id) else panic("every class is known")
  var fields = List<Text>()
  sent = rng.below(3)
  if sent != 0 {
    class.on = rng.below(days)
    fields.push("\"day\":\"{day(class.on)}\"")
  }

  if sent != 1 {
    class.site = some_site(edit rng)
    fields.push("\"site_id\":{json.encode(class.site)}")
  }

  var changed = copy self
  changed.classes[id] = class
  before = @places()
  kept = before
    .map(place => if place.class == id { Place { ..place, on: class.on } } else { place })
    .filter(place => place.class != id or place.is_confirmed or not changed.is_wrong(place))

  status = company.trainer.patch("/classes/{id}", "\{{fields.join(",")}\}").status()
  if Set.of(kept.map(place => (place.who, place.on))).size < kept.size {
    expect status == 409 and @places() == before
  } else {
    @classes[id] = class
    expect status == 204 and @places() == kept.sorted_by(place => (place.on, place.who))
  }
}

// Each place that's left at the wrong site is confirmed, and is listed for those who were asked
// about.
fn World.plan(self, company: Company, edit rng: random.Rng) {
  (client, filter, asked) = match rng.below(3) {
    0 => (company.max.client, "", people.filter(who => who > 2))
    1 => (admin(), "&site_id={north}", people.filter(who => @site_of(who, 0) == north))
    else => (admin(), "", people.filter(_ => true))
  }

  before = @places()
  reply = client.post("/proposals?by={day(rng.below(days))}{filter}", "")
  after = @places()
  wrong = after.filter(place => asked.has(place.who) and @is_wrong(place))
  expect wrong.all(place => place.is_confirmed)
  expect column(reply, "elsewhere", ["employee_id", "class_id", "day"])
    == wrong.map(place => "{place.who} {place.class} {day(place.on)}")

  for place in before {
    is_kept_today = place.on == 0 and not @is_wrong(place)
    if place.is_confirmed or is_kept_today or not asked.has(place.who) { expect after.has(place) }
  }
}

test "no place is at the wrong site without being removed or listed" {
  set_time_limit(120s)
  var rng = random.new(u64(each(0..12)))
  scenes.with_server(() => {
    company = scenes.set_up_company()
    var world = set_up(company, edit rng)
    for _ in 0..50 {
      (who, class) = (people[rng.below(people.size)], 1 + rng.below(world.classes.size))
      match rng.below(8) {
        0 => world.move(who, rng.below(days), [north, south][rng.below(2)])
        1 => _ = scenes.book(admin(), class, who)
        2..=4 => world.reschedule(company, class, edit rng)
        else => world.plan(company, edit rng)
      }
    }
  })
}
