// Proposes places for a team. They're saved and hold their seats, so that two managers can't both
// be offered the last one.
import cores
import format
import json { Json }
import sql
import time { Date }
import server/db { Tx }
import server/verbs { Verbs }
import ./access { People, User, Venue }
import ./api { NoBody, Only }
import ./classes
import ./core/choices { Offer, Person, Window }
import ./core/outcomes { Plan }
import ./courses
import ./employees { Filter }
import ./gaps { Horizon }
import ./places { Place }
import ./records { Record }

// A repeat just plans again, so it needs no idempotency key.
pub fn add_routes(edit router: access.Router) {
  router.with(api.company_wide(), group => group.write("POST /proposals", propose))
}

// A confirmed place in a class at a site where the person won't be on its day.
data Elsewhere is Json { employee_id: Int, class_id: Int, day: Date }

data Reply is Json { plan: format.Flat<Plan>, elsewhere: List<Elsewhere> }

fn propose(
  user: User,
  horizon: Horizon,
  filter: Filter,
  _: Only<Horizon, Filter>,
  _: NoBody,
) -> Reply {
  access.long_change(user, tx => replace_proposals(user, edit tx, horizon, filter))
}

// Confirmed places stay, and so do the proposals in today's classes that are at the right site.
fn replace_proposals(user: User, edit tx: Tx, horizon: Horizon, filter: Filter) -> Reply {
  today = api.today()
  window = Window { today, by: horizon.last_day(today) }
  team = filter.applied_to(edit tx, access.team(user), today)

  places = access.places_to_edit(user, access.take_turn(edit tx))
  tx.execute("""
    delete from {places} where not is_confirmed and day > {today}
      and employee_id in (select employee.id from {team.employees()})
    """)

  // The only proposals that are left among these are today's.
  wrong = load_at_wrong_site(edit tx, team, today)
  unsuited = wrong.filter(place => not place.is_confirmed).map(place => place.employee_id)
  tx.execute("delete from {places} where day = {today} and employee_id = any({unsuited})")

  lacking = records.load_lacking(edit tx, team, today, window.by)
  offers = load_offers(edit tx, today)
  people = with_bookings(edit tx, team, lacking, offers, today)

  // This can take seconds, and the core has other requests to answer, such as /healthz.
  plan = cores.compute(() => outcomes.plan_for(people, offers, window)) else fail api.out_of_time()
  _ = tx.insert_all(places, plan.proposals.map(each => {
    Place {
      class_id: each.class_id,
      day: each.day,
      employee_id: each.employee_id,
      is_confirmed: false,
    }
  }))

  elsewhere = wrong.filter(place => place.is_confirmed).map(place => {
    Elsewhere { employee_id: place.employee_id, class_id: place.class_id, day: place.day }
  })

  Reply { plan: format.Flat(plan), elsewhere }
}

fn load_at_wrong_site(edit tx: Tx, team: People, today: Date) -> List<Place> {
  venues: sql.Rows<Venue> = "select id, day, site_id from {access.classes()}"
  wrong = team.places().where(access.is_at_wrong_site(venues))
  tx.all<Place>("select * from {wrong} where day >= {today} order by day, employee_id")
}

// These include today's classes, since a place in one may already be closing a gap.
fn load_offers(edit tx: Tx, today: Date) -> List<Offer> {
  tx.all<Offer>("""
    select class.id as class_id, day, site_id, is_refresher, training_ids, free_seats
    from {classes.on_or_after(today)} class join {courses.rows()} course on course.id = course_id
    order by class.id
    """)
}

// Returns the planner's view of each of `lacking`.
fn with_bookings(
  edit tx: Tx,
  team: People,
  lacking: [Record],
  offers: [Offer],
  today: Date,
) -> List<Person> {
  by_class = Map.of(offers, offer => (offer.class_id, offer))
  var booked = Map<Int, List<Offer>>()
  for place in tx.all<Place>("select * from {team.places()} where day >= {today}") {
    offer = by_class.get(place.class_id) else panic("a place has the day of its class")
    booked.get_or_insert(place.employee_id, []).push(offer)
  }

  lacking.map(record => Person {
    employee_id: record.employee_id,
    sites: record.posts.map(post => post.site_id),
    gaps: record.standings,
    booked: booked.get(record.employee_id) else [],
  })
}
