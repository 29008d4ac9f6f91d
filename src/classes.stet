// Trainers schedule classes, and may reschedule or cancel them.
import error
import json { Json }
import sql { Row }
import time { Date }
import server/db { Page, Tx }
import server/http { Created }
import server/verbs { Verbs }
import ./access { Trainer, User, Venue }
import ./api { Added, Only, Paging }

pub fn add_routes(edit router: access.Router) {
  router.read("GET /classes", list_classes)
  router.change("POST /classes", add_class)
  router.change("PATCH /classes/:id", change_class)
  router.change("DELETE /classes/:id", cancel_class)
}

// One with no site, such as an online class, is open to every site.
pub data Class {
  id: Int,
  course_id: Int,
  site_id: Int?,
  day: Date,
  capacity: Size,
  free_seats: Size,
}

pub Class is Json { writes_null = true }
pub Class is Row

pub fn on_or_after(first_day: Date) -> sql.Rows<Class> {
  """
    select id, course_id, site_id, day, capacity, capacity - coalesce((
      select taken from {access.seats_taken()} seats where seats.class_id = class.id
    ), 0) as free_seats
    from {access.classes()} where day >= {first_day}
    """
}

fn list_classes(_: User, paging: Paging, _: Only<Paging>) -> Page<Class> {
  db.page<Class>(on_or_after(api.today()), "day, id", paging.page())
}

type Capacity = Int where 0 <= it <= 100_000

fn check_day(day: Date, today: Date) {
  if day < today { fail api.bad_field("day", "can't be in the past") }
}

data NewClass is Json { course_id: Int, site_id: Int?, day: Date, capacity: Capacity }

fn add_class(trainer: Trainer, edit tx: Tx, new: NewClass) -> Created<Added> {
  check_day(new.day, api.today())
  classes = access.classes_to_edit(trainer, access.take_turn(edit tx))
  api.created(tx.execute_one<Int>("""
    insert into {classes} (course_id, site_id, day, capacity)
    values ({new.course_id}, {new.site_id}, {new.day}, {new.capacity}) returning id
    """))
}

// A field that's left out stays as it is. Only `site_id` may be null, which is `some(none)`.
data Changes { day: Date?, site_id: Int??, capacity: Capacity? }
Changes is Json { null_is_none = false }

data Details is Row { id: Int, day: Date, site_id: Int?, capacity: Size }

// The class keeps its places, apart from proposals at the wrong site, and the database gives them
// its new day. It refuses the whole change if someone would then have two classes on that day, or
// the places wouldn't fit the capacity.
fn change_class(trainer: Trainer, edit tx: Tx, id: Int, changes: Changes) {
  turn = access.take_turn(edit tx)
  classes = access.classes_to_edit(trainer, turn)
  today = api.today()
  if changes.day is some(day) { check_day(day, today) }

  class = error.found(tx.find<Details>(classes, id))
  is_rescheduled = changes.day is not none or changes.site_id is not none
  if is_rescheduled and class.day < today {
    fail error.conflict("A class whose day is past can't be rescheduled.")
  }

  (day, site_id) = (changes.day else class.day, changes.site_id else class.site_id)
  if is_rescheduled {
    venue: sql.Rows<Venue> = "select {id} as id, {day}::date as day, {site_id} as site_id"
    wrong = access.everyones_proposals(trainer, turn).where(access.is_at_wrong_site(venue))
    tx.execute("delete from {wrong} where class_id = {id}")
  }

  _ = tx.execute_one<Int>("""
    update {classes}
    set day = {day}, site_id = {site_id}, capacity = {changes.capacity else class.capacity}
    where id = {id} returning id
    """) catch error.Error { cause: :duplicate("one_class_a_day"), .. } {
    fail error.conflict("Someone in the class has another class on that day.")
  }
}

// Its places go with it.
fn cancel_class(trainer: Trainer, edit tx: Tx, id: Int) {
  classes = access.classes_to_edit(trainer, access.take_turn(edit tx))
  tx.must_change("delete from {classes} where id = {id}")
}
