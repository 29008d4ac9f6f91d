// Trainers schedule classes. One can't be moved, since its places were chosen for its day and site,
// so they cancel it and add another.
import json { Json }
import sql { Row }
import time { Date }
import server/db { Page, Tx }
import server/http { Created }
import server/verbs { Verbs }
import ./access { Trainer, User }
import ./api { Added, Only, Paging }

pub fn add_routes(edit router: access.Router) {
  router.read("GET /classes", list_classes)
  router.change("POST /classes", add_class)
  router.change("PATCH /classes/:id", set_capacity)
  router.change("DELETE /classes/:id", cancel_class)
}

// One with no site, such as an online class, is open to every site.
pub data Class {
  id: Int,
  course_id: Int,
  site_id: Int?,
  day: Date,
  capacity: Size,
  free_seats: Size,
}

pub Class is Json { writes_null = true }
pub Class is Row

pub fn on_or_after(first_day: Date) -> sql.Rows<Class> {
  """
    select id, course_id, site_id, day, capacity, capacity - coalesce((
      select taken from {access.seats_taken()} seats where seats.class_id = class.id
    ), 0) as free_seats
    from {access.classes()} where day >= {first_day}
    """
}

fn list_classes(_: User, paging: Paging, _: Only<Paging>) -> Page<Class> {
  db.page<Class>(on_or_after(api.today()), "day, id", paging.page())
}

type Capacity = Int where 0 <= it <= 100_000

data NewClass is Json { course_id: Int, site_id: Int?, day: Date, capacity: Capacity }

fn add_class(trainer: Trainer, edit tx: Tx, new: NewClass) -> Created<Added> {
  if new.day < api.today() { fail api.bad_field("day", "can't be in the past") }
  classes = access.classes_to_edit(trainer, access.take_turn(edit tx))
  api.created(tx.execute_one<Int>("""
    insert into {classes} (course_id, site_id, day, capacity)
    values ({new.course_id}, {new.site_id}, {new.day}, {new.capacity}) returning id
    """))
}

data NewCapacity is Json { capacity: Capacity }

// The rule class_within_capacity refuses this if more places are already taken.
fn set_capacity(trainer: Trainer, edit tx: Tx, id: Int, new: NewCapacity) {
  classes = access.classes_to_edit(trainer, access.take_turn(edit tx))
  tx.must_change("update {classes} set capacity = {new.capacity} where id = {id}")
}

// Its places go with it.
fn cancel_class(trainer: Trainer, edit tx: Tx, id: Int) {
  classes = access.classes_to_edit(trainer, access.take_turn(edit tx))
  tx.must_change("delete from {classes} where id = {id}")
}
