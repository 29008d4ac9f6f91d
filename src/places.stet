// Managers confirm their team's places in classes, or give them up.
import error
import json { Json }
import sql { Row }
import time { Date }
import server/db { Page, Tx }
import server/verbs { Verbs }
import ./access { User }
import ./api { NoBody, Only, Paging }
import ./classes { Class }
import ./employees { Employee, Filter }

pub fn add_routes(edit router: access.Router) {
  router.query("GET /places", list_upcoming)
  router.read("GET /classes/:class_id/places", list_in_class)
  router.change("PUT /classes/:class_id/places/:employee_id", confirm)
  router.change("DELETE /classes/:class_id/places/:employee_id", give_up)
}

// One that isn't confirmed is a proposal. It holds a seat all the same.
pub data Place { class_id: Int, day: Date, employee_id: Int, is_confirmed: Bool }
pub Place is Json, Row

fn list_upcoming(
  user: User,
  edit tx: Tx,
  filter: Filter,
  paging: Paging,
  _: Only<Filter, Paging>,
  _: NoBody,
) -> Page<Place> {
  today = api.today()
  team = filter.applied_to(edit tx, access.team(user), today)
  tx.page<Place>(team.places().where("day >= {today}"), "day, employee_id", paging.page())
}

fn list_in_class(
  user: User,
  class_id: Int,
  paging: Paging,
  _: Only<Paging>,
  _: NoBody,
) -> Page<Place> {
  places = access.roster(user).places().where("class_id = {class_id}")
  db.page<Place>(places, "employee_id", paging.page())
}

// Confirms the place that was proposed, or else takes a free seat. The database refuses that if the
// class is full, or the employee has another on its day.
fn confirm(user: User, edit tx: Tx, class_id: Int, employee_id: Int) {
  places = access.places_to_edit(user, access.take_turn(edit tx))
  today = api.today()
  employee = error.found(tx.find<Employee>(employees.rows(access.team(user), today), employee_id))
  class = error.found(tx.find<Class>(classes.on_or_after(today), class_id))
  if not employee.is_active { fail error.conflict("That employee has left.") }

  tx.execute("delete from {places} where class_id = {class_id} and employee_id = {employee_id}")
  tx.insert(places, Place { class_id, day: class.day, employee_id, is_confirmed: true })
}

fn give_up(user: User, edit tx: Tx, class_id: Int, employee_id: Int) {
  places = access.places_to_edit(user, access.take_turn(edit tx))
  tx.must_change("delete from {places} where class_id = {class_id} and employee_id = {employee_id}")
}
