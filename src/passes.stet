// Trainers record who passed which course, and when. Whether a pass counts, and when it expires,
// isn't stored, since a pass that's recorded late or a new duty can change both.
import error
import json { Json }
import sql { Row }
import time { Date }
import server/db { Page, Tx }
import server/http { Created }
import server/verbs { Verbs }
import ./access { Trainer, User }
import ./api { Added, Only, Paging }
import ./employees { Employee }

pub fn add_routes(edit router: access.Router) {
  router.query("GET /employees/:id/passes", list_passes)
  router.change("POST /passes", add_pass)
  router.change("DELETE /passes/:id", remove_pass)
}

data Listed is Json, Row { id: Int, course_id: Int, day: Date, recorded_by: Int }

fn list_passes(user: User, edit tx: Tx, id: Int, paging: Paging, _: Only<Paging>) -> Page<Listed> {
  person = access.roster(user).where("id = {id}")
  _ = error.found(tx.find<Employee>(employees.rows(person, api.today()), id))
  tx.page<Listed>(person.passes(), "day, id", paging.page())
}

data NewPass is Json { employee_id: Int, course_id: Int, day: Date }

fn add_pass(trainer: Trainer, edit tx: Tx, new: NewPass) -> Created<Added> {
  if new.day > api.today() { fail api.bad_field("day", "can't be in the future") }
  api.created(tx.execute_one<Int>("""
    insert into {access.passes_to_edit(trainer)} (employee_id, course_id, day, recorded_by)
    values ({new.employee_id}, {new.course_id}, {new.day}, {trainer.account_id})
    returning id
    """))
}

// This is for a pass that was recorded by mistake.
fn remove_pass(trainer: Trainer, edit tx: Tx, id: Int) {
  tx.must_change("delete from {access.passes_to_edit(trainer)} where id = {id}")
}
