// Administrators say who needs which training, and how often.
import error
import json { Json }
import sql { Row }
import server/db { Page, Tx }
import server/http { Created }
import server/verbs { Verbs }
import ./access { Admin, User }
import ./api { Added, Only, Paging }
import ./core/needs { Months }

pub fn add_routes(edit router: access.Router) {
  router.read("GET /requirements", list_requirements)
  router.change("POST /requirements", add_requirement)
  router.change("DELETE /requirements/:id", remove_requirement)
}

data Listed is Row {
  id: Int,
  training_id: Int,
  job_id: Int?,
  site_id: Int?,
  duty_id: Int?,
  renewal_months: Months?,
}

Listed is Json { writes_null = true }

fn list_requirements(_: User, paging: Paging, _: Only<Paging>) -> Page<Listed> {
  db.page<Listed>(access.requirements(), "id", paging.page())
}

data NewRequirement is Json {
  training_id: Int,
  job_id: Int?,
  site_id: Int?,
  duty_id: Int?,
  renewal_months: Months??,
}

fn add_requirement(admin: Admin, edit tx: Tx, new: NewRequirement) -> Created<Added> {
  // If this could be left out, a slip would make every pass good for life.
  months = error.check_field("renewal_months", new.renewal_months, "is needed, or null for never")
  api.created(tx.execute_one<Int>("""
    insert into {access.requirements_to_edit(admin)}
      (training_id, job_id, site_id, duty_id, renewal_months)
    values ({new.training_id}, {new.job_id}, {new.site_id}, {new.duty_id}, {months})
    returning id
    """))
}

fn remove_requirement(admin: Admin, edit tx: Tx, id: Int) {
  tx.must_change("delete from {access.requirements_to_edit(admin)} where id = {id}")
}
