// Sites, jobs, duties and trainings. Each is just a list of names, for other rows to refer to.
import json { Json }
import sql { Row }
import server/db { Page, Tx }
import server/http { Created }
import server/verbs { Verbs }
import ./access { Admin, Editable, User }
import ./api { Added, Name, Only, Paging }

pub fn add_routes(edit router: access.Router) {
  router.read("GET /sites", (_: User, paging: Paging, _: Only<Paging>) => {
    list(access.sites(), paging)
  })

  router.change("POST /sites", (admin: Admin, edit tx: Tx, new: Named) => {
    add(edit tx, access.sites_to_edit(admin), new)
  })

  router.change("DELETE /sites/:id", (admin: Admin, edit tx: Tx, id: Int) => {
    remove(edit tx, access.sites_to_edit(admin), id)
  })

  router.read("GET /jobs", (_: User, paging: Paging, _: Only<Paging>) => {
    list(access.jobs(), paging)
  })

  router.change("POST /jobs", (admin: Admin, edit tx: Tx, new: Named) => {
    add(edit tx, access.jobs_to_edit(admin), new)
  })

  router.change("DELETE /jobs/:id", (admin: Admin, edit tx: Tx, id: Int) => {
    remove(edit tx, access.jobs_to_edit(admin), id)
  })

  router.read("GET /duties", (_: User, paging: Paging, _: Only<Paging>) => {
    list(access.duties(), paging)
  })

  router.change("POST /duties", (admin: Admin, edit tx: Tx, new: Named) => {
    add(edit tx, access.duties_to_edit(admin), new)
  })

  router.change("DELETE /duties/:id", (admin: Admin, edit tx: Tx, id: Int) => {
    remove(edit tx, access.duties_to_edit(admin), id)
  })

  router.read("GET /trainings", (_: User, paging: Paging, _: Only<Paging>) => {
    list(access.trainings(), paging)
  })

  router.change("POST /trainings", (admin: Admin, edit tx: Tx, new: Named) => {
    add(edit tx, access.trainings_to_edit(admin), new)
  })

  router.change("DELETE /trainings/:id", (admin: Admin, edit tx: Tx, id: Int) => {
    remove(edit tx, access.trainings_to_edit(admin), id)
  })
}

data Named is Json { name: Name }
pub data Entry { id: Int, name: Text }
pub Entry is Json, Row

fn list<T: sql.Named>(entries: sql.Rows<T>, paging: Paging) -> Page<Entry> {
  db.page<Entry>(entries, "id", paging.page())
}

fn add<T: sql.Named>(edit tx: Tx, entries: Editable<T>, new: Named) -> Created<Added> {
  api.created(tx.execute_one<Int>("insert into {entries} (name) values ({new.name}) returning id"))
}

// A foreign key refuses this if the entry is in use.
fn remove<T: sql.Named>(edit tx: Tx, entries: Editable<T>, id: Int) {
  tx.must_change("delete from {entries} where id = {id}")
}
