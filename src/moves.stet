// Administrators date each change of job, site or duties. A move gives someone a post from its day
// until their next move. Before their first, they hold the original post in their own row.
import error
import json { Json }
import sql { Row }
import time { Date }
import server/db { Page, Tx }
import server/http { Created }
import server/row
import server/verbs { Verbs }
import ./access { Admin, People, User }
import ./api { Added, Only, Paging }
import ./core/needs { Post }

pub fn add_routes(edit router: access.Router) {
  router.query("GET /employees/:id/moves", list_moves)
  router.change("POST /employees/:id/moves", add_move)
  router.change("DELETE /moves/:id", remove_move)
}

pub data Move {
  id: Int,
  employee_id: Int,
  day: Date,
  job_id: Int,
  site_id: Int,
  duty_ids: List<Int>,
}

pub Move is Row

pub fn rows(people: People) -> sql.Rows<Move> {
  """
    select id, employee_id, day, job_id, site_id, array(
      select duty_id from {people.move_duties()} where move_id = move.id order by 1
    ) as duty_ids
    from {people.moves()}
    """
}

data Listed is Json, Row { id: Int, day: Date, job_id: Int, site_id: Int, duty_ids: List<Int> }

fn list_moves(user: User, edit tx: Tx, id: Int, paging: Paging, _: Only<Paging>) -> Page<Listed> {
  person = access.roster(user).where("id = {id}")
  _ = error.found(tx.one<Int>("select id from {person.employees()}"))
  tx.page<Listed>(rows(person), "day, id", paging.page())
}

// `duty_ids` has no default, or leaving it out would silently drop all of someone's duties.
data NewMove is Json { day: Date, job_id: Int, site_id: Int, duty_ids: List<Int> }

fn add_move(admin: Admin, edit tx: Tx, id: Int, new: NewMove) -> Created<Added> {
  _ = error.found(
    tx.one<Int>("select id from {access.everyone(admin).employees()} where id = {id}")
  )
  move_id = row.required(tx.execute_one<Int>("""
    insert into {access.moves_to_edit(admin)} (employee_id, day, job_id, site_id)
    values ({id}, {new.day}, {new.job_id}, {new.site_id}) returning id
    """))

  add_duties(admin, edit tx, move_id, new.duty_ids)
  api.created(move_id)
}

fn remove_move(admin: Admin, edit tx: Tx, id: Int) {
  tx.must_change("delete from {access.moves_to_edit(admin)} where id = {id}")
}

// Returns the id of the move whose post they hold on that day, or none for their original post.
pub fn in_effect(edit tx: Tx, people: People, employee_id: Int, day: Date) -> Int? {
  tx.one<Int>("""
    select id from {people.moves()}
    where employee_id = {employee_id} and day <= {day} order by day desc limit 1
    """)
}

pub fn correct(admin: Admin, edit tx: Tx, id: Int, post: Post) {
  tx.must_change("""
    update {access.moves_to_edit(admin)} set job_id = {post.job_id}, site_id = {post.site_id}
    where id = {id}
    """)

  tx.execute("delete from {access.move_duties_to_edit(admin)} where move_id = {id}")
  add_duties(admin, edit tx, id, post.duty_ids)
}

data MoveDuty is Row { move_id: Int, duty_id: Int }

fn add_duties(admin: Admin, edit tx: Tx, move_id: Int, duty_ids: [Int]) {
  held = access.move_duties_to_edit(admin)
  _ = tx.insert_all(held, Set.of(duty_ids).map(duty_id => MoveDuty { move_id, duty_id }))
}
