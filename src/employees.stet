// Administrators keep each employee's job, site, duties and manager. Someone who leaves is made
// inactive and not deleted, so that the record of their training stays.
import error
import json { Json }
import sql { Row }
import time { Date }
import server/db { Page, Tx }
import server/http { Created }
import server/row
import server/verbs { Verbs }
import ./access { Admin, People, User }
import ./api { Added, Name, Only, Paging }
import ./core/needs { Post }
import ./moves

pub fn add_routes(edit router: access.Router) {
  router.query("GET /employees", list_employees)
  router.read("GET /employees/:id", show_employee)
  router.change("POST /employees", add_employee)
  router.change("PATCH /employees/:id", change_employee)
}

pub data Employee {
  id: Int,
  name: Text,
  job_id: Int,
  site_id: Int,
  duty_ids: List<Int>,
  manager_id: Int?,
  is_active: Bool,
}

pub Employee is Json { writes_null = true }
pub Employee is Row

// Each has the post that they hold before their first move.
pub fn with_original_posts(people: People) -> sql.Rows<Employee> {
  """
    select id, name, job_id, site_id, manager_id, is_active, array(
      select duty_id from {people.duties()} where employee_id = employee.id order by 1
    ) as duty_ids
    from {people.employees()}
    """
}

// Each has the post that they hold today.
pub fn rows(people: People, today: Date) -> sql.Rows<Employee> {
  """
    select employee.id, name, manager_id, is_active,
      coalesce(latest.job_id, employee.job_id) as job_id,
      coalesce(latest.site_id, employee.site_id) as site_id,
      coalesce(latest.duty_ids, employee.duty_ids) as duty_ids
    from {with_original_posts(people)} employee left join lateral (
      select * from {moves.rows(people)} move
      where move.employee_id = employee.id and move.day <= {today} order by move.day desc limit 1
    ) latest on true
    """
}

// Narrows a list or a report to those who are at one site today, or to one manager's team.
pub data Filter { site_id: Int? = none, manager_id: Int? = none }
pub Filter is http.Query { null_is_none = false }

// An id that names nothing is refused, since an empty answer would look like good news.
pub fn Filter.applied_to(self, edit tx: Tx, take people: People, today: Date) -> People {
  if @manager_id is some(id) {
    people =
      people.managed_by(edit tx, id) else fail api.bad_field("manager_id", "names no account")
  }

  if @site_id is some(id) {
    site = tx.one<Int>("select id from {access.sites()} where id = {id}")
    if site is none { fail api.bad_field("site_id", "names no site") }
    people = people.where("""
      {id} = coalesce((
        select move.site_id from {people.moves()}
        where move.employee_id = employee.id and move.day <= {today} order by move.day desc limit 1
      ), site_id)
      """)
  }

  people
}

fn list_employees(
  user: User,
  edit tx: Tx,
  filter: Filter,
  paging: Paging,
  _: Only<Filter, Paging>,
) -> Page<Employee> {
  today = api.today()
  people = filter.applied_to(edit tx, access.roster(user), today)
  tx.page<Employee>(rows(people, today), "id", paging.page())
}

fn show_employee(user: User, id: Int) -> Employee {
  error.found(db.find<Employee>(rows(access.roster(user), api.today()), id))
}

// What an administrator may set.
data Details is Json, Row {
  name: Name,
  job_id: Int,
  site_id: Int,
  duty_ids: List<Int> = [],
  manager_id: Int?,
  is_active: Bool = true,
}

fn add_employee(admin: Admin, edit tx: Tx, new: Details) -> Created<Added> {
  id = row.required(tx.execute_one<Int>("""
    insert into {access.employees_to_edit(admin)} (name, job_id, site_id, manager_id, is_active)
    values ({new.name}, {new.job_id}, {new.site_id}, {new.manager_id}, {new.is_active})
    returning id
    """))

  set_duties(admin, edit tx, id, new.duty_ids)
  api.created(id)
}

fn change_employee(admin: Admin, edit tx: Tx, id: Int, patch: http.Patch<Details>) {
  today = api.today()
  current = tx.one<Details>("select * from {rows(access.everyone(admin), today)} where id = {id}")
  new = patch.applied_to(error.found(current))
  tx.must_change("""
    update {access.employees_to_edit(admin)}
    set name = {new.name}, manager_id = {new.manager_id}, is_active = {new.is_active}
    where id = {id}
    """)

  post = Post { job_id: new.job_id, site_id: new.site_id, duty_ids: new.duty_ids }
  if moves.in_effect(edit tx, access.everyone(admin), id, today) is some(move_id) {
    moves.correct(admin, edit tx, move_id, post)
  } else {
    correct_original_post(admin, edit tx, id, post)
  }

  // Someone who has left gives up their seats.
  if not new.is_active {
    places = access.everyones_places(admin, access.take_turn(edit tx))
    tx.execute("delete from {places} where employee_id = {id} and day >= {today}")
  }
}

fn correct_original_post(admin: Admin, edit tx: Tx, id: Int, post: Post) {
  tx.must_change("""
    update {access.employees_to_edit(admin)} set job_id = {post.job_id}, site_id = {post.site_id}
    where id = {id}
    """)

  set_duties(admin, edit tx, id, post.duty_ids)
}

data HeldDuty is Row { employee_id: Int, duty_id: Int }

fn set_duties(admin: Admin, edit tx: Tx, employee_id: Int, duty_ids: [Int]) {
  held = access.held_duties_to_edit(admin)
  tx.execute("delete from {held} where employee_id = {employee_id}")
  _ = tx.insert_all(held, Set.of(duty_ids).map(duty_id => HeldDuty { employee_id, duty_id }))
}
