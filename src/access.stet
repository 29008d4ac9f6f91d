// Who is calling, and which rows they may reach. A statement takes each table from one of these
// functions, so a handler can't forget the rule.

import backoff
import error
import json { Json }
import keys
import sql { Row }
import time { Date }
import server/auth
import server/db { Tx }
import server/http { SignedIn, Staff }
import server/tables
import server/verbs

// Rows that the caller may change.
pub type Editable<T> = sql.Writable<T, sql.Everyone>

// ## Callers

// In order of rank, since the library knows a role by its number. Each may do all that the one
// before it may.
pub type Role = manager | trainer | admin
pub Role is Json
pub Role is Row

// Whose token a request came with. `token_hash` is none for ADMIN_TOKEN, which isn't stored.
pub type Login { account_id: Int, token_hash: [u8; 32]? }

pub type Router = http.Router<Login>

// The first migration adds this account.
const admin_id = 1

data TokenOwner is Row { id: Int, role: Role }

// The first administrator's token is a setting. Every other is stored, as its hash.
pub fn sign_in(request: http.SignInRequest, admin_token: keys.Key) -> auth.SignIn<Login> {
  proof = auth.verify_key("ADMIN_TOKEN", request.bearer(), admin_token) catch e {
    return auth.key_unavailable(e)
  }

  if proof is not none {
    return auth.by_proof_lookup_with_id(
      proof,
      _ => :found(Login { account_id: admin_id, token_hash: none }, Int(Role.admin)),
      login => "{login.account_id}",
    )
  }

  auth.by_hash_with_id(
    request.bearer(),
    hash => {
      owner = Accounts.whole().find_by_token<TokenOwner>("token_hash", hash) else return :unknown
      :found(Login { account_id: owner.id, token_hash: hash }, Int(owner.role))
    },
    login => "{login.account_id}",
  )
}

// `sign_in` runs before the request has been read, and before its transaction. So each caller below
// is checked again, or a request that was under way could outlast a revocation, and undo it.
fn Login.check_token(self, edit tx: Tx) {
  hash = @token_hash else return
  owner = tx.one<Int>("select id from {Accounts.rows()} where token_hash = {hash}")
  if owner is none { fail error.new(401, "sign in to do this") }
}

// Someone whose role is at least `least`.
pub check HasRole<least> { pub readonly account_id: Int, role: Int, login: Login }

pub HasRole<least> is verbs.Caller<Login> {
  checks = ["live token"]
  role = least

  fn admit(take by: SignedIn<Login>, _given: (), edit tx: Tx) -> HasRole<least> {
    by.id.check_token(edit tx)
    HasRole { account_id: by.id.account_id, role: by.role, login: by.id }
  }
}

pub type User = HasRole<0>
pub type Trainer = HasRole<1>

expect Int(Role.trainer) == 1

pub check Admin {}

pub Admin is verbs.Caller<Login> {
  checks = ["live token"]

  fn admit(take by: Staff<Login>, _given: (), edit tx: Tx) -> Admin {
    by.id.check_token(edit tx)
    Admin {}
  }
}

// ## Accounts

pub type Accounts {}
Accounts is tables.Shared { name = "account" }

pub fn accounts(_: Admin) -> Editable<Accounts> { Accounts.rows() }

// ## The catalog
// Everyone who is signed in may read these tables, and administrators may change them.

pub type Sites {}
Sites is tables.Shared { name = "site" }
pub fn sites() -> sql.Rows<Sites> { Sites.rows().read_only() }
pub fn sites_to_edit(_: Admin) -> Editable<Sites> { Sites.rows() }

pub type Jobs {}
Jobs is tables.Shared { name = "job" }
pub fn jobs() -> sql.Rows<Jobs> { Jobs.rows().read_only() }
pub fn jobs_to_edit(_: Admin) -> Editable<Jobs> { Jobs.rows() }

pub type Duties {}
Duties is tables.Shared { name = "duty" }
pub fn duties() -> sql.Rows<Duties> { Duties.rows().read_only() }
pub fn duties_to_edit(_: Admin) -> Editable<Duties> { Duties.rows() }

pub type Trainings {}
Trainings is tables.Shared { name = "training" }
pub fn trainings() -> sql.Rows<Trainings> { Trainings.rows().read_only() }
pub fn trainings_to_edit(_: Admin) -> Editable<Trainings> { Trainings.rows() }

pub type Requirements {}
Requirements is tables.Shared { name = "requirement" }
pub fn requirements() -> sql.Rows<Requirements> { Requirements.rows().read_only() }
pub fn requirements_to_edit(_: Admin) -> Editable<Requirements> { Requirements.rows() }

pub type Courses {}
Courses is tables.Shared { name = "course" }
pub fn courses() -> sql.Rows<Courses> { Courses.rows().read_only() }
pub fn courses_to_edit(_: Admin) -> Editable<Courses> { Courses.rows() }

pub type CourseTrainings {}
CourseTrainings is tables.Shared { name = "course_training" }
pub fn course_trainings() -> sql.Rows<CourseTrainings> { CourseTrainings.rows().read_only() }
pub fn course_trainings_to_edit(_: Admin) -> Editable<CourseTrainings> { CourseTrainings.rows() }

// ## Employees

pub type Employees {}
Employees is tables.Shared { name = "employee" }

// Some employees whom the caller may see. Only this module makes one, and it's the only way to the
// rows that belong to them. `own_team` is the caller's id, if that team is all that they may see.
pub type People { rows: Editable<Employees>, own_team: Int? = none }

pub fn everyone(_: Admin) -> People { People { rows: Employees.rows() } }

// Those whose manager the caller is. An administrator's team is the whole company.
pub fn team(user: User) -> People {
  if user.role >= Int(Role.admin) { return People { rows: Employees.rows() } }
  id = user.account_id
  People { rows: Employees.rows().where("manager_id = {id}"), own_team: id }
}

// A trainer may look anyone up, in order to record their passes.
pub fn roster(user: User) -> People {
  if user.role >= Int(Role.trainer) { People { rows: Employees.rows() } } else { team(user) }
}

pub fn People.where(take self, condition: sql.Where<Employees>) -> People {
  People { rows: @rows.where(condition), own_team: @own_team }
}

// Returns none if there's no such account. Someone who sees only their own team is refused any
// other, and so can't tell which accounts there are.
pub fn People.managed_by(take self, edit tx: Tx, id: Int) -> People? {
  if @own_team is some(own) and own != id { fail error.forbidden("That isn't your team.") }
  _ = try tx.one<Int>("select id from {Accounts.rows()} where id = {id}")
  @where("manager_id = {id}")
}

pub fn People.employees(self) -> sql.Rows<Employees> { @rows.read_only() }
pub fn employees_to_edit(_: Admin) -> Editable<Employees> { Employees.rows() }

pub type HeldDuties {}
HeldDuties is tables.Shared { name = "employee_duty" }

pub fn People.duties(self) -> sql.Rows<HeldDuties> {
  HeldDuties.rows().where("employee_id in (select employee.id from {@rows})").read_only()
}

pub fn held_duties_to_edit(_: Admin) -> Editable<HeldDuties> { HeldDuties.rows() }

pub type Moves {}
Moves is tables.Shared { name = "move" }

pub fn People.moves(self) -> sql.Rows<Moves> {
  Moves.rows().where("employee_id in (select employee.id from {@rows})").read_only()
}

pub fn moves_to_edit(_: Admin) -> Editable<Moves> { Moves.rows() }

pub type MoveDuties {}
MoveDuties is tables.Shared { name = "move_duty" }

pub fn People.move_duties(self) -> sql.Rows<MoveDuties> {
  MoveDuties.rows().where("move_id in (select move.id from {@moves()})").read_only()
}

pub fn move_duties_to_edit(_: Admin) -> Editable<MoveDuties> { MoveDuties.rows() }

pub type Passes {}
Passes is tables.Shared { name = "pass" }

pub fn People.passes(self) -> sql.Rows<Passes> {
  Passes.rows().where("employee_id in (select employee.id from {@rows})").read_only()
}

pub fn passes_to_edit(_: Trainer) -> Editable<Passes> { Passes.rows() }

// ## Classes

type PlanningTurn {}
PlanningTurn is tables.Shared { name = "planning_turn" }

// A plan reads every class and place, and can take seconds. If another request changed one in that
// time, the plan would have to start again, and might never finish. So those requests take turns,
// and each takes its turn before it reads any seats.
pub check SeatsTurn {}

pub fn take_turn(edit tx: Tx) -> SeatsTurn {
  // Waiting on the row below would count as reading it, and that can also undo a running plan.
  tx.execute("select pg_advisory_xact_lock(hashtext(current_schema() || '.planning_turn'))")

  // If someone has had a turn since this transaction began, this restarts it before it does any
  // work.
  tx.must_change("update {PlanningTurn.rows()} set count = count + 1")
  SeatsTurn {}
}

// A request that waits for its turn starts again for each one that's ahead of it, and the pools
// hold 16 for each server.
pub const max_attempts = 64

// Runs `work` in a transaction as `router.change` would, but lets it compute off the core, which
// that forbids. It's run again after a conflict, or any other 503 that saved nothing, so it mustn't
// act outside `tx`.
pub fn long_change<R>(user: User, work: fn(edit Tx) -> R fails error.Error) -> R {
  // `backoff.retry` would wait for the second that a 503 asks of a client.
  var pauses = backoff.Backoff.new(max_attempts, first_delay: 1ms, max_delay: 10ms)
  loop {
    return db.transaction_no_retry(tx => {
      user.login.check_token(edit tx)
      work(edit tx)
    }) catch e {
      if backoff.is_retryable(e) and pauses.wait() { continue }
      fail e
    }
  }
}

pub type Classes {}
Classes is tables.Shared { name = "class" }
pub fn classes() -> sql.Rows<Classes> { Classes.rows().read_only() }
pub fn classes_to_edit(_: Trainer, _: SeatsTurn) -> Editable<Classes> { Classes.rows() }

pub type Places {}
Places is tables.Shared { name = "place" }

fn People.all_places(self) -> Editable<Places> {
  Places.rows().restrict_to("employee_id in (select employee.id from {@rows})")
}

pub fn People.places(self) -> sql.Rows<Places> { @all_places().read_only() }
pub fn places_to_edit(user: User, _: SeatsTurn) -> Editable<Places> { team(user).all_places() }

pub fn everyones_places(admin: Admin, _: SeatsTurn) -> Editable<Places> {
  everyone(admin).all_places()
}

// A trainer who reschedules a class may remove anyone's proposal, but no confirmed place.
pub fn everyones_proposals(_: Trainer, _: SeatsTurn) -> Editable<Places> {
  Places.rows().restrict_to("not is_confirmed")
}

// When and where a class is held.
pub data Venue { id: Int, day: Date, site_id: Int? }
pub Venue is Row

// Picks out the places whose person won't be at the class's site on its day. A class with no site
// suits everyone. Each part is a lookup by key, since joins took minutes with stale statistics.
pub fn is_at_wrong_site(venues: sql.Rows<Venue>) -> sql.Where<Places> {
  """
    (select venue.site_id <> coalesce(
      (select move.site_id from {Moves.rows()}
        where move.employee_id = place.employee_id and move.day <= venue.day
        order by move.day desc limit 1),
      (select employee.site_id from {Employees.rows()} where employee.id = place.employee_id)
    ) from {venues} venue where venue.id = place.class_id)
    """
}

pub data SeatsTaken { class_id: Int, taken: Int }
pub SeatsTaken is Row

// Anyone may know how full a class is, though not who is in it.
pub fn seats_taken() -> sql.Rows<SeatsTaken> {
  "select class_id, count(*) as taken from {Places.rows()} group by class_id"
}
