// Helpers for the tests that run the real server beside an empty database, on a simulated network
// and clock. Each scene begins on 2027-03-01.
import json
import keys { FakeKeys }
import server/db { Schema }
import server/scenarios { Reply, TestClient, as_user }
import server/test_db
import ./database
import ./main as server

const admin_token: Str = "the admin's token for tests"

// The test database accepts any client, so its password is empty.
pub fn fake_keys() -> FakeKeys {
  FakeKeys.with_keys([("DATABASE_URL", "".bytes), ("ADMIN_TOKEN", admin_token.bytes)])
}

pub fn with_server(scene: fn()) { test_db.run(server.main, database.Migrations.steps, scene) }

fn with_token(name: Str, token: Str) -> TestClient {
  as_user(name).with_header("authorization", "Bearer {token}")
}

pub fn admin() -> TestClient { with_token("admin", admin_token) }

// Returns the id of what an administrator added.
pub fn add(path: Str, body: Str) -> Int { admin().post(path, body).int_at("id") }

pub data User { id: Int, client: TestClient }

pub fn add_user(name: Str, role: Str) -> User {
  id = add("/accounts", json.object().put("name", name).put("role", role).finish())
  User { id, client: with_token(name, admin().post("/accounts/{id}/token", "").text_at("token")) }
}

// The ids that `set_up_company` gives out.
pub const north = 1
pub const south = 2
pub const driver = 1
pub const clerk = 2
pub const warden = 1
pub const medic = 2
pub const first_aid = 1
pub const fire = 2

pub data Company { mia: User, max: User, trainer: TestClient }

// Adds two each of sites, jobs, duties, trainings and managers, and a trainer.
pub fn set_up_company() -> Company {
  for (path, names) in [
    ("/sites", ["North", "South"]),
    ("/jobs", ["Driver", "Clerk"]),
    ("/duties", ["Warden", "Medic"]),
    ("/trainings", ["First aid", "Fire"]),
  ] {
    for name in names { _ = add(path, json.object().put("name", name).finish()) }
  }

  Company {
    mia: add_user("mia", "manager"),
    max: add_user("max", "manager"),
    trainer: add_user("tia", "trainer").client,
  }
}

pub fn hire(
  name: Str,
  manager: User,
  site_id: Int = north,
  duty_ids: List<Int> = [],
  job_id: Int = driver,
) -> Int {
  body = json.object().put("name", name).put("job_id", job_id).put("site_id", site_id)
  add("/employees", body.put("duty_ids", duty_ids).put("manager_id", manager.id).finish())
}

pub fn send_move(
  client: TestClient,
  employee_id: Int,
  day: Str,
  job_id: Int,
  duty_ids: List<Int> = [],
  site_id: Int = north,
) -> Reply {
  body = json.object().put("day", day).put("job_id", job_id).put("site_id", site_id)
  client.post("/employees/{employee_id}/moves", body.put("duty_ids", duty_ids).finish())
}

pub fn move_on(
  employee_id: Int,
  day: Str,
  job_id: Int,
  duty_ids: List<Int> = [],
  site_id: Int = north,
) -> Int {
  send_move(admin(), employee_id, day, job_id, duty_ids, site_id).int_at("id")
}

pub fn add_course(name: Str, training_ids: List<Int>, is_refresher: Bool = false) -> Int {
  body = json.object().put("name", name).put("training_ids", training_ids)
  add("/courses", body.put("is_refresher", is_refresher).finish())
}

pub fn record_pass(client: TestClient, employee_id: Int, course_id: Int, day: Str) -> Reply {
  body = json.object().put("employee_id", employee_id).put("course_id", course_id)
  client.post("/passes", body.put("day", day).finish())
}

pub fn demand(training_id: Int, renewal_months: Int, duty_id: Int? = none) {
  body = json.object().put("training_id", training_id).put("renewal_months", renewal_months)
  _ = add("/requirements", body.put("duty_id", duty_id).finish())
}

// Returns these fields of each item of a list in the reply, joined by spaces.
pub fn column(reply: Reply, list: Str, fields: [Str]) -> List<Text> {
  List.filled_by(reply.int_at("{list}.size"), at => {
    fields.map(field => reply.json_at("{list}.{at}.{field}").replace("\"", "")).join(" ")
  })
}

pub fn schedule(course_id: Int, day: Str, capacity: Int, site_id: Int? = none) -> Int {
  body = json.object().put("course_id", course_id).put("day", day).put("capacity", capacity)
  add("/classes", body.put("site_id", site_id).finish())
}

pub fn reschedule(client: TestClient, class_id: Int, day: Str) -> Int {
  client.patch("/classes/{class_id}", json.object().put("day", day).finish()).status()
}

pub fn book(client: TestClient, class_id: Int, employee_id: Int) -> Int {
  client.put("/classes/{class_id}/places/{employee_id}", "").status()
}
