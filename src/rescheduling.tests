// Changing a class's day or site. In each scene, drivers need first aid every 12 months.
import keys { KeyChecks }
import sql
import server/scenarios { Reply, TestClient, kill, start, wait }
import server/test_db
import ./core/samples { day }
import ./database
import ./main as server
import ./scenes {
  Company, admin, book, column, first_aid, hire, north, reschedule, schedule, south,
}

with scenarios
with Keys, KeyChecks = scenes.fake_keys()

const ann = 1
const bo = 2
const full = 1
const class = 1

// Ann is the only employee, and there's no class yet.
fn with_ann(scene: fn(Company)) {
  scenes.with_server(() => {
    company = scenes.set_up_company()
    _ = scenes.add("/requirements", `{"training_id":1,"job_id":1,"renewal_months":12}`)
    _ = (scenes.add_course("First aid", [first_aid]), hire("Ann", company.mia))
    scene(company)
  })
}

// Ann and Bo are at North, with no passes. The class is on day 10, with 3 seats.
fn with_class(site_id: Int, scene: fn(Company)) {
  with_ann(company => {
    _ = (hire("Bo", company.mia), schedule(full, day(10), 3, site_id))
    scene(company)
  })
}

fn change(company: Company, body: Str, class_id: Int = class) -> Reply {
  company.trainer.patch("/classes/{class_id}", body)
}

fn classes() -> List<Text> {
  column(admin().get("/classes"), "items", ["id", "site_id", "day", "capacity", "free_seats"])
}

fn places(path: Str = "/places") -> List<Text> {
  column(admin().get(path), "items", ["employee_id", "day", "is_confirmed"])
}

// Returns the employee and day of each proposal, and then the employee and reason of each gap left.
fn plan(by: Int = 0) -> List<Text> {
  reply = admin().post("/proposals?by={day(by)}", "")
  column(reply, "proposals", ["employee_id", "day"])
    + column(reply, "unplaced", ["employee_id", "reason"])
}

fn elsewhere(client: TestClient = admin()) -> List<Text> {
  reply = client.post("/proposals?by={day(60)}", "")
  column(reply, "elsewhere", ["employee_id", "class_id", "day"])
}

test "a class takes its proposed and confirmed places to its new day" {
  with_class(north, company => {
    expect plan().size == 2 and book(admin(), class, ann) == 204
    for _ in 0..2 {
      expect reschedule(company.trainer, class, day(17)) == 204
      expect classes() == ["{class} {north} {day(17)} 3 1"]
      expect places() == ["{ann} {day(17)} true", "{bo} {day(17)} false"]
      expect places("/classes/{class}/places") == places()
    }

    expect company.trainer.delete("/classes/{class}").status() == 204
    expect places() == []
  })
}

test "a null site opens a class to every site, and a field that's left out stays" {
  with_class(south, company => {
    expect plan() == ["{ann} no_class", "{bo} no_class"]
    expect change(company, `{"site_id":null}`).status() == 204
    expect classes() == ["{class} null {day(10)} 3 3"]
    expect plan() == ["{ann} {day(10)}", "{bo} {day(10)}"]

    expect change(company, `{"site_id":1}`).status() == 204
    expect change(company, `{"capacity":5}`).status() == 204
    expect classes() == ["{class} {north} {day(10)} 5 3"]
  })
}

test "a new day and a new capacity are applied together or not at all" {
  with_class(north, company => {
    expect book(admin(), class, ann) == 204 and book(admin(), class, bo) == 204
    expect change(company, `{"day":"2027-03-21","capacity":1}`).status() == 409
    expect classes() == ["{class} {north} {day(10)} 3 1"]
    expect places() == ["{ann} {day(10)} true", "{bo} {day(10)} true"]

    expect change(company, `{"day":"2027-03-21","capacity":2}`).status() == 204
    expect classes() == ["{class} {north} {day(20)} 2 0"]
    expect places() == ["{ann} {day(20)} true", "{bo} {day(20)} true"]
  })
}

test "a change that's refused, or is empty, leaves the class as it was" {
  with_class(north, company => {
    for (body, field) in [
      (`{"day":"2027-02-28"}`, "day"),
      (`{"day":null}`, "day"),
      (`{"capacity":null}`, "capacity"),
      (`{"day":"2027-03-21","capacity":-1}`, "capacity"),
      (`{"day":"2027-03-21","capacity":100001}`, "capacity"),
      (`{"course_id":1}`, "course_id"),
    ] {
      reply = change(company, body)
      expect reply.status() == 400 and reply.text_at("field") == field
    }

    expect change(company, `{"day":"2027-03-21","site_id":99}`).status() == 409
    expect reschedule(company.trainer, 99, day(20)) == 404
    expect change(company, `{}`, 99).status() == 404
    expect reschedule(company.mia.client, class, day(20)) == 403
    expect change(company, `{}`).status() == 204
    expect classes() == ["{class} {north} {day(10)} 3 3"]
  })
}

test "a class can be rescheduled to today, and from today" {
  with_class(north, company => {
    expect book(admin(), class, ann) == 204
    for on in [day(0), day(3), "9999-12-31"] {
      expect reschedule(company.trainer, class, on) == 204
      expect classes() == ["{class} {north} {on} 3 2"] and places() == ["{ann} {on} true"]
    }
  })
}

test "a class whose day is past can't be rescheduled, but its capacity can be set" {
  with_class(north, company => {
    past = schedule(full, day(0), 3, north)
    expect book(admin(), past, ann) == 204
    kill()
    wait(24h)
    start([])

    expect change(company, `{"capacity":4}`, past).status() == 204
    expect change(company, `{}`, past).status() == 204
    expect reschedule(company.trainer, past, day(6)) == 409
    for body in [`{"site_id":2}`, `{"site_id":null}`, `{"site_id":1,"capacity":5}`] {
      expect change(company, body, past).status() == 409
    }

    expect reschedule(company.trainer, past, day(0)) == 400
    expect places("/classes/{past}/places") == ["{ann} {day(0)} true"]
    expect test_db.rows("select site_id, capacity from class where id = 2") == [["1", "4"]]
  })
}

test "a refresher that's put off until the lapse stays confirmed, but no longer closes the gap" {
  with_ann(company => {
    expect scenes.record_pass(admin(), ann, full, "2026-03-31").status() == 201
    refresher = schedule(scenes.add_course("Again", [first_aid], is_refresher: true), day(20), 3)
    _ = schedule(full, day(40), 3, north)
    expect book(admin(), refresher, ann) == 204 and plan(60) == []

    passes = admin().get("/employees/{ann}/passes").body
    expect reschedule(company.trainer, refresher, day(30)) == 204
    expect places() == ["{ann} {day(30)} true"]
    expect admin().get("/employees/{ann}/passes").body == passes
    expect plan(60) == ["{ann} {day(40)}"]
    expect places() == ["{ann} {day(30)} true", "{ann} {day(40)} false"]
  })
}

test "a class that goes to another site keeps only its confirmed places" {
  with_class(north, company => {
    expect plan().size == 2 and book(admin(), class, ann) == 204
    expect change(company, `{"site_id":2}`).status() == 204
    expect places() == ["{ann} {day(10)} true"]
    expect plan() == ["{bo} no_class"] and places() == ["{ann} {day(10)} true"]
  })
}

// Ann is proposed the class, which is at North on day 10 and has 3 seats.
fn with_proposal(scene: fn(Company)) {
  with_ann(company => {
    _ = schedule(full, day(10), 3, north)
    expect plan(60) == ["{ann} {day(10)}"]
    scene(company)
  })
}

test "a proposal is removed when its class goes to another site, even today" {
  (body, on) = each((`{"day":"2027-03-01","site_id":2}`, 0), (`{"site_id":2}`, 10))
  with_proposal(company => {
    _ = schedule(full, day(12), 3, north)
    expect change(company, body).status() == 204
    expect places() == [] and classes()[0] == "{class} {south} {day(on)} 3 3"
    expect plan(60) == ["{ann} {day(12)}"] and elsewhere() == []
  })
}

test "a proposal stays if its class is opened to every site, or only changes its day" {
  (body, on) = each((`{"site_id":null}`, 10), (`{"day":"2027-03-12"}`, 11))
  with_proposal(company => {
    expect change(company, body).status() == 204
    expect places() == ["{ann} {day(on)} false"]
  })
}

test "a proposal that's removed needs no seat, and a confirmed place is listed as elsewhere" {
  with_ann(company => {
    _ = (
      hire("Bo", company.max),
      schedule(full, day(10), 3, north),
      schedule(full, day(12), 3, north),
    )
    expect plan(60).size == 2 and book(admin(), class, ann) == 204
    expect change(company, `{"site_id":2,"capacity":0}`).status() == 409
    expect places() == ["{ann} {day(10)} true", "{bo} {day(10)} false"]
    expect change(company, `{"site_id":2,"capacity":1}`).status() == 204
    expect places() == ["{ann} {day(10)} true"]

    expect plan(60) == ["{bo} {day(12)}"] and elsewhere() == ["{ann} {class} {day(10)}"]
    expect elsewhere(company.max.client) == []
    _ = scenes.move_on(ann, day(10), scenes.driver, site_id: south)
    expect elsewhere() == []
  })
}

test "a proposal that's removed isn't a second class on the new day" {
  with_proposal(company => {
    other = schedule(scenes.add_course("Fire", [scenes.fire]), day(20), 3)
    expect book(admin(), other, ann) == 204
    expect reschedule(company.trainer, class, day(20)) == 409
    expect change(company, `{"day":"2027-03-21","site_id":99}`).status() == 409
    expect places() == ["{ann} {day(10)} false", "{ann} {day(20)} true"]
    expect change(company, `{"day":"2027-03-21","site_id":2}`).status() == 204
    expect places() == ["{ann} {day(20)} true"] and places("/classes/{class}/places") == []
  })
}

test "a proposal is removed when its class is put off until the person has moved" {
  with_proposal(company => {
    _ = scenes.move_on(ann, day(15), scenes.driver, site_id: south)
    expect reschedule(company.trainer, class, day(14)) == 204
    expect places() == ["{ann} {day(14)} false"]
    expect reschedule(company.trainer, class, day(15)) == 204
    expect places() == []
  })
}

test "a plan keeps a proposal in today's class, unless it's at the wrong site" {
  with_proposal(company => {
    expect reschedule(company.trainer, class, day(0)) == 204
    expect plan(60) == [] and places() == ["{ann} {day(0)} false"]
    _ = scenes.move_on(ann, day(0), scenes.driver, site_id: south)
    expect places() == ["{ann} {day(0)} false"]
    expect plan(60) == ["{ann} no_class"] and places() == []
  })
}

test "a plan leaves out the places at the wrong site that are past" {
  with_class(north, company => {
    expect plan().size == 2 and book(admin(), class, ann) == 204
    expect reschedule(company.trainer, class, day(0)) == 204
    for id in [ann, bo] {
      _ = scenes.move_on(id, day(0), scenes.driver, site_id: south)
    }

    kill()
    wait(24h)
    start([])
    expect plan(1) == ["{ann} no_class", "{bo} no_class"] and elsewhere() == []
    expect places("/classes/{class}/places") == ["{ann} {day(0)} true", "{bo} {day(0)} false"]
  })
}

const old_rows: Sql = """
  insert into site (name) values ('North');
  insert into job (name) values ('Driver');
  insert into course (name, is_refresher) values ('First aid', false);
  insert into employee (name, job_id, site_id, is_active)
    values ('Ann', 1, 1, true), ('Bo', 1, 1, true);
  insert into class (course_id, site_id, day, capacity) values (1, 1, '2027-03-11', 3);
  insert into place values (1, '2027-03-11', 1, true), (1, '2027-03-11', 2, false)
  """

test "a database from before rescheduling keeps its places, and they follow their class" {
  test_db.run(server.main, database.Migrations.steps[..13], inserts: [old_rows], () => {
    expect places() == ["{ann} {day(10)} true", "{bo} {day(10)} false"]
    expect reschedule(admin(), class, day(17)) == 204
    expect classes() == ["{class} {north} {day(17)} 3 1"]
    expect places() == ["{ann} {day(17)} true", "{bo} {day(17)} false"]
  })
}

test "nobody is given two classes on a day, or loses a place to prevent that" {
  (is_confirmed, is_other_confirmed) = (each(true, false), each(true, false))
  with_class(north, company => {
    // Only Ann is a warden, and so needs the other class.
    scenes.demand(scenes.fire, 12, scenes.warden)
    expect admin().patch("/employees/{ann}", `{"duty_ids":[1]}`).status() == 204
    other = schedule(scenes.add_course("Fire", [scenes.fire]), day(20), 3)
    expect plan().size == 3
    if is_confirmed { expect book(admin(), class, ann) == 204 }
    if is_other_confirmed { expect book(admin(), other, ann) == 204 }

    before = (classes(), places())
    reply = change(company, `{"day":"2027-03-21","site_id":null,"capacity":5}`)
    expect reply.status() == 409 and (classes(), places()) == before
    expect reply.text_at("error") == "Someone in the class has another class on that day."

    expect company.mia.client.delete("/classes/{other}/places/{ann}").status() == 204
    expect reschedule(company.trainer, class, day(20)) == 204
    expect places() == ["{ann} {day(20)} {is_confirmed}", "{bo} {day(20)} false"]
    expect book(admin(), other, ann) == 409
  })
}
