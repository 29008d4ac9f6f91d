// How moves bear on reports and plans. In each scene, the job of driver demands first aid every 36
// months, the duty of warden every 12, and the job of clerk not at all.
import keys { KeyChecks }
import server/scenarios
import ./core/samples { date, day }
import ./scenes {
  Company, admin, clerk, column, driver, first_aid, hire, move_on, north, schedule, south, warden,
}

with scenarios
with Keys, KeyChecks = scenes.fake_keys()

const full = 1
const refresher = 2

fn with_company(scene: fn(Company)) {
  scenes.with_server(() => {
    company = scenes.set_up_company()
    _ = scenes.add("/requirements", `{"training_id":1,"job_id":1,"renewal_months":36}`)
    scenes.demand(first_aid, 12, warden)
    _ = scenes.add_course("First aid", [first_aid])
    _ = scenes.add_course("First aid again", [first_aid], is_refresher: true)
    scene(company)
  })
}

// The day that's this many months after another.
fn months(number: Int, after: Str = "2027-03-01") -> Text {
  "{date(after).plus_months(number) else panic("a test's date is near")}"
}

fn pass(employee_id: Int, course_id: Int, on: Str) {
  expect scenes.record_pass(admin(), employee_id, course_id, on).status() == 201
}

// Returns each line of the person's list.
fn list(employee_id: Int, by: Int) -> List<Text> {
  reply = admin().get("/employees/{employee_id}/training?by={day(by)}")
  column(reply, "required", ["status", "due_on", "renewal_months", "passed_on", "lapses_on"])
}

// Returns the name and status of each person in `/gaps`.
fn lacking(query: Str) -> List<Text> {
  column(admin().get("/gaps?{query}"), "employees", ["name", "gaps.0.status"])
}

// Returns the employee and day of each proposal, and then the employee and reason of each gap left.
fn plan(by: Int) -> List<Text> {
  reply = admin().post("/proposals?by={day(by)}", "")
  column(reply, "proposals", ["employee_id", "day"])
    + column(reply, "unplaced", ["employee_id", "reason"])
}

test "a class is open to those who will be at its site on its day, even after `by`" {
  with_company(company => {
    ann = hire("Ann", company.mia)
    _ = move_on(ann, day(10), driver, [], south)
    _ = (schedule(full, day(9), 1, south), schedule(full, day(10), 1, north))
    expect plan(0) == ["{ann} no_class"]

    _ = schedule(full, day(11), 1, south)
    expect column(admin().post("/proposals", ""), "proposals", ["day"]) == [day(11)]
    expect lacking("by={day(60)}&site_id={north}") == ["Ann missing"]
    expect lacking("by={day(60)}&site_id={south}") == []
  })
}

test "a move neither makes an earlier refresher late, nor makes a late one count" {
  with_company(company => {
    ann = hire("Ann", company.mia)
    for (course, ago) in [(full, 70), (refresher, 35), (refresher, 1)] {
      pass(ann, course, months(-ago))
    }

    _ = move_on(ann, day(0), driver, [warden])
    expect list(ann, 0) == ["current null 12 {months(-1)} {months(11)}"]

    bo = hire("Bo", company.mia, duty_ids: [warden])
    for (course, ago) in [(full, 40), (refresher, 20)] { pass(bo, course, months(-ago)) }
    _ = move_on(bo, day(-1), driver)
    expect list(bo, 0) == ["lapsed {day(0)} 36 {months(-40)} {months(-4)}"]
  })
}

test "a duty that's to come is an upcoming gap, and is missing when its day comes" {
  with_company(company => {
    ann = hire("Ann", company.mia, job_id: clerk)
    _ = move_on(ann, day(120), clerk, [warden])
    expect list(ann, 119) == [] and lacking("by={day(119)}") == []
    expect list(ann, 120) == ["upcoming {day(120)} 12 null null"]
    expect column(admin().get("/gaps?by={day(120)}"), "employees", ["gaps.0.due_on"]) == [day(120)]

    scenarios.move_clock(24h * 119)
    expect lacking("") == []
    scenarios.move_clock(24h)
    expect list(ann, 120) == ["missing {day(120)} 12 null null"]
  })
}

// Ann passed the full course 20 months ago, and becomes a warden too on day 60.
fn future_warden(company: Company, job_id: Int) -> Int {
  ann = hire("Ann", company.mia, north, [], job_id)
  pass(ann, full, months(-20))
  _ = move_on(ann, day(60), job_id, [warden])
  ann
}

test "a stricter period is due on the day of the move, and a driver can refresh before it" {
  with_company(company => {
    ann = future_warden(company, driver)
    expect list(ann, 59) == ["current null 36 {months(-20)} {months(16)}"]
    expect list(ann, 90) == ["upcoming {day(60)} 12 {months(-20)} {months(-8)}"]

    _ = schedule(refresher, day(60), 1)
    expect plan(90) == ["{ann} no_class"]
    _ = schedule(refresher, day(59), 1)
    expect plan(90) == ["{ann} {day(59)}"]

    pass(ann, refresher, day(0))
    expect list(ann, 90) == ["current null 12 {day(0)} {months(12)}"]
  })
}

test "a clerk's refresher is judged by the period of the duty that's to come" {
  with_company(company => {
    ann = future_warden(company, clerk)
    _ = schedule(refresher, day(59), 1)
    expect plan(90) == ["{ann} no_class"]

    pass(ann, refresher, day(0))
    expect list(ann, 90) == ["upcoming {day(60)} 12 {months(-20)} {months(-8)}"]
  })
}

// Hires a clerk and warden who lapses on that day.
fn lapsing_warden(name: Str, company: Company, lapse: Int) -> Int {
  id = hire(name, company.mia, north, [warden], clerk)
  pass(id, full, months(-12, day(lapse)))
  id
}

test "a duty that's dropped on the day of the lapse leaves no gap" {
  with_company(company => {
    ann = lapsing_warden("Ann", company, 30)
    _ = move_on(ann, day(30), clerk)
    expect list(ann, 60) == ["current null 12 {months(-12, day(30))} {day(30)}"]
    expect lacking("by={day(60)}") == []
  })
}

test "a duty that's dropped after the lapse leaves a gap until then" {
  with_company(company => {
    ann = lapsing_warden("Ann", company, 30)
    _ = move_on(ann, day(40), each(clerk, driver))
    for by in [35, 60] {
      expect list(ann, by) == ["expiring {day(30)} 12 {months(-12, day(30))} {day(30)}"]
    }

    for (number, expected) in [(40, "{ann} no_class"), (39, "{ann} {day(39)}")] {
      _ = schedule(full, day(number), 1)
      expect plan(35) == [expected] and plan(60) == [expected]
    }
  })
}

test "a class is proposed at most 90 days before an upcoming gap is due" {
  with_company(company => {
    ann = hire("Ann", company.mia, job_id: clerk)
    _ = move_on(ann, day(120), clerk, [warden])
    _ = schedule(full, day(29), 1)
    expect plan(120) == ["{ann} no_class"]

    _ = (schedule(full, day(30), 1), schedule(full, day(100), 1))
    expect plan(120) == ["{ann} {day(30)}"]
  })
}

test "an upcoming gap takes its turn by its due date, in the report and for the last seat" {
  with_company(company => {
    ann = hire("Ann", company.mia, job_id: clerk)
    bo = lapsing_warden("Bo", company, 20)
    _ = schedule(full, day(5), 1)
    late = move_on(ann, day(40), clerk, [warden])
    expect lacking("by={day(60)}") == ["Bo expiring", "Ann upcoming"]
    expect plan(60) == ["{bo} {day(5)}", "{ann} no_seat"]

    _ = (admin().delete("/moves/{late}"), move_on(ann, day(10), clerk, [warden]))
    expect lacking("by={day(60)}") == ["Ann upcoming", "Bo expiring"]
    expect plan(60) == ["{ann} {day(5)}", "{bo} no_seat"]
  })
}

test "a short spell of cover is planned for, and its proposal outlasts its moves until the next plan" {
  with_company(company => {
    ann = hire("Ann", company.mia, job_id: clerk)
    ids = [move_on(ann, day(20), clerk, [warden]), move_on(ann, day(30), clerk)]
    _ = schedule(full, day(5), 1)
    expect list(ann, 60) == ["upcoming {day(20)} 12 null null"]
    expect plan(60) == ["{ann} {day(5)}"]

    for id in ids { expect admin().delete("/moves/{id}").status() == 204 }
    expect list(ann, 60) == [] and admin().get("/places").int_at("items.size") == 1
    expect plan(60) == [] and admin().get("/places").int_at("items.size") == 0
  })
}

test "a move to another site changes no place, and the next plan keeps only a confirmed one" {
  with_company(company => {
    (ann, bo) = (hire("Ann", company.mia), hire("Bo", company.mia))
    class = schedule(full, day(20), 2, north)
    expect plan(0).size == 2 and scenes.book(admin(), class, ann) == 204

    for id in [ann, bo] { _ = move_on(id, day(10), driver, [], south) }
    expect admin().get("/places").int_at("items.size") == 2
    expect plan(0) == ["{bo} no_class"]
    expect column(admin().get("/places"), "items", ["employee_id"]) == ["{ann}"]
  })
}
