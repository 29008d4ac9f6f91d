import keys { KeyChecks }
import tasks
import server/scenarios { Reply, TestClient, day, kill, start, wait }
import ./core/samples
import ./scenes {
  Company, add, add_course, admin, book, column, demand, fire, first_aid, hire, north, record_pass,
  schedule, set_up_company, south, with_server,
}

with scenarios
with Keys, KeyChecks = scenes.fake_keys()

fn ask(client: TestClient) -> Reply { client.post("/proposals?by=2027-06-30", "") }

// Puts a name in place of the id that each line begins with. Every test hires them in this order.
fn named(lines: [Text]) -> List<Text> {
  lines.map(line => ["Ann", "Bo", "Cy"][Int(line[0] - '1')] + line[1..])
}

fn proposed(plan: Reply) -> List<Text> {
  named(column(plan, "proposals", ["employee_id", "day", "closes"]))
}

fn left_out(plan: Reply) -> List<Text> {
  named(column(plan, "unplaced", ["employee_id", "training_id", "reason"]))
}

// Everyone needs first aid each year, and course 1 gives it.
fn first_aid_company() -> Company {
  company = set_up_company()
  demand(first_aid, 12)
  _ = add_course("First aid", [first_aid])
  company
}

test "a plan favors the course that closes two gaps, and says what it couldn't close" {
  with_server(() => {
    company = first_aid_company()
    demand(fire, 24)
    _ = schedule(1, "2027-03-10", 1, north)
    _ = schedule(add_course("Safety day", [first_aid, fire]), "2027-03-24", 1, north)
    for (name, site) in [("Ann", north), ("Bo", north), ("Cy", south)] {
      _ = hire(name, company.mia, site)
    }

    plan = ask(company.mia.client)
    expect proposed(plan) == ["Ann 2027-03-24 [1,2]", "Bo 2027-03-10 [1]"]
    expect left_out(plan) == ["Bo 2 no_seat", "Cy 1 no_class", "Cy 2 no_class"]
    expect ask(company.mia.client).body == plan.body
    expect column(admin().get("/places"), "items", ["employee_id", "is_confirmed"])
      == ["2 false", "1 false"]
  })
}

test "a seat isn't kept for someone whose other classes close all the same gaps" {
  with_server(() => {
    company = first_aid_company()
    lifting = add("/trainings", `{"name":"Lifting"}`)
    demand(fire, 12)
    demand(lifting, 12)
    (ann, bo) = (hire("Ann", company.mia), hire("Bo", company.mia))
    all_three = add_course("Safety day", [first_aid, fire, lifting])
    _ = record_pass(company.trainer, ann, add_course("Induction", [fire, lifting]), "2026-03-20")
    _ = record_pass(company.trainer, bo, all_three, "2026-06-01")

    // The safety day suits Ann's most urgent gap, but her other two will have lapsed by then.
    _ = schedule(all_three, "2027-03-24", 1)
    _ = schedule(add_course("Emergencies", [first_aid, fire]), "2027-03-10", 1)
    _ = schedule(add_course("Lifting", [lifting]), "2027-03-11", 1)

    plan = ask(company.mia.client)
    expect left_out(plan) == []
    expect proposed(plan) == ["Ann 2027-03-10 [1,2]", "Ann 2027-03-11 [3]", "Bo 2027-03-24 [1,2,3]"]
  })
}

test "a proposal holds its seat against other teams, and a confirmed place against everyone" {
  with_server(() => {
    company = first_aid_company()
    (ann, _) = (hire("Ann", company.mia), hire("Bo", company.max))
    _ = record_pass(company.trainer, ann, 1, "2026-06-01")
    class = schedule(1, "2027-03-10", 1)
    expect proposed(ask(company.mia.client)) == ["Ann 2027-03-10 [1]"]
    expect left_out(ask(company.max.client)) == ["Bo 1 no_seat"]

    // Neither a filter that leaves Ann out, nor one that isn't the caller's to use, frees her seat.
    _ = admin().post("/proposals?manager_id={company.max.id}", "")
    _ = company.max.client.post("/proposals?manager_id={company.mia.id}", "")
    expect column(admin().get("/places"), "items", ["employee_id"]) == ["{ann}"]

    // Across the company, Bo is more urgent.
    expect proposed(ask(admin())) == ["Bo 2027-03-10 [1]"]
    _ = admin().delete("/classes/{class}/places/2")
    expect book(company.mia.client, class, ann) == 204
    plan = ask(admin())
    expect proposed(plan).is_empty() and left_out(plan) == ["Bo 1 no_seat"]
  })
}

test "a refresher is proposed before the lapse, and the full course if it's missed" {
  with_server(() => {
    company = first_aid_company()
    _ = record_pass(company.trainer, hire("Ann", company.mia), 1, "2026-03-03")
    _ = schedule(add_course("Refresher", [first_aid], true), "2027-03-02", 5)
    _ = schedule(2, "2027-03-04", 5)
    _ = schedule(1, "2027-03-20", 5)
    expect proposed(ask(admin())) == ["Ann 2027-03-02 [1]"]

    kill()
    wait(day)
    start([])
    expect ask(admin()).body == `{"by":"2027-06-30","proposals":[],"unplaced":[],"elsewhere":[]}`

    kill()
    wait(day)
    start([])
    expect proposed(ask(admin())) == ["Ann 2027-03-20 [1]"]
  })
}

test "a class that's too early to be proposed can be booked by hand, and then closes the gap" {
  with_server(() => {
    company = first_aid_company()
    (mia, ann) = (company.mia.client, hire("Ann", company.mia))
    _ = record_pass(company.trainer, ann, 1, "2026-09-17")  // It lapses on day 200.
    classes = [2, 109, 110, 150].map(number => schedule(1, samples.day(number), 5))
    path = "/proposals?by={samples.day(300)}"
    expect proposed(mia.post(path, "")) == ["Ann {samples.day(110)} [1]"]

    expect book(mia, classes[0], ann) == 204
    plan = mia.post(path, "")
    expect proposed(plan) == [] and left_out(plan) == []
  })
}

test "a trainer plans only for their own team, though they can look anyone up" {
  with_server(() => {
    company = first_aid_company()
    _ = (hire("Ann", company.mia), schedule(1, "2027-03-10", 1))
    expect ask(company.trainer).body
      == `{"by":"2027-06-30","proposals":[],"unplaced":[],"elsewhere":[]}`
  })
}

test "managers who ask at once share the seats" {
  with_server(() => {
    company = first_aid_company()
    managers = [company.mia, company.max]
    for manager in managers {
      for name in ["Ann", "Bo"] { _ = hire(name, manager) }
    }

    _ = schedule(1, "2027-03-10", 3)
    counts = tasks.map_index(2, at => ask(managers[at].client).int_at("proposals.size"))
    expect counts.sorted() == [1, 2]
    expect admin().get("/places").int_at("items.size") == 3
  })
}

test "a plan that's interrupted is saved whole or not at all" {
  set_time_limit(120s)
  with_server(() => {
    company = first_aid_company()
    _ = (hire("Ann", company.mia), schedule(1, "2027-03-10", 2))
    _ = ask(company.mia.client)
    _ = hire("Bo", company.mia)
    _ = simulate(only: [:lost_reply], () => ask(company.mia.client))
    held = column(admin().get("/places"), "items", ["employee_id"])
    expect held == ["1"] or held == ["1", "2"]
    expect proposed(ask(company.mia.client)) == ["Ann 2027-03-10 [1]", "Bo 2027-03-10 [1]"]
  })
}

test "a question that would be misread is refused, and the proposals stay" {
  with_server(() => {
    company = first_aid_company()
    mia = company.mia.client
    _ = record_pass(company.trainer, hire("Ann", company.mia), 1, "2026-03-31")
    _ = schedule(1, "2027-03-03", 1)
    by = "2027-04-30"
    expect proposed(mia.post("/proposals?by={by}", "")) == ["Ann 2027-03-03 [1]"]

    expect mia.post("/proposals", `{"by":"2027-04-30"}`).status() == 400
    for (reply, field) in [
      (mia.post("/proposals?bye={by}", ""), "bye"),
      (mia.get("/gaps?bye={by}"), "bye"),
      (mia.get("/employees/1/training?bye={by}"), "bye"),
      (mia.get("/places?site=1"), "site"),
    ] {
      expect reply.status() == 400 and reply.text_at("field") == field
    }

    expect column(mia.get("/places?site_id=1&limit=1"), "items", ["day"]) == ["2027-03-03"]
    for body in ["", `{}`] {
      expect proposed(mia.post("/proposals?by={by}", body)) == ["Ann 2027-03-03 [1]"]
    }
  })
}

test "a filter that names nothing, or another team, is refused, and the proposals stay" {
  with_server(() => {
    company = first_aid_company()
    Company { mia, max, trainer } = company
    _ = (hire("Ann", mia), schedule(1, "2027-03-10", 3, north))
    expect proposed(ask(admin())) == ["Ann 2027-03-10 [1]"]

    for (method, path, list) in [
      ("GET", "/employees", "items"),
      ("GET", "/gaps", "employees"),
      ("POST", "/proposals", "proposals"),
      ("GET", "/places", "items"),
    ] {
      for (client, name) in [
        (admin(), "site_id"),
        (admin(), "manager_id"),
        (mia.client, "site_id"),
      ] {
        reply = client.call(method, "{path}?{name}=999999", "")
        expect reply.status() == 400 and reply.text_at("field") == name
      }

      for id in [999_999, max.id] {
        expect mia.client.call(method, "{path}?manager_id={id}", "").status() == 403
      }

      expect admin().call(method, "{path}?site_id={south}", "").int_at("{list}.size") == 0
      expect column(admin().get("/places"), "items", ["day"]) == ["2027-03-10"]
      expect mia.client.call(method, "{path}?manager_id={mia.id}", "").int_at("{list}.size") == 1
    }

    expect trainer.get("/employees?manager_id={mia.id}").int_at("items.size") == 1
    expect trainer.get("/gaps?manager_id={mia.id}").status() == 403
  })
}
