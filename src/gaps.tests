import keys { KeyChecks }
import server/scenarios
import ./scenes {
  add, add_course, admin, column, demand, fire, first_aid, hire, medic, record_pass, set_up_company,
  south, warden, with_server,
}

with scenarios
with Keys, KeyChecks = scenes.fake_keys()

test "required training follows the job, the site and the duties" {
  with_server(() => {
    company = set_up_company()
    demand(first_aid, 36, warden)
    demand(first_aid, 12, medic)
    _ = add("/requirements", `{"training_id":2,"job_id":1,"site_id":2,"renewal_months":null}`)
    ann = hire("Ann", company.mia, duty_ids: [warden, medic])
    _ = record_pass(company.trainer, ann, add_course("First aid", [first_aid]), "2026-01-15")

    path = "/employees/{ann}/training"
    fields: List<Str> = ["training", "renewal_months", "status", "lapses_on"]
    expect column(company.mia.client.get(path), "required", fields)
      == ["First aid 12 lapsed 2027-01-15"]

    _ = admin().patch("/employees/{ann}", `{"site_id":2,"duty_ids":[1]}`)
    expect column(company.mia.client.get(path), "required", fields)
      == ["Fire null missing null", "First aid 36 current 2029-01-15"]
    expect company.max.client.get(path).status() == 404
  })
}

test "a manager sees who is lacking now or by a date, most urgent first" {
  with_server(() => {
    company = set_up_company()
    demand(first_aid, 12)
    course = add_course("Safety day", [first_aid, fire])
    for (name, day) in [("Ann", "2026-06-01"), ("Bo", "2026-03-01"), ("Cy", "2027-01-01")] {
      _ = record_pass(company.trainer, hire(name, company.mia), course, day)
    }

    dee = hire("Dee", company.mia, south)
    _ = hire("Ed", company.max)
    mia = company.mia.client
    fields: List<Str> = ["name", "gaps.0.status"]
    for path in ["/gaps", "/gaps?by=2027-05-31"] {
      expect column(mia.get(path), "employees", fields) == ["Dee missing", "Bo lapsed"]
    }

    expect column(mia.get("/gaps?by=2027-06-01"), "employees", fields)
      == ["Dee missing", "Bo lapsed", "Ann expiring"]
    expect column(admin().get("/gaps?site_id=1"), "employees", ["name"]) == ["Ed", "Bo"]
    expect company.trainer.get("/gaps").int_at("employees.size") == 0
    expect mia.get("/gaps?by=2027-02-28").status() == 400 and mia.get("/gaps?by=").status() == 400

    _ = admin().patch("/employees/{dee}", `{"is_active":false}`)
    expect column(mia.get("/gaps"), "employees", ["name"]) == ["Bo"]
  })
}

test "a late refresher counts once the pass that bridges the break is recorded" {
  with_server(() => {
    company = set_up_company()
    demand(fire, 12)
    (full, refresher) = (add_course("Fire", [fire]), add_course("Fire again", [fire], true))
    ann = hire("Ann", company.mia)
    _ = record_pass(company.trainer, ann, full, "2025-06-01")
    _ = record_pass(company.trainer, ann, refresher, "2027-01-10")
    expect admin().get("/gaps").text_at("employees.0.gaps.0.lapses_on") == "2026-06-01"

    _ = record_pass(company.trainer, ann, refresher, "2026-05-31")
    expect admin().get("/gaps").int_at("employees.size") == 0
    expect admin().get("/employees/{ann}/training").text_at("required.0.lapses_on") == "2028-01-10"
  })
}

test "one person's training shows its dates, and its status by the day that's asked about" {
  with_server(() => {
    company = set_up_company()
    demand(first_aid, 12)
    ann = hire("Ann", company.mia)
    _ = record_pass(company.trainer, ann, add_course("First aid", [first_aid]), "2026-06-01")

    fields: List<Str> = ["status", "passed_on", "lapses_on"]
    for client in [company.mia.client, company.trainer] {
      for (by, status) in [("2027-05-31", "current"), ("2027-06-01", "expiring")] {
        expect column(client.get("/employees/{ann}/training?by={by}"), "required", fields)
          == ["{status} 2026-06-01 2027-06-01"]
      }
    }
  })
}
