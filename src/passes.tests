import keys { KeyChecks }
import server/scenarios
import ./scenes { add_course, admin, first_aid, hire, record_pass, set_up_company, with_server }

with scenarios
with Keys, KeyChecks = scenes.fake_keys()

test "a trainer records a pass, which the employee's manager can only read" {
  with_server(() => {
    company = set_up_company()
    (ann, course) = (hire("Ann", company.mia), add_course("First aid", [first_aid]))
    mia = company.mia.client
    expect record_pass(mia, ann, course, "2027-03-01").status() == 403
    id = record_pass(company.trainer, ann, course, "2027-03-01").int_at("id")

    expect mia.get("/employees/{ann}/passes").json_at("items")
      == `[{"id":1,"course_id":1,"day":"2027-03-01","recorded_by":4}]`
    expect company.max.client.get("/employees/{ann}/passes").status() == 404
    expect admin().delete("/courses/{course}").status() == 409
    expect mia.delete("/passes/{id}").status() == 403
    expect company.trainer.delete("/passes/{id}").status() == 204
    expect mia.get("/employees/{ann}/passes").int_at("items.size") == 0
  })
}

test "a pass can't be in the future, on no real day, or recorded twice" {
  with_server(() => {
    company = set_up_company()
    (ann, course) = (hire("Ann", company.mia), add_course("First aid", [first_aid]))
    for (day, status) in [
      ("2027-03-02", 400),
      ("2027-02-29", 400),
      ("0000-01-01", 400),
      ("2027-02-28", 201),
      ("2027-02-28", 409),
    ] {
      expect record_pass(company.trainer, ann, course, day).status() == status
    }
  })
}
