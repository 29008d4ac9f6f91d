import keys { KeyChecks }
import server/scenarios
import ./scenes {
  add_course, admin, book, column, fire, hire, schedule, set_up_company, with_server,
}

with scenarios
with Keys, KeyChecks = scenes.fake_keys()

test "a trainer schedules a class, and can't shrink it below the places that are taken" {
  with_server(() => {
    company = set_up_company()
    course = add_course("Fire", [fire])
    body = `{"course_id":1,"day":"2027-03-05","capacity":2}`
    expect company.mia.client.post("/classes", body).status() == 403
    expect company.trainer.post("/classes", body.replace("03-05", "02-28")).status() == 400
    class = company.trainer.post("/classes", body).int_at("id")
    _ = schedule(course, "2027-03-02", 5)

    expect book(admin(), class, hire("Ann", company.mia)) == 204
    expect company.trainer.patch("/classes/{class}", `{"capacity":0}`).status() == 409
    expect company.trainer.patch("/classes/{class}", `{"capacity":1}`).status() == 204
    expect column(company.max.client.get("/classes"), "items", ["day", "capacity", "free_seats"])
      == ["2027-03-02 5 5", "2027-03-05 1 0"]

    expect company.trainer.delete("/classes/{class}").status() == 204
    expect admin().get("/places").int_at("items.size") == 0
  })
}
