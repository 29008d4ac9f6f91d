import keys { KeyChecks }
import tasks
import server/scenarios { day, kill, start, wait }
import ./scenes {
  add_course, admin, book, column, fire, hire, schedule, set_up_company, with_server,
}

with scenarios
with Keys, KeyChecks = scenes.fake_keys()

test "a manager books only their own team, once a day, while there's room" {
  with_server(() => {
    company = set_up_company()
    (mia, max) = (company.mia.client, company.max.client)
    (ann, bo) = (hire("Ann", company.mia), hire("Bo", company.max))
    course = add_course("Fire", [fire])
    (class, same_day) = (schedule(course, "2027-03-05", 1), schedule(course, "2027-03-05", 1))

    expect book(max, class, ann) == 404 and book(company.trainer, class, ann) == 404
    expect book(mia, class, ann) == 204 and book(mia, class, ann) == 204
    expect book(mia, same_day, ann) == 409 and book(max, class, bo) == 409

    path = "/classes/{class}/places"
    expect column(company.trainer.get(path), "items", ["employee_id"]) == ["{ann}"]
    expect max.get(path).int_at("items.size") == 0 and max.get("/places").int_at("items.size") == 0
    for other in [max, company.trainer] { expect other.delete("{path}/{ann}").status() == 404 }
    expect mia.delete("{path}/{ann}").status() == 204
    expect book(max, class, bo) == 204
  })
}

test "when several people are booked at once, only as many as fit get a place" {
  with_server(() => {
    company = set_up_company()
    ids = List.filled_by(5, at => hire("Driver {at}", company.mia))
    class = schedule(add_course("Fire", [fire]), "2027-03-05", 2)
    statuses = tasks.map_index(ids.size, at => book(company.mia.client, class, ids[at]))
    expect statuses.sorted() == [204, 204, 409, 409, 409]
  })
}

test "someone who leaves gives up the places that are still to come" {
  with_server(() => {
    company = set_up_company()
    (ann, course) = (hire("Ann", company.mia), add_course("Fire", [fire]))
    (past, coming) = (schedule(course, "2027-03-02", 2), schedule(course, "2027-03-09", 2))
    expect book(admin(), past, ann) == 204 and book(admin(), coming, ann) == 204
    kill()
    wait(day * 2)
    start([])

    expect book(admin(), past, hire("Bo", company.mia)) == 404
    expect admin().patch("/employees/{ann}", `{"is_active":false}`).status() == 204
    expect admin().get("/classes/{past}/places").int_at("items.size") == 1
    expect admin().get("/classes/{coming}/places").int_at("items.size") == 0
    expect book(admin(), coming, ann) == 409
  })
}

test "today's class can be added and booked, and a leaver gives up their place in it" {
  with_server(() => {
    company = set_up_company()
    (mia, ann) = (company.mia.client, hire("Ann", company.mia))
    class = schedule(add_course("Fire", [fire]), "2027-03-01", 1)
    expect book(mia, class, ann) == 204
    expect column(mia.get("/places"), "items", ["employee_id", "day"]) == ["{ann} 2027-03-01"]

    expect admin().patch("/employees/{ann}", `{"is_active":false}`).status() == 204
    expect mia.get("/classes/{class}/places").int_at("items.size") == 0
  })
}
