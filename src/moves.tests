import keys { KeyChecks }
import tasks
import server/scenarios
import ./core/samples { day }
import ./scenes {
  move_on, admin, clerk, column, driver, hire, medic, north, send_move, set_up_company, south,
  warden, with_server,
}

with scenarios
with Keys, KeyChecks = scenes.fake_keys()

fn moves_of(employee_id: Int) -> List<Text> {
  reply = admin().get("/employees/{employee_id}/moves")
  column(reply, "items", ["day", "job_id", "site_id", "duty_ids"])
}

test "an administrator adds a whole move, and the team and trainers can list it" {
  with_server(() => {
    company = set_up_company()
    ann = hire("Ann", company.mia, job_id: clerk)
    path = "/employees/{ann}/moves"
    expect send_move(admin(), ann, day(30), driver, [], south).status() == 201
    expect send_move(admin(), ann, day(30), clerk).status() == 409
    expect send_move(company.trainer, ann, day(31), clerk).status() == 403
    expect send_move(admin(), 9, day(31), clerk).status() == 404
    for (body, status) in [
      (`{"day":"2027-05-01","job_id":1,"site_id":1}`, 400),
      (`{"day":"2027-05-01","job_id":1,"site_id":1,"duty_ids":null}`, 400),
      (`{"day":"2027-05-01","job_id":1,"duty_ids":[]}`, 400),
      (`{"day":"2027-05-01","site_id":1,"duty_ids":[]}`, 400),
      (`{"job_id":1,"site_id":1,"duty_ids":[]}`, 400),
      (`{"day":"2027-05-01","job_id":9,"site_id":1,"duty_ids":[]}`, 409),
      (`{"day":"2027-05-01","job_id":1,"site_id":9,"duty_ids":[]}`, 409),
      (`{"day":"2027-05-01","job_id":1,"site_id":1,"duty_ids":[1,9]}`, 409),
    ] {
      expect admin().post(path, body).status() == status
    }

    for client in [company.mia.client, company.trainer] {
      expect client.get(path).json_at("items")
        == `[{"id":1,"day":"2027-03-31","job_id":1,"site_id":2,"duty_ids":[]}]`
    }

    expect company.max.client.get(path).status() == 404
  })
}

test "moves are listed by day, from one end of the calendar to the other" {
  with_server(() => {
    company = set_up_company()
    (ann, bo) = (hire("Ann", company.mia), hire("Bo", company.mia))
    for on in ["9999-12-31", "0001-01-01", "2027-03-01"] {
      _ = move_on(ann, on, clerk, [medic, warden, medic])
    }

    _ = move_on(bo, "2027-03-01", driver)
    expect send_move(admin(), ann, "0000-01-01", clerk).status() == 400  // There was no year 0.
    expect moves_of(ann) == ["0001-01-01 2 1 [1,2]", "2027-03-01 2 1 [1,2]", "9999-12-31 2 1 [1,2]"]
    next = admin().get("/employees/{ann}/moves?limit=2").text_at("next")
    expect column(admin().get("/employees/{ann}/moves?after={next}"), "items", ["id"]) == ["1"]
  })
}

test "whatever any post names is in use, until its move is deleted" {
  with_server(() => {
    ann = hire("Ann", set_up_company().mia, north, [warden], driver)
    id = move_on(ann, day(each(-5, 30)), clerk, [medic], south)
    lists = ["/jobs", "/sites", "/duties"]
    for list in lists {
      expect admin().delete("{list}/1").status() == 409
        and admin().delete("{list}/2").status() == 409
    }

    expect admin().delete("/moves/{id}").status() == 204 and moves_of(ann) == []
    expect admin().delete("/moves/{id}").status() == 404
    for list in lists { expect admin().delete("{list}/2").status() == 204 }
  })
}

test "of two moves that are sent at once for one day, one is saved" {
  with_server(() => {
    ann = hire("Ann", set_up_company().mia)
    statuses = simulate(only: [], () => tasks.map_index(2, at => {
      send_move(admin(), ann, day(30), clerk, [at + 1]).status()
    }))

    expect statuses.sorted() == [201, 409]
    expect moves_of(ann) == ["{day(30)} 2 1 [{if statuses[0] == 201 { 1 } else { 2 }}]"]
  })
}

// Returns the job, site and duties in the employee's record.
fn post_of(employee_id: Int) -> Text {
  reply = admin().get("/employees/{employee_id}")
  ["job_id", "site_id", "duty_ids"].map(field => reply.json_at(field)).join(" ")
}

test "a record shows today's post, and a PATCH corrects that post alone" {
  with_server(() => {
    ann = hire("Ann", set_up_company().mia, job_id: clerk)
    _ = move_on(ann, day(30), driver, [], south)
    expect post_of(ann) == "{clerk} {north} []" and admin().delete("/sites/{south}").status() == 409

    moved_on = day(each(-5, 0))
    recent = move_on(ann, moved_on, driver)
    expect admin().get("/employees/{ann}/moves").int_at("items.0.id") == recent
    expect post_of(ann) == "{driver} {north} []"

    older = move_on(ann, day(-50), clerk, [medic])
    expect admin().patch("/employees/{ann}", `{"duty_ids":[1]}`).status() == 204
    expect post_of(ann) == "{driver} {north} [{warden}]"
    expect moves_of(ann) == ["{day(-50)} 2 1 [2]", "{moved_on} 1 1 [1]", "{day(30)} 1 2 []"]

    for id in [recent, older] { _ = admin().delete("/moves/{id}") }
    expect post_of(ann) == "{clerk} {north} []"

    expect admin().patch("/employees/{ann}", `{"site_id":2,"duty_ids":[2]}`).status() == 204
    expect post_of(ann) == "{clerk} {south} [{medic}]" and moves_of(ann) == ["{day(30)} 1 2 []"]
  })
}

test "a move takes effect on its day, in the record and in each filter" {
  with_server(() => {
    ann = hire("Ann", set_up_company().mia, north, [warden], clerk)
    scenes.demand(scenes.first_aid, 12)
    _ = scenes.schedule(scenes.add_course("First aid", [scenes.first_aid]), day(9), 1)
    _ = (move_on(ann, day(1), driver, [], south), move_on(ann, day(2), driver, [medic], north))
    for (post, site) in [("2 1 [1]", north), ("1 2 []", south), ("1 1 [2]", north)] {
      expect post_of(ann) == post
      for asked in [north, south] {
        expected = if asked == site { 1 } else { 0 }
        expect admin().post("/proposals?site_id={asked}", "").int_at("proposals.size") == expected
        for (path, list) in [
          ("/employees", "items"),
          ("/gaps", "employees"),
          ("/places", "items"),
        ] {
          expect admin().get("{path}?site_id={asked}").int_at("{list}.size") == expected
        }
      }

      scenarios.move_clock(24h)
    }
  })
}

test "a PATCH and a move that are sent at once act as one and then the other" {
  with_server(() => {
    ann = hire("Ann", set_up_company().mia)
    (status, id) = simulate(
      only: [],
      () => tasks.all(
        () => admin().patch("/employees/{ann}", `{"duty_ids":[1]}`).status(),
        () => move_on(ann, day(0), clerk),
      ),
    )

    moved = post_of(ann)
    expect status == 204 and admin().delete("/moves/{id}").status() == 204
    expect [moved, post_of(ann)].join(", ") is "2 1 [1], 1 1 []" | "2 1 [], 1 1 [1]"
  })
}
