import keys { KeyChecks }
import tasks
import server/scenarios
import ./core/samples { day }
import ./scenes {
  move_on, admin, clerk, column, driver, hire, medic, north, send_move, set_up_company, south,
  warden, with_server,
}

with scenarios
with Keys, KeyChecks = scenes.fake_keys()

fn moves_of(employee_id: Int) -> List<Text> {
  reply = admin().get("/employees/{employee_id}/moves")
  column(reply, "items", ["day", "job_id", "site_id", "duty_ids"])
}

test "an administrator adds a whole move, and the team and trainers can list it" {
  with_server(() => {
    company = set_up_company()
    ann = hire("Ann", company.mia, job_id: clerk)
    path = "/employees/{ann}/moves"
    expect send_move(admin(), ann, day(30), driver, [], south).status() == 201
    expect send_move(admin(), ann, day(30), clerk).status() == 409
    expect send_move(company.trainer, ann, day(31), clerk).status() == 403
    expect send_move(admin(), 9, day(31), clerk).status() == 404
    for (body, status) in [
      (`{"day":"2027-05-01","job_id":1,"site_id":1}`, 400),
      (`{"day":"2027-05-01","job_id":1,"site_id":1,"duty_ids":null}`, 400),
      (`{"day":"2027-05-01","job_id":1,"duty_ids":[]}`, 400),
      (`{"day":"2027-05-01","site_id":1,"duty_ids":[]}`, 400),
      (`{"job_id":1,"site_id":1,"duty_ids":[]}`, 400),
      (`{"day":"2027-05-01","job_id":9,"site_id":1,"duty_ids":[]}`, 409),
      (`{"day":"2027-05-01","job_id":1,"site_id":9,"duty_ids":[]}`, 409),
      (`{"day":"2027-05-01","job_id":1,"site_id":1,"duty_ids":[1,9]}`, 409),
    ] {
      expect admin().post(path, body).status() == status
    }

    for client in [company.mia.client, company.trainer] {
      expect client.get(path).json_at("items")
        == `[{"id":1,"day":"2027-03-31","job_id":1,"site_id":2,"duty_ids":[]}]`
    }

    expect company.max.client.get(path).status() == 404
  })
}

test "moves are listed by day, from one end of the calendar to the other" {
  with_server(() => {
    company = set_up_company()
    (ann, bo) = (hire("Ann", company.mia), hire("Bo", company.mia))
    for on in ["9999-12-31", "0001-01-01", "2027-03-01"] {
      _ = move_on(ann, on, clerk, [medic, warden, medic])
    }

    _ = move_on(bo, "2027-03-01", driver)
    expect send_move(admin(), ann, "0000-01-01", clerk).status() == 400  // There was no year 0.
    expect moves_of(ann) == ["0001-01-01 2 1 [1,2]", "2027-03-01 2 1 [1,2]", "9999-12-31 2 1 [1,2]"]
    next = admin().get("/employees/{ann}/moves?limit=2").text_at("next")
    expect column(admin().get("/employees/{ann}/moves?after={next}"), "items", ["id"]) == ["1"]
  })
}

test "whatever any post names is in use, until its move is deleted" {
  with_server(() => {
    ann = hire("Ann", set_up_company().mia, north, [warden], driver)
    id = move_on(ann, day(each(-5, 30)), clerk, [medic], south)
    lists = ["/jobs", "/sites", "/duties"]
    for list in lists {
      expect admin().delete("{list}/1").status() == 409
        and admin().delete("{list}/2").status() == 409
    }

    expect admin().delete("/moves/{id}").status() == 204 and moves_of(ann) == []
    expect admin().delete("/moves/{id}").status() == 404
    for list in lists { expect admin().delete("{list}/2").status() == 204 }
  })
}

test "of two moves that are sent at once for one day, one is saved" {
  with_server(() => {
    ann = hire("Ann", set_up_company().mia)
    statuses = simulate(only: [], () => tasks.map_index(2, at => {
      send_move(admin(), ann, day(30), clerk, [at + 1]).status()
    }))

    expect statuses.sorted() == [201, 409]
    expect moves_of(ann) == ["{day(30)} 2 1 [{if statuses[0] == 201 { 1 } else { 2 }}]"]
  })
}
