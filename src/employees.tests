import keys { KeyChecks }
import server/scenarios
import ./scenes { admin, hire, medic, set_up_company, south, warden, with_server }

with scenarios
with Keys, KeyChecks = scenes.fake_keys()

test "a manager sees their own team, and a trainer everyone" {
  with_server(() => {
    company = set_up_company()
    (ann, bo) = (hire("Ann", company.mia), hire("Bo", company.max, south))
    mia = company.mia.client
    expect mia.get("/employees").int_at("items.size") == 1
    expect mia.get("/employees/{ann}").status() == 200
      and mia.get("/employees/{bo}").status() == 404
    expect mia.get("/employees?manager_id={company.max.id}").status() == 403
    expect company.trainer.get("/employees").int_at("items.size") == 2
    expect company.trainer.get("/employees?site_id={south}").text_at("items.0.name") == "Bo"
  })
}

test "a change keeps what it leaves out, and is all or nothing" {
  with_server(() => {
    company = set_up_company()
    path = "/employees/{hire("Ann", company.mia, duty_ids: [medic, warden, medic])}"
    expect admin().patch(path, `{"site_id":2,"manager_id":null}`).status() == 204
    expect admin().patch(path, `{"job_id":2,"duty_ids":[9]}`).status() == 409
    expect admin().get(path).body
      == `{"id":1,"name":"Ann","job_id":1,"site_id":2,"duty_ids":[1,2],"manager_id":null,"is_active":true}`
    expect company.mia.client.get(path).status() == 404

    expect admin().patch(path, `{"duty_ids":[2]}`).status() == 204
    expect admin().get(path).json_at("duty_ids") == "[2]"
    expect admin().patch("/employees/9", `{"job_id":2}`).status() == 404
  })
}
