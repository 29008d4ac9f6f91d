import keys { KeyChecks }
import server/scenarios
import ./scenes { add, add_user, admin, with_server }

with scenarios
with Keys, KeyChecks = scenes.fake_keys()

test "a requirement is added, listed and removed" {
  with_server(() => {
    _ = add("/trainings", `{"name":"First aid"}`)
    _ = add("/duties", `{"name":"Fire warden"}`)
    id = add("/requirements", `{"training_id":1,"duty_id":1,"renewal_months":null}`)
    expect admin().get("/requirements").json_at("items.0")
      == `{"id":1,"training_id":1,"job_id":null,"site_id":null,"duty_id":1,"renewal_months":null}`
    expect admin().delete("/duties/1").status() == 409
    expect admin().delete("/requirements/{id}").status() == 204
    expect admin().delete("/duties/1").status() == 204
  })
}

test "a requirement needs a real training and a stated period" {
  with_server(() => {
    _ = add("/trainings", `{"name":"First aid"}`)
    expect admin().post("/requirements", `{"training_id":1}`).status() == 400
    expect admin().post("/requirements", `{"training_id":1,"renewal_months":0}`).status() == 400
    expect admin().post("/requirements", `{"training_id":2,"renewal_months":6}`).status() == 409
    expect admin().get("/requirements").int_at("items.size") == 0
  })
}
