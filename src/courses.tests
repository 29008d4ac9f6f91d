import keys { KeyChecks }
import server/scenarios
import ./scenes { add, add_user, admin, with_server }

with scenarios
with Keys, KeyChecks = scenes.fake_keys()

test "a course satisfies one or more real trainings" {
  with_server(() => {
    for name in ["First aid", "Fire"] { _ = add("/trainings", "\{\"name\":\"{name}\"}") }
    for (ids, status) in [("[]", 400), ("[1,3]", 409), ("[2,1,2]", 201)] {
      body = `{"name":"Safety day","is_refresher":false,"training_ids":` + ids + "}"
      expect admin().post("/courses", body).status() == status
    }

    listed = admin().get("/courses")
    expect listed.int_at("items.size") == 1 and listed.json_at("items.0.training_ids") == "[1,2]"
    expect admin().delete("/trainings/1").status() == 409
    expect admin().delete("/courses/{listed.int_at("items.0.id")}").status() == 204
  })
}
