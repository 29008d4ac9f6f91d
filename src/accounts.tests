import keys { KeyChecks }
import tasks
import server/scenarios { anonymous }
import ./scenes { add_user, admin, with_server }

with scenarios
with Keys, KeyChecks = scenes.fake_keys()

test "only an administrator manages accounts" {
  with_server(() => {
    expect anonymous().get("/accounts").status() == 401
    for role in ["manager", "trainer"] {
      user = add_user(role, role).client
      expect user.get("/accounts").status() == 403
      expect user.post("/accounts", `{"name":"me","role":"admin"}`).status() == 403
      expect user.post("/accounts/1/token", "").status() == 403
    }

    expect admin().get("/accounts").json_at("items.2")
      == `{"id":3,"name":"trainer","role":"trainer"}`
  })
}

test "a token stops working once it's replaced or revoked" {
  with_server(() => {
    (ann, bo) = (add_user("ann", "admin"), add_user("bo", "admin"))
    expect ann.client.post("/accounts/{bo.id}/token", "").status() == 201
    expect bo.client.get("/accounts").status() == 401
    expect admin().delete("/accounts/{ann.id}/token").status() == 204
    expect ann.client.get("/accounts").status() == 401
  })
}

test "an administrator can't undo their revocation with a request that's already under way" {
  with_server(() => {
    ann = add_user("ann", "admin")
    path = "/accounts/{ann.id}/token"
    statuses = tasks.all(
      () => ann.client.with_slow_body(2s).post(path, `{   }`).status(),
      () => {
        _ = tasks.sleep(500ms)
        admin().delete(path).status()
      },
    )

    expect statuses == (401, 204)
  })
}
