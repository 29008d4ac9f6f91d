import keys { KeyChecks }
import server/scenarios
import ./scenes { add_user, admin, with_server }

with scenarios
with Keys, KeyChecks = scenes.fake_keys()

test "administrators keep each list of names, and anyone signed in reads it" {
  with_server(() => {
    trainer = add_user("tia", "trainer").client
    for path in ["/sites", "/jobs", "/duties", "/trainings"] {
      expect admin().post(path, `{"name":"North"}`).body == `{"id":1}`
      expect admin().post(path, `{"name":"North"}`).status() == 409
      expect admin().post(path, `{"name":" "}`).status() == 400
      expect trainer.get(path).json_at("items") == `[{"id":1,"name":"North"}]`
      expect trainer.post(path, `{"name":"South"}`).status() == 403
      expect trainer.delete("{path}/1").status() == 403
      expect admin().delete("{path}/1").status() == 204
      expect admin().delete("{path}/1").status() == 404
    }
  })
}
