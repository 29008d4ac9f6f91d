// Tests of every route at once, including any that are added later.
import keys { KeyChecks }
import tasks
import server/access_test { Customer }
import server/request_search
import server/scenarios
import ./scenes { add, add_course, add_user, admin, book, hire, record_pass, schedule, with_server }

with scenarios
with Keys, KeyChecks = scenes.fake_keys()

// Has a training that every employee lacks, and a course in it.
fn with_company(scene: fn()) {
  with_server(() => {
    _ = scenes.set_up_company()
    scenes.demand(scenes.first_aid, 12)
    _ = add_course("First aid", [scenes.first_aid])
    scene()
  })
}

// What has to be kept apart is each manager's team.
fn set_up_team(name: Str) -> Customer {
  (manager, trainer) = (add_user(name, "manager"), add_user("trainer", "trainer").client)
  (first, second) = (hire("{name} one", manager), hire("{name} two", manager))
  _ = record_pass(trainer, first, 1, "2026-01-01")
  _ = scenes.move_on(first, "2027-02-01", scenes.clerk, [scenes.warden])
  class = schedule(1, "2027-03-10", 2)
  _ = manager.client.post("/proposals", "")
  _ = book(manager.client, class, second)

  Customer {
    people: [manager.client],
    staff: [admin(), trainer],
    staff_only: [
      "/accounts/*",
      "/moves/*",
      "/passes/*",
      "POST PATCH /employees/*",
      "PATCH DELETE /classes/:id",
    ],
    refused: [
      (manager.client, "POST PUT PATCH DELETE /* except /proposals /classes/:class_id/places/*"),
      (trainer, "POST PUT PATCH DELETE /* except /proposals /classes/* /passes/*"),
    ],
  }
}

test "each route keeps teams apart, and each role to its own work" {
  set_time_limit(5m)
  access_test.run(with_company, set_up_team, [
    :shared("/sites/*"),
    :shared("/jobs/*"),
    :shared("/duties/*"),
    :shared("/trainings/*"),
    :shared("/requirements/*"),
    :shared("/courses/*"),

    // Anyone may list the sites, so a filter may tell whether one exists.
    :shared_input("GET /employees", "site_id"),
    :shared_input("GET /gaps", "site_id"),
    :shared_input("GET /places", "site_id"),
    :shared_input("POST /proposals", "site_id"),

    // Classes are open to every team.
    :shared_reply("GET /classes"),
    :shared_input("/classes/:class_id/places/*", "class_id"),
  ])
}

test "no route serves a request whose token was withdrawn while it was under way" {
  set_time_limit(120s)
  withdrawal: Str = each("DELETE", "POST")  // It's revoked, or replaced.
  with_company(() => {
    var served = List<Text>()
    for (method, pattern) in scenarios.served_routes() {
      if pattern == "/healthz" { continue }
      ann = add_user("ann", "admin")
      path = scenarios.fill_in_path(pattern, ["1"])[0]
      (status, _) = tasks.all(
        () => ann.client.with_slow_body(2s).call(method, path, `{   }`).status(),
        () => {
          _ = tasks.sleep(500ms)
          expect admin().call(withdrawal, "/accounts/{ann.id}/token", "").status() < 300
        },
      )

      if status != 401 { served.push("{method} {pattern} {status}") }
    }

    expect served == []
  })
}

// Each seed takes about half a minute.
type Seed = u8 where it < 8

test "no request causes a panic or a 500" (seed: Seed) {
  set_time_limit(5m)
  request_search.run(with_company, seed, set_up_team, requests: 250)
}
