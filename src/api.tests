// No part of a question is silently ignored. These find the routes by asking the server, so they
// cover a GET that's added later.
import keys { KeyChecks }
import server/scenarios { Reply, anonymous }
import ./scenes { Company, admin, first_aid, with_server }

with scenarios
with Keys, KeyChecks = scenes.fake_keys()

// Ann has a proposal that a plan for today would delete, and she still has it after the scene.
fn with_proposal(scene: fn()) {
  with_server(() => {
    company = scenes.set_up_company()
    scenes.demand(first_aid, 12)
    course = scenes.add_course("First aid", [first_aid])
    _ = scenes.record_pass(company.trainer, scenes.hire("Ann", company.mia), course, "2026-03-31")
    _ = scenes.schedule(course, "2027-03-03", 1)
    expect admin().post("/proposals?by=2027-04-30", "").int_at("proposals.size") == 1

    before = admin().get("/places")
    scene()
    expect admin().get("/places").body == before.body
  })
}

// The method and a path of each route that reads a query string.
fn questions() -> List<(Text, Text)> {
  var found = List<(Text, Text)>()
  for (method, pattern) in scenarios.served_routes() {
    if pattern == "/healthz" or pattern == "/employees/:id" { continue }
    if method == "GET" or pattern == "/proposals" {
      found.push((method, scenarios.fill_in_path(pattern, ["1"])[0]))
    }
  }

  found
}

// What README.md says that each route takes.
fn names_taken(path: Str) -> List<Str> {
  match path {
    "/gaps" | "/proposals" => ["by", "site_id", "manager_id"]
    "/employees/1/training" => ["by"]
    "/employees" | "/places" => ["site_id", "manager_id", "after", "limit"]
    else => ["after", "limit"]
  }
}

fn verdict(reply: Reply) -> Text {
  if reply.status() == 400 { "400 for {reply.text_at("field")}" } else { "{reply.status()}" }
}

test "a route that reads a query string takes its own names, once each, and refuses any other" {
  set_time_limit(120s)
  with_proposal(() => {
    var wrong = List<Text>()
    for (method, path) in questions() {
      for (name, value) in [
        ("by", "2027-04-30"),
        ("site_id", "1"),
        ("manager_id", "2"),
        ("after", ""),
        ("limit", "1"),
        ("bye", "2027-04-30"),
        ("By", "2027-04-30"),
        ("by.day", "30"),
        ("site", ""),
        ("id", "1"),
      ] {
        // A plan that's accepted has to be for the same day, so as to give Ann her place again.
        is_taken = names_taken(path).has(name)
        rest = if is_taken and method == "POST" and name != "by" { "&by=2027-04-30" } else { "" }
        once = "{path}?{name}={value}{rest}"
        twice = "{once}&{name}={if value.is_empty() { "1" } else { value }}"
        for (target, is_fine) in [(once, is_taken), (twice, false)] {
          found = verdict(admin().call(method, target, ""))
          if found != if is_fine { "200" } else { "400 for {name}" } {
            wrong.push("{method} {target} {found}")
          }
        }
      }
    }

    expect wrong == []
  })
}

// These name no site and no account.
const stray_ids = [0, -1, 999_999, Int.max_value()]

test "a filter is only answered if it names something that the caller may ask about" {
  set_time_limit(120s)
  with_server(() => {
    Company { mia, max, trainer } = scenes.set_up_company()
    (admin_id, trainer_id) = (1, max.id + 1)
    sites = [scenes.north, scenes.south]
    accounts = [admin_id, mia.id, max.id, trainer_id]

    var wrong = List<Text>()
    for (method, path) in questions() {
      if admin().call(method, "{path}?site_id=1", "").status() == 400 { continue }
      for (client, own_id) in [(admin(), admin_id), (trainer, trainer_id), (mia.client, mia.id)] {
        sees_everyone = own_id == admin_id or (own_id == trainer_id and path == "/employees")
        for id in accounts[..] + stray_ids[..] {
          for_site = if sites.has(id) { "200" } else { "400 for site_id" }
          for_manager = if not sees_everyone and id != own_id {
            "403"
          } else if accounts.has(id) {
            "200"
          } else {
            "400 for manager_id"
          }

          for (query, expected) in [
            ("site_id={id}", for_site),
            ("site_id={id}&manager_id={own_id}", for_site),
            ("manager_id={id}", for_manager),
            ("manager_id={id}&site_id=1", for_manager),
          ] {
            found = verdict(client.call(method, "{path}?{query}", ""))
            if found != expected { wrong.push("{own_id} {method} {path}?{query} {found}") }
          }
        }
      }
    }

    expect wrong == []
  })
}

test "a name is judged as it's decoded, wherever it comes and with or without a value" {
  with_proposal(() => {
    for (query, expected) in [
      ("%62y=2027-04-30", "200"),
      ("&by=2027-04-30&", "200"),
      ("by=2027-04-30&site", "400 for site"),
      ("site_id=1&b%79e=1&by=2027-04-30", "400 for bye"),
      ("by+=2027-04-30", "400 for by "),
      ("by%5B%5D=2027-04-30", "400 for by[]"),
      ("?by=2027-04-30", "400 for ?by"),
      ("site_id=1;by=2027-04-30", "400 for site_id"),
    ] {
      expect verdict(admin().post("/proposals?{query}", "")) == expected
    }

    for query in ["=2027-04-30", "%ff=1", "%=1"] {
      expect admin().post("/proposals?{query}", "").status() == 400
    }
  })
}

test "a question about gaps or proposals has no body, or an empty object" {
  set_time_limit(120s)
  with_proposal(() => {
    var wrong = List<Text>()
    for (method, path) in questions() {
      if not (names_taken(path).has("by") or path.ends_with("/places")) { continue }
      for body in [`{"site_id":1}`, `{"by":null}`, `{}{"by":1}`, `{`, "[]", "null", " ", "by=1"] {
        for kind in [scenarios.BodyType.json, :form, :text] {
          status = admin().call(method, path, body, kind).status()
          if status != 400 { wrong.push("{method} {path} {body} {status}") }
        }
      }
    }

    expect wrong == []
    for body in ["", `{}`, " \{ }\n"] {
      for kind in [scenarios.BodyType.json, :form, :text] {
        expect admin().post("/proposals?by=2027-04-30", body, kind).status() == 200
      }
    }
  })
}

test "a request without a valid token is 401, whatever else is wrong with it" {
  with_proposal(() => {
    for client in [anonymous(), anonymous().with_header("authorization", "Bearer wrong")] {
      for (method, path) in questions() {
        expect client.call(method, "{path}?bye=1", `{"by":1}`).status() == 401
      }
    }
  })
}
