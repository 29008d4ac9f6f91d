// A manager mustn't learn about another team, even from a count, an order or a refusal. Each test
// runs with and without a secret of Mia's team, and compares all that Max is sent.
import keys { KeyChecks }
import server/scenarios { anonymous }
import server/two_worlds
import ./scenes {
  Company, add_course, admin, book, demand, fire, first_aid, hire, record_pass, schedule,
  set_up_company, warden, with_server,
}

with scenarios
with Keys, KeyChecks = scenes.fake_keys()

const ann = 1
const bo = 2
const course = 1
const class = 1

// Ann and Bo are in Mia's team and Cy in Max's. All three lack first aid, and its class has room.
fn two_teams() -> Company {
  company = set_up_company()
  demand(first_aid, 12)
  demand(fire, 12, warden)
  _ = (hire("Ann", company.mia), hire("Bo", company.mia), hire("Cy", company.max))
  _ = schedule(add_course("First aid", [first_aid]), "2027-03-10", 2)
  company
}

test "another team can't tell that someone has passed a course" {
  set_time_limit(120s)
  two_worlds.run(with_server, worlds => {
    company = two_teams()
    _ = worlds.secretly(
      owner: company.mia.client,
      outsiders: [company.max.client, anonymous()],
      () => record_pass(company.trainer, ann, course, "2027-01-10"),
    )
  })
}

test "another team can't tell that someone has a new duty, or has left" {
  set_time_limit(120s)
  change = each(`{"duty_ids":[1]}`, `{"is_active":false}`)
  two_worlds.run(with_server, worlds => {
    company = two_teams()
    _ = worlds.secretly(
      owner: company.mia.client,
      outsiders: [company.max.client, anonymous()],
      () => admin().patch("/employees/{ann}", change),
    )

    // This needs two ids that agree, so the search might not send it.
    _ = book(company.max.client, class, ann)
  })
}

test "another team can't tell that someone has moved" {
  set_time_limit(120s)
  two_worlds.run(with_server, worlds => {
    company = two_teams()
    _ = worlds.secretly(
      owner: company.mia.client,
      outsiders: [company.max.client, anonymous()],
      () => scenes.send_move(admin(), ann, "2027-03-01", scenes.clerk, [warden], scenes.south),
    )
  })
}

test "another team can tell that a seat is taken, but not by whom" {
  set_time_limit(120s)
  two_worlds.run(with_server, worlds => {
    company = two_teams()
    (mia, max) = (company.mia.client, company.max.client)
    _ = worlds.secretly_either(
      owner: mia,
      outsiders: [max, anonymous()],
      () => mia.put("/classes/{class}/places/{ann}", ""),
      () => mia.put("/classes/{class}/places/{bo}", ""),
    )

    _ = (book(max, class, ann), max.delete("/classes/{class}/places/{ann}"))
    _ = max.post("/proposals?manager_id={company.mia.id}", "")
  })
}
