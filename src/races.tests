// Different requests that compete for the same seats. Whatever their timing, the replies and the
// places have to be those of one request and then the other.
import keys { KeyChecks }
import tasks
import server/scenarios { Reply, TestClient }
import ./scenes {
  Company, add_course, admin, book, column, demand, first_aid, hire, reschedule, schedule,
  set_up_company, with_server,
}

with scenarios
with Keys, KeyChecks = scenes.fake_keys()

const ann = 1
const bo = 2
const class = 1

// Ann is in Mia's team and Bo in Max's. Both lack first aid, and its class has one seat.
fn with_one_seat(scene: fn(Company)) {
  with_server(() => {
    company = set_up_company()
    demand(first_aid, 12)
    _ = (hire("Ann", company.mia), hire("Bo", company.max))
    _ = schedule(add_course("First aid", [first_aid]), "2027-03-10", 1)
    scene(company)
  })
}

// A plan takes about 100 ms of simulated time and a booking 40, so the delays let each be overtaken
// early or late.
fn at_once<A: Owned, B: Owned>(
  first: concurrent fn() -> A,
  second: concurrent fn() -> B,
) -> (A, B) {
  (first_delay, second_delay) = each((0ms, 0ms), (30ms, 0ms), (0ms, 30ms), (0ms, 90ms))
  simulate(
    only: [],
    () => tasks.all(() => after(first_delay, first), () => after(second_delay, second)),
  )
}

fn after<T>(delay: Duration, request: fn() -> T) -> T {
  _ = tasks.sleep(delay)
  request()
}

// Returns each proposal's class, and then the reason for each gap that's left.
fn plan(client: TestClient) -> List<Text> {
  reply = client.post("/proposals", "")
  column(reply, "proposals", ["class_id"]) + column(reply, "unplaced", ["reason"])
}

fn remove_seat(client: TestClient) -> Int {
  client.patch("/classes/{class}", `{"capacity":0}`).status()
}

fn leave(employee_id: Int) -> Int {
  admin().patch("/employees/{employee_id}", `{"is_active":false}`).status()
}

fn places() -> List<Text> {
  column(admin().get("/places"), "items", ["employee_id", "class_id", "is_confirmed"])
}

// Returns the class and the day of each place.
fn days() -> List<Text> { column(admin().get("/places"), "items", ["class_id", "day"]) }

fn capacity() -> Int { admin().get("/classes").int_at("items.0.capacity") }

test "a booking and another team's plan don't both get the last seat" {
  with_one_seat(company => {
    (status, planned) =
      at_once(() => book(company.max.client, class, bo), () => plan(company.mia.client))
    if status == 204 {
      expect planned == ["no_seat"] and places() == ["{bo} {class} true"]
    } else {
      expect status == 409 and planned == ["{class}"] and places() == ["{ann} {class} false"]
    }
  })
}

test "a proposal that's confirmed during a new plan stays confirmed" {
  with_one_seat(company => {
    mia = company.mia.client
    expect plan(mia) == ["{class}"]
    (status, planned) = at_once(() => book(mia, class, ann), () => plan(mia))
    expect status == 204 and places() == ["{ann} {class} true"]
    expect planned.is_empty() or planned == ["{class}"]
  })
}

test "a booking and a plan don't give one person two classes on a day" {
  with_one_seat(company => {
    mia = company.mia.client
    other = schedule(add_course("Fire", [scenes.fire]), "2027-03-10", 1)
    (status, planned) = at_once(() => book(mia, other, ann), () => plan(mia))
    if status == 204 {
      expect planned == ["no_seat"] and places() == ["{ann} {other} true"]
    } else {
      expect status == 409 and planned == ["{class}"] and places() == ["{ann} {class} false"]
    }
  })
}

test "of a booking and a cut in capacity, one is refused" {
  with_one_seat(company => {
    statuses =
      at_once(() => book(company.mia.client, class, ann), () => remove_seat(company.trainer))
    if statuses == (204, 409) {
      expect capacity() == 1 and places() == ["{ann} {class} true"]
    } else {
      expect statuses == (409, 204) and capacity() == 0 and places().is_empty()
    }
  })
}

test "a plan either sees a cut in capacity, or has it refused" {
  with_one_seat(company => {
    (planned, status) = at_once(() => plan(company.mia.client), () => remove_seat(company.trainer))
    if status == 204 {
      expect planned == ["no_seat"] and capacity() == 0 and places().is_empty()
    } else {
      expect status == 409 and planned == ["{class}"]
      expect capacity() == 1 and places() == ["{ann} {class} false"]
    }
  })
}

test "someone who is booked as they leave keeps no seat" {
  with_one_seat(company => {
    statuses = at_once(() => book(company.mia.client, class, ann), () => leave(ann))
    expect statuses == (204, 204) or statuses == (409, 204)
    expect places().is_empty()
  })
}

test "someone who is proposed as they leave keeps no seat" {
  with_one_seat(company => {
    (planned, status) = at_once(() => plan(company.mia.client), () => leave(ann))
    expect status == 204 and places().is_empty()
    expect planned.is_empty() or planned == ["{class}"]
  })
}

test "a plan sees all of a move or none of it" {
  with_one_seat(company => {
    // Only a warden needs the class in fire, and it's at the site that she's leaving.
    demand(scenes.fire, 12, scenes.warden)
    _ = schedule(add_course("Fire", [scenes.fire]), "2027-03-11", 1, scenes.north)
    (planned, _) = at_once(
      () => plan(company.mia.client),
      () => scenes.move_on(ann, "2027-03-01", scenes.driver, [scenes.warden], scenes.south),
    )

    expect planned == ["{class}"] or planned == ["{class}", "no_class"]
    expect places() == ["{ann} {class} false"]
  })
}

test "a place that's booked as its class is rescheduled has the new day" {
  is_proposed = each(false, true)
  with_one_seat(company => {
    mia = company.mia.client
    if is_proposed { expect plan(mia) == ["{class}"] }
    statuses =
      at_once(() => book(mia, class, ann), () => reschedule(company.trainer, class, "2027-03-17"))
    expect statuses == (204, 204)
    expect places() == ["{ann} {class} true"] and days() == ["{class} 2027-03-17"]
  })
}

test "a place that's proposed as its class is rescheduled has the new day" {
  with_one_seat(company => {
    (planned, status) = at_once(
      () => plan(company.mia.client),
      () => reschedule(company.trainer, class, "2027-03-17"),
    )

    expect status == 204 and planned == ["{class}"]
    expect places() == ["{ann} {class} false"] and days() == ["{class} 2027-03-17"]
  })
}

test "of a booking and a rescheduling that would share a day, one is refused" {
  with_one_seat(company => {
    mia = company.mia.client
    other = schedule(add_course("Fire", [scenes.fire]), "2027-03-17", 1)
    expect book(mia, class, ann) == 204
    statuses =
      at_once(() => book(mia, other, ann), () => reschedule(company.trainer, class, "2027-03-17"))
    if statuses == (204, 409) {
      expect days() == ["{class} 2027-03-10", "{other} 2027-03-17"]
    } else {
      expect statuses == (409, 204) and days() == ["{class} 2027-03-17"]
    }
  })
}

test "a plan either sees a confirmed class take a day, or has that refused" {
  with_one_seat(company => {
    mia = company.mia.client
    other = schedule(add_course("Fire", [scenes.fire]), "2027-03-17", 1)
    expect book(mia, other, ann) == 204
    (planned, status) =
      at_once(() => plan(mia), () => reschedule(company.trainer, other, "2027-03-10"))
    if status == 204 {
      expect planned == ["no_seat"] and days() == ["{other} 2027-03-10"]
    } else {
      expect status == 409 and planned == ["{class}"]
      expect days() == ["{class} 2027-03-10", "{other} 2027-03-17"]
    }

    expect places().has("{ann} {other} true")
  })
}

test "a new day and a new site that are sent at once are both saved" {
  with_one_seat(company => {
    expect book(company.mia.client, class, ann) == 204
    statuses = at_once(
      () => reschedule(company.trainer, class, "2027-03-17"),
      () => admin().patch("/classes/{class}", `{"site_id":2}`).status(),
    )

    expect statuses == (204, 204) and days() == ["{class} 2027-03-17"]
    expect column(admin().get("/classes"), "items", ["day", "site_id"]) == ["2027-03-17 2"]
  })
}
