// Helpers for tests that run the real server beside an empty database, on a simulated network and
// clock.
import json
import keys { FakeKeys }
import server/db { Schema }
import server/scenarios { Reply, TestClient, as_user }
import server/test_db
import ../event { Event }
import ../main
import ../database

const admin_token: Str = "the admin's token for tests"

// The test database accepts any client, so its password is empty.
pub fn fake_keys() -> FakeKeys {
  FakeKeys.with_keys([("DATABASE_URL", "".bytes), ("ADMIN_TOKEN", admin_token.bytes)])
}

pub fn with_server(scene: fn()) { test_db.run(main.main, database.Migrations.steps, scene) }

pub fn with_token(name: Str, token: Str) -> TestClient {
  as_user(name).with_header("authorization", "Bearer {token}")
}

pub fn manager() -> TestClient { with_token("admin", admin_token) }

pub fn add_hand(name: Str) -> TestClient {
  body = json.object().text("name", name).text("role", "hand").finish()
  id = manager().post("/accounts", body).int_at("id")
  with_token(name, manager().post("/accounts/{id}/token", "").text_at("token"))
}

pub fn add_pen(name: Str, limit_kg: Int = 5000) -> Int {
  body = json.object().text("name", name).int("limit_kg", limit_kg).finish()
  manager().post("/pens", body).int_at("id")
}

pub fn add_hatchery(name: Str) -> Int {
  manager().post("/hatcheries", json.object().text("name", name).finish()).int_at("id")
}

// The farm has the hatcheries 1 and 2, and an empty pen for each limit, numbered from 1.
pub fn with_farm(limits_kg: [Int] = [5000, 5000, 5000], scene: fn()) {
  with_server(() => {
    for name in ["Clearwater", "Millbrook"] { _ = add_hatchery(name) }
    for at, limit_kg in limits_kg { _ = add_pen("Pen {at + 1}", limit_kg) }
    scene()
  })
}

// The clock starts on 2027-03-01, so `at` has to be before that.
pub fn entry(event: Event, at: Moment? = none) -> Text {
  fields = json.encode(event)
  if at is some(time) { "\{\"at\":\"{time}\",{fields[1..]}" } else { fields }
}

pub fn send(event: Event, at: Moment? = none) -> Reply {
  manager().post("/entries", entry(event, at))
}

pub fn record(event: Event, at: Moment? = none) -> Int {
  reply = send(event, at)
  expect reply.status() == 201
  reply.int_at("id")
}

pub fn amend(id: Int, event: Event, at: Moment? = none) -> Reply {
  manager().put("/entries/{id}", `{"reason":"a slip",` + entry(event, at)[1..])
}

pub fn void(id: Int) -> Reply {
  manager().post("/entries/{id}/void", `{"reason":"entered twice"}`)
}

// Every route that a hand may read, for a farm that has a stocking.
pub const readable_paths: List<Text> = [
  "/pens", "/pens/1", "/hatcheries", "/hatcheries/comparison", "/entries", "/entries/1",
  "/groups", "/groups/1", "/warnings", "/proposal",
]
