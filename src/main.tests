// These tests run the real server beside an empty database, on a simulated network and clock.
import json
import keys { FakeKeys }
import server/db { Schema }
import server/scenarios { Reply, TestClient, anonymous, as_user }
import server/test_db

with scenarios

const admin_token: Str = "the admin's token for tests"

// The test database accepts any client, so its password is empty.
with Keys, KeyChecks =
  FakeKeys.with_keys([("DATABASE_URL", "".bytes), ("ADMIN_TOKEN", admin_token.bytes)])

fn with_server(scene: fn()) { test_db.run(main, database.Migrations.steps, scene) }

fn with_token(name: Str, token: Str) -> TestClient {
  as_user(name).with_header("authorization", "Bearer {token}")
}

fn manager() -> TestClient { with_token("admin", admin_token) }

fn add_hand(name: Str) -> TestClient {
  body = json.object().text("name", name).text("role", "hand").finish()
  id = manager().post("/accounts", body).int_at("id")
  with_token(name, manager().post("/accounts/{id}/token", "").text_at("token"))
}

fn add_pen(name: Str, limit_kg: Int = 5000) -> Int {
  body = json.object().text("name", name).int("limit_kg", limit_kg).finish()
  manager().post("/pens", body).int_at("id")
}

fn add_hatchery(name: Str) -> Int {
  manager().post("/hatcheries", json.object().text("name", name).finish()).int_at("id")
}

test "only a manager hands out tokens, and a new token ends the last one" {
  with_server(() => {
    ann = add_hand("ann")
    expect ann.post("/accounts/2/token", "").status() == 403
    expect manager().post("/accounts/2/token", "").status() == 201
    expect ann.post("/accounts/2/token", "").status() == 401
  })
}

test "a manager adds pens, each with its own name and a weight limit" {
  with_server(() => {
    body = `{"name":"North","limit_kg":1200.5}`
    expect anonymous().post("/pens", body).status() == 401
    expect add_hand("ann").post("/pens", body).status() == 403
    expect manager().post("/pens", body).json_at("limit_kg") == "1200.500"
    expect manager().post("/pens", body).text_at("code") == "name_taken"
    expect manager().post("/pens", `{"name":"South","limit_kg":0}`).status() == 400
  })
}

test "a manager adds hatcheries, and a hand can list them" {
  with_server(() => {
    ann = add_hand("ann")
    expect add_hatchery("Clearwater") == 1
    expect manager().post("/hatcheries", `{"name":"Clearwater"}`).text_at("code") == "name_taken"
    expect ann.post("/hatcheries", `{"name":"Millbrook"}`).status() == 403
    expect ann.get("/hatcheries").json_at("items") == `[{"id":1,"name":"Clearwater"}]`
  })
}
