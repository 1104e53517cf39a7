// Adding pens, setting their limits and reading their estimates.
import keys
import server/scenarios { anonymous, kill, start }
import ./testing/events { stocking }
import ./testing/scenes { add_hand, entry, manager, record, with_farm, with_server }

with scenarios, Keys, keys.KeyChecks = scenes.fake_keys()

test "a manager adds pens, each with its own name and a weight limit" {
  with_server(() => {
    body = `{"name":"North","limit_kg":1200.5}`
    expect anonymous().post("/pens", body).status() == 401
    expect add_hand("ann").post("/pens", body).status() == 403
    expect manager().post("/pens", body).json_at("limit_kg") == "1200.500"
    expect manager().post("/pens", body).text_at("code") == "name_taken"
    expect manager().post("/pens", `{"name":"South","limit_kg":0}`).status() == 400
  })
}

test "a manager lowers a pen's limit, which brings a warning" {
  with_farm(() => {
    _ = record(stocking(1, 10_000, 1000))
    body = `{"limit_kg":900}`
    expect add_hand("ann").put("/pens/1/limit", body).status() == 403
    expect manager().put("/pens/9/limit", body).status() == 404
    expect manager().put("/pens/1/limit", body).status() == 200
    expect manager().get("/warnings").int_at("items.0.days_left") == 0
  })
}

test "a pen's estimate follows its entries, and outlasts a restart" {
  with_farm(() => {
    ann = add_hand("ann")
    expect ann.post("/entries", entry(stocking(1, 1000, 50))).status() == 403
    group_id = record(stocking(1, 1000, 50))
    expect ann.post("/entries", `{"kind":"deaths","pen_id":1,"fish":100}`).int_at("recorded_by")
      == 2
    kill()
    start([])
    pen = ann.get("/pens/1")
    expect (pen.int_at("fish"), pen.json_at("kg"), pen.json_at("mean_grams"))
      == (900, "45.000", "50.000")
    expect pen.int_at("groups.0.group_id") == group_id
    expect ann.get("/pens").int_at("items.1.fish") == 0
    expect ann.get("/entries?pen_id=1").text_at("items.0.kind") == "deaths"
    expect ann.get("/entries?pen_id=2").int_at("items.size") == 0
  })
}
