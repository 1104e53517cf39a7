// Adding and listing hatcheries.
import keys
import server/scenarios
import ./testing/scenes { add_hand, manager, with_server }

with scenarios, Keys, keys.KeyChecks = scenes.fake_keys()

test "a manager adds hatcheries, and a hand can list them" {
  with_server(() => {
    ann = add_hand("ann")
    expect scenes.add_hatchery("Clearwater") == 1
    expect manager().post("/hatcheries", `{"name":"Clearwater"}`).text_at("code") == "name_taken"
    expect ann.post("/hatcheries", `{"name":"Millbrook"}`).status() == 403
    expect ann.get("/hatcheries").json_at("items") == `[{"id":1,"name":"Clearwater"}]`
  })
}
