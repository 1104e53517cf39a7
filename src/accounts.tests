// Accounts and their tokens.
import keys
import server/scenarios { TestClient }
import server/test_db
import ./database
import ./main
import ./testing/scenes { add_hand, manager, with_server, with_token }

with scenarios, Keys, keys.KeyChecks = scenes.fake_keys()

test "only a manager lists the accounts" {
  with_server(() => {
    expect add_hand("ann").get("/accounts").status() == 403
    expect manager().get("/accounts").json_at("items.1") == `{"id":2,"name":"ann","role":"hand"}`
  })
}

test "only a manager hands out tokens, and a new token ends the last one" {
  with_server(() => {
    ann = add_hand("ann")
    expect ann.post("/accounts/2/token", "").status() == 403
    expect manager().post("/accounts/2/token", "").status() == 201
    expect ann.post("/accounts/2/token", "").status() == 401
  })
}

test "the admin's token is a setting, so a request can't give it another" {
  with_server(() => {
    expect manager().post("/accounts/1/token", "").status() == 409
  })
}

test "a token that an earlier build stored for the admin is ended" {
  steps = database.Migrations.steps
  stored: Sql = "update account set token_hash = 'a hash' where id = 1"
  test_db.run(main.main, steps[..14], inserts: [stored], () => {
    expect test_db.rows("select id from account where token_hash is not null").is_empty()
  })
}

test "the database refuses to give two accounts one token" {
  with_server(() => {
    for name in ["ann", "bob"] { _ = add_hand(name) }
    with db.Db = test_db.of_scene() {
      expect db.execute("update account set token_hash = 'a hash' where id = 2") == 1
      expect db.execute("update account set token_hash = 'a hash' where id = 3") fails _
    }
  })
}

type AccountId = Int where 1 <= it <= 3
type Requests = List<AccountId> where it.size <= 6

test "only the latest token of each account signs in, whatever its role" (requests: Requests) {
  with_server(() => {
    var issued: List<(Int, TestClient)> = [(1, manager()), (2, add_hand("ann"))]
    expect manager().post("/accounts", `{"name":"max","role":"manager"}`).int_at("id") == 3
    for id in requests {
      reply = manager().post("/accounts/{id}/token", "")
      if reply.status() == 201 {
        issued.push((id, with_token("holder", reply.text_at("token"))))
      }
    }

    for at, (id, holder) in issued {
      is_replaced = issued[at + 1..].any(later => later.0 == id)
      expect holder.get("/pens").status() == if is_replaced { 401 } else { 200 }
    }
  })
}
