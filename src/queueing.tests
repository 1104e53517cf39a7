// Writes to the journal take turns, and nothing else waits for them.
import keys
import tasks
import server/scenarios { Reply }
import server/test_db
import ./estimates
import ./testing/events { deaths, feed, sorting, stocking }
import ./testing/replies { shown_pen }
import ./testing/scenes {
  add_hand, amend, entry, manager, readable_paths, record, send, void, with_farm, with_token,
}
import ./testing/times { on }

with scenarios, Keys, keys.KeyChecks = scenes.fake_keys()

// Holds the journal's turn, as a long replay would, and runs `meanwhile` once 30 writes are
// waiting. Returns their statuses.
fn behind_a_replay(write: concurrent fn(Int) -> Reply, meanwhile: concurrent fn()) -> List<Int> {
  var own = test_db.of_scene()
  own.idle_transaction_timeout = none
  with db.Pool = db.new_pool(), db.Db = own {
    (_, statuses, _) = tasks.all(
      () => db.transaction_no_retry(tx => {
        _ = estimates.wait_for_turn(edit tx)
        scenarios.wait(1m)
      }),
      () => {
        scenarios.wait(1s)
        tasks.map_index(30, i => Int(write(i).status()))
      },
      () => {
        scenarios.wait(2s)
        meanwhile()
      },
    )

    statuses
  }
}

test "warnings can be read while entries wait behind a long replay" {
  with_farm(() => {
    _ = record(stocking(1, 1000, 50))
    statuses = behind_a_replay(
      _ => send(deaths(1, 1)),
      () => { expect manager().get("/warnings").status() == 200 },
    )

    expect statuses == List.filled(30, 201) and shown_pen(1).fish == 970
  })
}

test "whichever writes to the journal are waiting, every other route answers at once" {
  with_farm(() => {
    ann = add_hand("ann")
    _ = record(stocking(1, 1000, 50))
    ids = List.filled_by(30, _ => record(deaths(1, 1)))
    kind = each(0..3)
    statuses = behind_a_replay(
      i => match kind {
        0 => send(deaths(1, 1))
        1 => amend(ids[i], deaths(1, 2))
        else => void(ids[i])
      },
      () => {
        for path in readable_paths { expect ann.with_timeout(1s).get(path).status() == 200 }
        hurried = manager().with_timeout(1s)
        expect hurried.put("/pens/1/limit", `{"limit_kg":900}`).status() == 200
        expect hurried.post("/accounts/2/token", "").status() == 201
        expect ann.with_timeout(1s).post("/entries", entry(deaths(1, 1))).status() == 401
      },
    )

    expect statuses == List.filled(30, if kind == 0 { 201 } else { 200 })
  })
}

test "entries that are slow to arrive don't hold up the others" {
  with_farm(() => {
    _ = record(stocking(1, 1000, 50))
    statuses = tasks.map_index(9, i => {
      scenarios.wait(1s * i)
      sender = if i < 8 { manager().with_slow_body(30s) } else { manager().with_timeout(1s) }
      Int(sender.post("/entries", entry(deaths(1, 1))).status())
    })

    expect statuses == List.filled(9, 201)
  })
}

test "retries that pile up behind a long replay count once" {
  with_farm(() => {
    _ = record(stocking(1, 1000, 50))
    ann = add_hand("ann").with_header("idempotency-key", "k")
    _ = behind_a_replay(_ => ann.post("/entries", entry(deaths(1, 10))), () => {})
    expect ann.post("/entries", entry(deaths(1, 10))).int_at("id") == 2 and shown_pen(1).fish == 990
    expect ann.post("/entries", entry(deaths(1, 11))).text_at("code") == "key_reused"
  })
}

// Holds up `write` once it has saved its entry and its estimates, as a long replay would, and runs
// `meanwhile` before it can commit. Returns its status, and what `meanwhile` gave.
fn during_its_replay<T: Owned>(
  write: concurrent fn() -> Reply,
  meanwhile: concurrent fn() -> T,
) -> (Int, T) {
  var own = test_db.of_scene()
  own.idle_transaction_timeout = none
  with db.Pool = db.new_pool(), db.Db = own {
    _ = db.execute("""
      create function stall() returns trigger language plpgsql
      as 'begin perform pg_advisory_xact_lock(7); return null; end'
      """)
    _ = db.execute("create trigger stall after insert on posting execute function stall()")
    (_, status, answer) = tasks.all(
      () => db.transaction_no_retry(tx => {
        _ = tx.one<Int>("select 1::bigint from pg_advisory_xact_lock(7)")
        scenarios.wait(20s)
      }),
      () => {
        scenarios.wait(1s)
        began = Clock.now()
        reply = write()
        expect Clock.now() - began > 15s
        Int(reply.status())
      },
      () => {
        scenarios.wait(2s)
        meanwhile()
      },
    )

    (status, answer)
  }
}

test "a hand's token is replaced at once while their late entry is being worked out" {
  with_farm(() => {
    _ = record(stocking(1, 1000, 50), on("2026-01-01"))
    _ = record(feed(1, 5), on("2026-12-01"))
    ann = add_hand("ann").with_header("idempotency-key", "k")
    late = entry(deaths(1, 10), on("2026-04-01"))
    (status, renewed) = during_its_replay(
      () => ann.post("/entries", late),
      () => {
        replaced = manager().with_timeout(1s).post("/accounts/2/token", "")
        expect replaced.status() == 201
        expect ann.get("/pens/1").status() == 401 and ann.post("/entries", late).status() == 401
        with_new = with_token("ann", replaced.text_at("token"))
        expect with_new.get("/pens/1").int_at("fish") == 1000
        with_new
      },
    )

    expect status == 201 and shown_pen(1).fish == 990
    retried = renewed.with_header("idempotency-key", "k").post("/entries", late)
    expect retried.status() == 201 and shown_pen(1).fish == 990
  })
}

// The write refers to its account and to every pen, so it has a lock on each of those rows.
test "whichever write to the journal is under way, every other route answers at once" {
  with_farm(() => {
    expect manager().post("/accounts", `{"name":"max","role":"manager"}`).int_at("id") == 2
    author = with_token("max", manager().post("/accounts/2/token", "").text_at("token"))
    _ = record(stocking(1, 1000, 50), on("2026-01-01"))
    died = record(deaths(1, 10), on("2026-02-01"))
    _ = record(sorting([(1, 2, 100), (1, 3, 100)]), on("2026-03-01"))

    kind = each(0..3)
    (status, _) = during_its_replay(
      () => match kind {
        0 => author.post("/entries", entry(stocking(1, 10, 1), on("2026-01-15")))
        1 => author.put(
          "/entries/{died}",
          `{"reason":"a slip","kind":"deaths","pen_id":1,"fish":9}`,
        )
        else => author.post("/entries/{died}/void", `{"reason":"a slip"}`)
      },
      () => {
        hurried = manager().with_timeout(1s)
        for path in readable_paths + ["/accounts"] { expect hurried.get(path).status() == 200 }
        for (path, body) in [
          ("/accounts", `{"name":"bob","role":"hand"}`),
          ("/hatcheries", `{"name":"Stonebridge"}`),
          ("/pens", `{"name":"East","limit_kg":100}`),
          ("/accounts/2/token", `{}`),
        ] {
          expect hurried.post(path, body).status() == 201
        }

        expect hurried.put("/pens/1/limit", `{"limit_kg":900}`).status() == 200
        expect author.with_timeout(1s).get("/pens").status() == 401
      },
    )

    expect status == if kind == 0 { 201 } else { 200 }
  })
}
