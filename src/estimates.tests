import keys
import server/scenarios
import server/test_db
import ./testing/events { deaths, stocking }
import ./testing/replies { shown_pen }
import ./testing/scenes { record, with_farm }
import ./testing/times { on }

with scenarios, Keys, keys.KeyChecks = scenes.fake_keys()

// The rows and index entries of the estimates that Postgres has had to look at, even deleted ones.
fn rows_read(edit tx: Tx) -> Int {
  row.required(tx.one<Int>("""
    select sum(pg_stat_get_xact_tuples_returned(oid))::bigint from pg_class
    where relname like 'pen_state%' or relname like 'posting%'
    """))
}

test "a replay's reading grows with the entries, and not with their square" {
  with_farm(() => {
    (count, since) = (3000, Moment.epoch())
    id = record(stocking(1, 10_000, 50), on("2026-01-01"))
    with db.Pool = db.new_pool(), db.Db = test_db.of_scene() {
      _ = db.execute("""
        insert into entry (at, event, pen_ids, recorded_by, recorded_at)
        select now() - n * interval '1 minute', {json.AsText(deaths(1, 1))}, array[1], 1, now()
        from generate_series(1, {count}) n
        """)
      db.transaction(tx => replay(edit tx, wait_for_turn(edit tx), since, id))
      _ = db.execute("analyze pen_state")

      looked_at = db.transaction(tx => {
        before = rows_read(edit tx)
        replay(edit tx, wait_for_turn(edit tx), since, id)
        rows_read(edit tx) - before
      })

      expect count <= looked_at <= 5 * count
    }

    expect shown_pen(1).fish == 10_000 - count
  })
}
