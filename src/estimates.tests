// A late entry has the estimates worked out again.
import keys
import server/scenarios
import server/test_db
import ./testing/events { deaths, feed, last_harvest, part_harvest, sample, sorting, stocking }
import ./testing/replies { shown_pen }
import ./testing/scenes { add_hand, entry, manager, record, send, with_farm }
import ./testing/times { on }

with scenarios, Keys, keys.KeyChecks = scenes.fake_keys()

test "a late entry takes its place in time, unless it would break a later one" {
  with_farm(() => {
    _ = record(stocking(1, 1000, 50), on("2027-01-01"))
    _ = record(last_harvest(1, 900, 90), on("2027-02-01"))
    _ = record(stocking(1, 500, 25), on("2027-02-10"))
    _ = record(deaths(1, 40), on("2027-01-15"))
    expect shown_pen(1).fish == 500
    expect send(deaths(1, 40), on("2027-02-05")).text_at("code") == "pen_is_empty"
    expect send(last_harvest(1, 900, 90), on("2027-01-10")).text_at("error")
      == "That would break entry 4. Pen 1 has no fish at that time."
    expect shown_pen(1).fish == 500
  })
}

test "a late entry is worked through more later ones than fit in a batch" {
  with_farm(() => {
    _ = record(stocking(1, 1000, 50), on("2027-01-01"))
    for _ in 0..120 { _ = record(deaths(1, 1)) }
    _ = record(part_harvest(1, 300, 20), on("2027-01-02"))
    expect shown_pen(1).fish == 580
  })
}

test "a sample covers the feed before it, even if that's entered late" {
  with_farm(() => {
    ann = add_hand("ann")
    _ = record(stocking(1, 1000, 50), on("2027-01-01"))
    expect ann.post("/entries", entry(sample(1, 20, 1.6), on("2027-02-01"))).status() == 201
    expect ann.post("/entries", entry(feed(1, 33), on("2027-01-20"))).status() == 201
    expect ann.get("/pens/1").json_at("kg") == "80.000"
    _ = record(feed(1, 11))
    expect ann.get("/pens/1").json_at("kg") == "90.000"
  })
}

test "entries that come late and backward give the same figures as entries on time" {
  firm: List<(Text, Event)> = [
    ("2026-01-01", stocking(1, 1000, 50)),
    ("2026-01-02", stocking(2, 701, 40)),
    ("2026-03-01", sorting([(1, 2, 333), (1, 3, 600)], [1])),
    ("2026-06-01", last_harvest(2, 950, 300)),
  ]
  daily: List<(Text, Event)> = [
    ("2026-01-10", feed(1, 30)),
    ("2026-02-10", deaths(1, 7)),
    ("2026-02-11", sample(2, 30, 2.5)),
    ("2026-04-01", deaths(2, 1)),
    ("2026-04-02", feed(2, 41)),
    ("2026-04-03", deaths(2, 1)),
    ("2026-04-04", feed(3, 9)),
  ]

  var figures = List<Text>()
  for order in [(firm + daily).sorted_by(((date, _)) => date), firm + daily.reversed()] {
    with_farm(() => {
      for (date, event) in order { _ = record(event, on(date)) }
      paths = ["/pens", "/groups/1", "/groups/2", "/hatcheries/comparison"]
      figures.push(paths.map(path => manager().get(path).body).join("\n"))
    })
  }

  expect figures[0] == figures[1] and figures[0].contains("correction")
}

// The rows and index entries of the estimates that Postgres has had to look at, even deleted ones.
fn rows_read(edit tx: Tx) -> Int {
  row.required(tx.one<Int>("""
    select sum(pg_stat_get_xact_tuples_returned(oid))::bigint from pg_class
    where relname like 'pen_state%' or relname like 'posting%'
    """))
}

test "a replay's reading grows with the entries, and not with their square" {
  with_farm(() => {
    (count, since) = (3000, Moment.epoch())
    id = record(stocking(1, 10_000, 50), on("2026-01-01"))
    with db.Pool = db.new_pool(), db.Db = test_db.of_scene() {
      _ = db.execute("""
        insert into entry (at, event, pen_ids, recorded_by, recorded_at)
        select now() - n * interval '1 minute', {json.AsText(deaths(1, 1))}, array[1], 1, now()
        from generate_series(1, {count}) n
        """)
      db.transaction(tx => replay(edit tx, wait_for_turn(edit tx), since, id))
      _ = db.execute("analyze pen_state")

      looked_at = db.transaction(tx => {
        before = rows_read(edit tx)
        replay(edit tx, wait_for_turn(edit tx), since, id)
        rows_read(edit tx) - before
      })

      expect count <= looked_at <= 5 * count
    }

    expect shown_pen(1).fish == 10_000 - count
  })
}
