// These tests run the real server beside an empty database, on a simulated network and clock.
import tasks
import server/scenarios { Reply, TestClient, anonymous, kill, start }
import server/test_db
import ./event { Event }
import ./testing/events { deaths, feed, last_harvest, part_harvest, sample, sorting, stocking }
import ./testing/replies { shown_pen }
import ./testing/scenes { add_hand, amend, entry, manager, record, send, void, with_farm }
import ./testing/times { on }

with scenarios, Keys, KeyChecks = scenes.fake_keys()

test "an entry that makes no sense is refused, and leaves nothing behind" {
  with_farm(() => {
    expect send(deaths(1, 1)).text_at("code") == "pen_is_empty"
    expect send(deaths(9, 1)).text_at("code") == "no_such_pen"
    expect send(stocking(1, 10, 1, hatchery_id: 9)).text_at("code") == "no_such_hatchery"
    for date in ["2027-03-02", "1969-12-31"] {
      expect send(stocking(1, 10, 1), on(date)).text_at("code") == "bad_time"
    }

    for body in [
      `{"kind":"deaths","pen_id":1,"fish":1.5}`,
      `{"kind":"deaths","pen_id":1,"fish":-1}`,
      `{"kind":"deaths","pen_id":1,"fish":1,"when":"2027-01-01T00:00:00Z"}`,
      `{"kind":"stocking","pen_id":1,"hatchery_id":1,"fish":10,"kg":5000}`,
      `{"kind":"harvest","pen_id":1,"fish":10,"kg":5}`,
    ] {
      expect manager().post("/entries", body).status() == 400
    }

    expect manager().get("/entries").int_at("items.size") == 0
  })
}

test "a late entry takes its place in time, unless it would break a later one" {
  with_farm(() => {
    _ = record(stocking(1, 1000, 50), on("2027-01-01"))
    _ = record(last_harvest(1, 900, 90), on("2027-02-01"))
    _ = record(stocking(1, 500, 25), on("2027-02-10"))
    _ = record(deaths(1, 40), on("2027-01-15"))
    expect shown_pen(1).fish == 500
    expect send(deaths(1, 40), on("2027-02-05")).text_at("code") == "pen_is_empty"
    expect send(last_harvest(1, 900, 90), on("2027-01-10")).text_at("error")
      == "That would break entry 4. Pen 1 has no fish at that time."
    expect shown_pen(1).fish == 500
  })
}

test "a late entry is worked through more later ones than fit in a batch" {
  with_farm(() => {
    _ = record(stocking(1, 1000, 50), on("2027-01-01"))
    for _ in 0..120 { _ = record(deaths(1, 1)) }
    _ = record(part_harvest(1, 300, 20), on("2027-01-02"))
    expect shown_pen(1).fish == 580
  })
}

test "entries that are sent at once all count, and only one of them can empty a pen" {
  with_farm(() => {
    _ = record(stocking(1, 1000, 50))
    _ = tasks.map_index(6, i => record(deaths(1, 10)))
    expect shown_pen(1).fish == 940
    statuses = tasks.map_index(3, i => send(last_harvest(1, 900, 90)).status())
    expect statuses.sorted() == [201, 409, 409]
  })
}

test "a retry doesn't count deaths twice, even if a reply is lost" {
  with_farm(() => {
    _ = record(stocking(1, 1000, 50))
    ann = add_hand("ann").with_header("idempotency-key", "k")
    _ = simulate(only: [:lost_reply], () => ann.post("/entries", entry(deaths(1, 10))))
    expect ann.post("/entries", entry(deaths(1, 10))).status() == 201
    expect shown_pen(1).fish == 990
  })
}

test "a sample covers the feed before it, even if that's entered late" {
  with_farm(() => {
    ann = add_hand("ann")
    _ = record(stocking(1, 1000, 50), on("2027-01-01"))
    expect ann.post("/entries", entry(sample(1, 20, 1.6), on("2027-02-01"))).status() == 201
    expect ann.post("/entries", entry(feed(1, 33), on("2027-01-20"))).status() == 201
    expect ann.get("/pens/1").json_at("kg") == "80.000"
    _ = record(feed(1, 11))
    expect ann.get("/pens/1").json_at("kg") == "90.000"
  })
}

test "a warning says when growth will take a pen over its limit" {
  with_farm(() => {
    _ = record(stocking(1, 10_000, 4000), on("2027-02-28"))
    _ = record(feed(1, 66), on("2027-02-28"))
    _ = record(stocking(2, 10_000, 5000.001))
    _ = record(stocking(3, 10_000, 1000))
    expect manager().get("/pens/1").json_at("daily_growth_percent") == "1.50"

    // 4,060 kg at 1.5% a day is 4,974 kg after 14 days, and 5,044 kg after 15.
    warnings = add_hand("ann").get("/warnings")
    expect warnings.int_at("items.size") == 2
    expect (warnings.int_at("items.0.pen_id"), warnings.int_at("items.0.days_left")) == (2, 0)
    expect warnings.text_at("items.1.over_limit_on") == "2027-03-16"
    expect manager().get("/warnings?days=14").int_at("items.size") == 1
    expect manager().get("/warnings?days=365").int_at("items.size") == 3
  })
}

test "a manager amends a slip, and what the entry said before is kept" {
  with_farm(() => {
    id = record(stocking(1, 100, 50), on("2027-01-01"))
    _ = record(sorting([(1, 2, 1), (1, 3, 1)], [1]), on("2027-02-01"))
    expect amend(id, stocking(1, 1000, 50)).text_at("at") == "2027-01-01T08:00:00.000Z"
    expect shown_pen(2).fish == 500 and shown_pen(3).fish == 500

    shown = add_hand("ann").get("/entries/{id}")
    expect (shown.int_at("fish"), shown.int_at("earlier.0.event.fish")) == (1000, 100)
    expect shown.text_at("earlier.0.reason") == "a slip"
    expect amend(id, stocking(1, 1000, 50), on("2027-02-02")).text_at("code") == "breaks_entry"
    expect amend(99, deaths(1, 1)).status() == 404
  })
}

test "a void entry counts for nothing, unless later ones depend on it" {
  with_farm(() => {
    (stocked, died) = (record(stocking(1, 1000, 50)), record(deaths(1, 500)))
    ann = add_hand("ann")
    expect ann.post("/entries/{died}/void", `{"reason":"oops"}`).status() == 403
    expect ann.put("/entries/{died}", `{"reason":"oops","kind":"feed","pen_id":1,"kg":1}`).status()
      == 403
    expect void(stocked).text_at("code") == "breaks_entry"
    expect void(died).json_at("is_void") == "true" and shown_pen(1).fish == 1000
    expect void(died).text_at("code") == "already_void"
    expect amend(died, deaths(1, 5)).status() == 200 and shown_pen(1).fish == 995
  })
}

test "the database refuses to overwrite or delete what was recorded" {
  with_farm(() => {
    _ = record(stocking(1, 1000, 50))
    expect void(record(deaths(1, 5))).status() == 200
    with db.Db = test_db.of_scene() {
      expect db.execute(
        "update entry set event = jsonb_set(event, '\{fish}', '7') where id = 1"
      ) fails _
      expect db.execute("update entry set revisions = 1 where id = 1") fails _
      expect db.execute("update revision set reason = ''") fails _
      expect db.execute("delete from revision") fails _
      expect db.execute(
        "with gone as (delete from posting), too as (delete from pen_state) delete from entry where id = 1"
      ) fails _
      expect db.execute("update pen set name = 'East' where id = 1") == 1
    }
  })
}

test "hatcheries are compared by their fully harvested groups, even after mixing" {
  with_farm(() => {
    for event in [
      stocking(1, 1000, 100),
      stocking(2, 1000, 100, hatchery_id: 2),
      feed(1, 110),
      feed(2, 110),
      deaths(1, 200),
      sorting([(2, 1, 1000)], [2]),
      feed(1, 360),
    ] {
      _ = record(event)
    }

    expect manager().get("/hatcheries/comparison").int_at("items.size") == 0

    // The mixed pen had 800 and 1,000 fish of one size, and a tenth of them have gone missing.
    _ = record(last_harvest(1, 1620, 720))
    _ = record(stocking(1, 5000, 100))
    compared = add_hand("ann").get("/hatcheries/comparison")
    expect compared.json_at("items.0")
      == `{"hatchery_id":2,"name":"Millbrook","groups":1,`
        + `"mixed_groups":1,"stocked":1000,"died":0,"harvested":900,"difference":-100,`
        + `"survival_percent":90.00,"feed_kg":310.000,"gain_kg":300.000,"feed_conversion":1.03}`
    expect compared.json_at("items.1")
      == `{"hatchery_id":1,"name":"Clearwater","groups":1,`
        + `"mixed_groups":1,"stocked":1000,"died":200,"harvested":720,"difference":-80,`
        + `"survival_percent":72.00,"feed_kg":270.000,"gain_kg":220.000,"feed_conversion":1.23}`
  })
}

test "a group that's lost whole counts against its hatchery, with no feed conversion" {
  with_farm(() => {
    for event in [stocking(1, 1000, 100), feed(1, 5), last_harvest(1, 0, 0)] { _ = record(event) }
    compared = manager().get("/hatcheries/comparison")
    expect compared.json_at("items.0.survival_percent") == "0.00"
    expect compared.int_at("items.0.mixed_groups") == 0 and not compared.contains("feed_conversion")
  })
}

test "a hatchery with no recorded feed has no feed conversion, and not a perfect one" {
  with_farm(() => {
    for event in [stocking(1, 1000, 100), last_harvest(1, 900, 400)] { _ = record(event) }
    compared = manager().get("/hatcheries/comparison")
    expect compared.json_at("items.0.gain_kg") == "300.000"
      and not compared.contains("feed_conversion")
  })
}

test "a proposal can be recorded as it is, and that ends the warning" {
  with_farm(() => {
    for event in [stocking(2, 10_000, 4500), stocking(1, 100, 45), part_harvest(1, 100, 45)] {
      _ = record(event)
    }

    ann = add_hand("ann")
    expect ann.get("/pens/1").json_at("has_uncounted_fish") == "true"
    expect ann.get("/proposal?days=5").body == `{"moves":[],"still_crowded":[]}`
    expect ann.get("/proposal?days=100").json_at("still_crowded") == "[2]"

    moves = ann.get("/proposal").json_at("moves")
    expect moves == `[{"from_pen_id":2,"to_pen_id":3,"fish":5000}]`
    expect ann.post("/entries", `{"kind":"sorting","moves":` + moves + "}").status() == 201
    expect ann.get("/warnings").int_at("items.size") == 0
  })
}

test "entries that come late and backward give the same figures as entries on time" {
  firm: List<(Text, Event)> = [
    ("2026-01-01", stocking(1, 1000, 50)),
    ("2026-01-02", stocking(2, 701, 40)),
    ("2026-03-01", sorting([(1, 2, 333), (1, 3, 600)], [1])),
    ("2026-06-01", last_harvest(2, 950, 300)),
  ]
  daily: List<(Text, Event)> = [
    ("2026-01-10", feed(1, 30)),
    ("2026-02-10", deaths(1, 7)),
    ("2026-02-11", sample(2, 30, 2.5)),
    ("2026-04-01", deaths(2, 1)),
    ("2026-04-02", feed(2, 41)),
    ("2026-04-03", deaths(2, 1)),
    ("2026-04-04", feed(3, 9)),
  ]

  var figures = List<Text>()
  for order in [(firm + daily).sorted_by(((date, _)) => date), firm + daily.reversed()] {
    with_farm(() => {
      for (date, event) in order { _ = record(event, on(date)) }
      paths = ["/pens", "/groups/1", "/groups/2", "/hatcheries/comparison"]
      figures.push(paths.map(path => manager().get(path).body).join("\n"))
    })
  }

  expect figures[0] == figures[1] and figures[0].contains("correction")
}
