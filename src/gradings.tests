// What the routes show of sortings that were weighed or counted.
import keys
import server/db
import server/scenarios { Reply }
import server/test_db
import ./testing/events { counting, deaths, grading, haul, last_harvest, sorting, stocking }
import ./testing/replies { shown_group, shown_pen, shown_survivals }
import ./testing/scenes { add_hand, amend, entry, manager, record, send, void, with_farm }
import ./testing/times { day }

with scenarios, Keys, keys.KeyChecks = scenes.fake_keys()

// ## Counted sortings

test "each move of a counted sorting needs a weight" {
  with_farm(() => {
    _ = record(stocking(1, 10_000, 2500))
    moves =
      `[{"from_pen_id":1,"to_pen_id":2,"fish":10,"kg":5},{"from_pen_id":1,"to_pen_id":3,"fish":9}]`
    for (counted, status) in [(true, 400), (false, 201)] {
      body = "\{\"kind\":\"sorting\",\"counted\":{counted},\"moves\":{moves}}"
      expect manager().post("/entries", body).status() == status
    }
  })
}

test "groups that are counted as they're combined keep their own survival" {
  with_farm(() => {
    _ = record(stocking(1, 10_000, 5000), day(0))
    _ = record(stocking(2, 10_000, 5000, hatchery_id: 2), day(0))
    combined = counting([(1, 1, 9500, 4750), (2, 1, 8000, 4000)], [1, 2])
    expect add_hand("ann").post("/entries", entry(combined, day(290))).status() == 201
    expect shown_pen(1).fish_and_kg() == (17_500, 8750)
    _ = record(deaths(2, 300), day(200))
    expect shown_pen(1).fish_and_kg() == (17_500, 8750)

    _ = record(last_harvest(1, 17_500, 8750), day(300))
    expect shown_survivals() == [(1, 95), (2, 80)]
  })
}

test "a count may be over the estimate, and a recount finds the fish that were uncounted" {
  with_farm(() => {
    for event in [stocking(1, 1000, 400), stocking(2, 1000, 400, hatchery_id: 2)] {
      _ = record(event)
    }

    expect send(grading([haul(1, 3, 1100, 550)])).status() == 409
    expect send(counting([(3, 1, 10, 5)])).text_at("code") == "pen_is_empty"
    _ = record(counting([(1, 3, 1100, 550)]))
    expect shown_pen(3).fish_and_kg() == (1100, 550) and not shown_pen(3).has_uncounted_fish
    expect shown_pen(1).fish_and_kg() == (0, 0) and shown_pen(1).has_uncounted_fish

    _ = record(sorting([(1, 2, 50)], [1]))
    _ = record(counting([(2, 2, 1060, 530)], [2]))
    expect manager().get("/pens/2").json_at("groups")
      == `[{"group_id":2,"fish":1000,"kg":500.000},{"group_id":1,"fish":60,"kg":30.000}]`
    expect not shown_pen(2).has_uncounted_fish
  })
}

test "fish that were counted into two pens are charged each pen's own loss" {
  with_farm(() => {
    _ = record(stocking(1, 10_000, 5000), day(0))
    _ = record(stocking(3, 5000, 2500, hatchery_id: 2), day(0))
    _ = record(counting([(1, 2, 6000, 3000), (1, 3, 4000, 2000)], [1]), day(100))
    _ = record(last_harvest(2, 5700, 2850), day(300))
    expect not manager().get("/groups/1").contains("correct")

    _ = record(last_harvest(3, 8550, 4275), day(300))
    expect shown_survivals() == [(1, 95), (2, 95)]
    group = manager().get("/groups/1")
    expect shown_group(1).corrections() == [0, -300, -200] and group.int_at("history.1.pen_id") == 2
  })
}

test "fish that stay put are in the stretch that the counted ones have left" {
  with_farm(() => {
    _ = record(stocking(1, 10_000, 5000), day(0))
    _ = record(counting([(1, 2, 6000, 3000)]), day(100))
    expect shown_pen(1).fish_and_kg() == (4000, 2000)
    _ = record(last_harvest(1, 3820, 1910), day(300))
    _ = record(last_harvest(2, 5000, 2500), day(300))

    group = manager().get("/groups/1")
    expect shown_group(1).corrections() == [-100, -80, -1000]
    expect group.int_at("history.1.corrected.opening") == 3900
    expect group.json_at("history.2.{each("estimated", "corrected")}.came_from")
      == `[{"pen_id":1,"fish":6000,"counted":true}]`
  })
}

test "a recount keeps the losses before it apart from the loss or the surplus after it" {
  with_farm(() => {
    _ = record(stocking(1, 10_000, 5000), day(0))
    _ = record(counting([(1, 1, 8000, 4000)], [1]), day(100))
    _ = record(sorting([(1, 2, 4000)]), day(200))
    _ = record(last_harvest(1, 4900, 2450), day(300))
    last = record(last_harvest(2, 2700, 1350), day(300))
    group = manager().get("/groups/1")
    expect shown_group(1).corrections() == [-2000, -200, -100, -100]
    expect group.json_at("history.3.corrected.came_from")
      == `[{"pen_id":1,"fish":2800,"counted":false}]`

    expect amend(last, last_harvest(2, 3200, 1600)).status() == 200
    expect shown_group(1).corrections() == [-2000, 100, 0, 0]
  })
}

test "where counted and estimated fish meet, only the estimated ones are rescaled" {
  with_farm(() => {
    _ = record(stocking(1, 10_000, 5000), day(0))
    _ = record(sorting([(1, 2, 5000)]), day(0))
    _ = record(counting([(1, 2, 6000, 3000)], [1]), day(100))
    expect shown_pen(2).fish_and_kg() == (11_000, 5500)
    _ = record(last_harvest(2, 9580, 4790), day(200))

    group = manager().get("/groups/1")
    expect shown_group(1).corrections() == [0, -100, -100, -220]
    expect group.json_at("history.3.corrected.came_from")
      == `[{"pen_id":1,"fish":6000,"counted":true},{"pen_id":2,"fish":3800,"counted":false}]`
    expect group.int_at("history.2.corrected.came_from.0.fish") == 3900
  })
}

test "a sorting that an earlier build stored reads as it did, and can be amended or voided" {
  with_farm(() => {
    _ = record(stocking(1, 1000, 500), day(0))
    stored = `{"kind":"sorting","moves":[{"from_pen_id":1,"to_pen_id":2,"fish":300}],"empties":[]}`
    with db.Db = test_db.of_scene() {
      _ = db.execute("""
        insert into entry (at, event, pen_ids, recorded_by, recorded_at)
        values ('2026-02-01', {stored}::text::jsonb, array[1, 2], 1, now())
        """)
    }

    read = manager().get("/entries/2")
    expect stored.contains(read.json_at("moves")) and not read.contains("counted")
    if each(false, true) {
      expect amend(2, counting([(1, 2, 280, 150)])).status() == 200
        and shown_pen(2).fish_and_kg() == (280, 150)
    }

    expect void(2).status() == 200 and shown_pen(1).fish_and_kg() == (1000, 500)
  })
}
