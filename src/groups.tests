// What the routes show of a group's history, as estimated and as corrected.
import keys
import server/scenarios
import ./testing/events { counting, deaths, last_harvest, sorting, stocking }
import ./testing/replies { shown_group, shown_pen, shown_survivals }
import ./testing/scenes { add_hand, amend, manager, record, void, with_farm }
import ./testing/times { day, on }

with scenarios, Keys, keys.KeyChecks = scenes.fake_keys()

test "a group's history follows it through a sorting" {
  with_farm(() => {
    id = record(stocking(1, 1000, 50), on("2027-01-01"))
    died = record(deaths(1, 100), on("2027-01-11"))
    _ = record(sorting([(1, 2, 300)]), on("2027-01-21"))
    expect void(record(stocking(3, 10, 1))).status() == 200
    expect manager().get("/groups").int_at("items.size") == 1
    expect manager().get("/groups/{died}").status() == 404

    group = add_hand("ann").get("/groups/{id}")
    expect group.int_at("died") == 100 and group.json_at("is_fully_harvested") == "false"
    expect group.json_at("history.2.estimated")
      == `{"came_from":[{"pen_id":1,"fish":300,"counted":false}],"opening":300,"closing":300}`
  })
}

test "a group is corrected once its last pen is harvested, and again if that count is amended" {
  with_farm(() => {
    id = record(stocking(1, 10_000, 100), on("2026-01-01"))
    _ = record(sorting([(1, 2, 5000), (1, 3, 5000)], [1]), on("2026-04-11"))
    _ = record(last_harvest(2, 5300, 2000), on("2026-07-20"))
    expect not manager().get("/groups/{id}").contains("correct")

    last = record(last_harvest(3, 4500, 2000), on("2026-07-20"))
    group = manager().get("/groups/{id}")
    expect group.int_at("difference") == -200
    expect [0, 1, 2].map(at => group.int_at("history.{at}.correction")) == [-100, -50, -50]
    expect group.int_at("history.1.estimated.came_from.0.fish") == 5000
    expect group.int_at("history.1.corrected.came_from.0.fish") == 5350
    expect manager().get("/entries/{id}").int_at("fish") == 10_000

    expect amend(last, last_harvest(3, 4600, 2000)).status() == 200
    expect manager().get("/groups/{id}").int_at("difference") == -100
  })
}

// ## Stretches

test "fish that were counted into two pens are charged each pen's own loss" {
  with_farm(() => {
    _ = record(stocking(1, 10_000, 5000), day(0))
    _ = record(stocking(3, 5000, 2500, hatchery_id: 2), day(0))
    _ = record(counting([(1, 2, 6000, 3000), (1, 3, 4000, 2000)], [1]), day(100))
    _ = record(last_harvest(2, 5700, 2850), day(300))
    expect not manager().get("/groups/1").contains("correct")

    _ = record(last_harvest(3, 8550, 4275), day(300))
    expect shown_survivals() == [(1, 95), (2, 95)]
    group = manager().get("/groups/1")
    expect shown_group(1).corrections() == [0, -300, -200] and group.int_at("history.1.pen_id") == 2
  })
}

test "fish that stay put are in the stretch that the counted ones have left" {
  with_farm(() => {
    _ = record(stocking(1, 10_000, 5000), day(0))
    _ = record(counting([(1, 2, 6000, 3000)]), day(100))
    expect shown_pen(1).fish_and_kg() == (4000, 2000)
    _ = record(last_harvest(1, 3820, 1910), day(300))
    _ = record(last_harvest(2, 5000, 2500), day(300))

    group = manager().get("/groups/1")
    expect shown_group(1).corrections() == [-100, -80, -1000]
    expect group.int_at("history.1.corrected.opening") == 3900
    expect group.json_at("history.2.{each("estimated", "corrected")}.came_from")
      == `[{"pen_id":1,"fish":6000,"counted":true}]`
  })
}

test "a recount keeps the losses before it apart from the loss or the surplus after it" {
  with_farm(() => {
    _ = record(stocking(1, 10_000, 5000), day(0))
    _ = record(counting([(1, 1, 8000, 4000)], [1]), day(100))
    _ = record(sorting([(1, 2, 4000)]), day(200))
    _ = record(last_harvest(1, 4900, 2450), day(300))
    last = record(last_harvest(2, 2700, 1350), day(300))
    group = manager().get("/groups/1")
    expect shown_group(1).corrections() == [-2000, -200, -100, -100]
    expect group.json_at("history.3.corrected.came_from")
      == `[{"pen_id":1,"fish":2800,"counted":false}]`

    expect amend(last, last_harvest(2, 3200, 1600)).status() == 200
    expect shown_group(1).corrections() == [-2000, 100, 0, 0]
  })
}

test "where counted and estimated fish meet, only the estimated ones are rescaled" {
  with_farm(() => {
    _ = record(stocking(1, 10_000, 5000), day(0))
    _ = record(sorting([(1, 2, 5000)]), day(0))
    _ = record(counting([(1, 2, 6000, 3000)], [1]), day(100))
    expect shown_pen(2).fish_and_kg() == (11_000, 5500)
    _ = record(last_harvest(2, 9580, 4790), day(200))

    group = manager().get("/groups/1")
    expect shown_group(1).corrections() == [0, -100, -100, -220]
    expect group.json_at("history.3.corrected.came_from")
      == `[{"pen_id":1,"fish":6000,"counted":true},{"pen_id":2,"fish":3800,"counted":false}]`
    expect group.int_at("history.2.corrected.came_from.0.fish") == 3900
  })
}
