// What the routes show of fish that outlast their pen's estimate.
import keys
import server/scenarios
import ./testing/events { last_harvest, part_harvest, sorting, stocking }
import ./testing/replies { shown_comparison, shown_pen, shown_survivals }
import ./testing/scenes { manager, record, with_farm }

with scenarios, Keys, keys.KeyChecks = scenes.fake_keys()

// Pen 1 is left with the last fish of group 1, but no estimate. Pen 2 has 1,000 fish from the other
// hatchery, and pen 3 is empty.
fn use_up_first_pen() {
  for event in [
    stocking(1, 2000, 800),
    stocking(2, 1000, 400, hatchery_id: 2),
    sorting([(1, 3, 1000)]),
    last_harvest(3, 800, 400),
    part_harvest(1, 1000, 500),
  ] {
    _ = record(event)
  }
}

test "fish that outlast their estimate keep their group when they're moved in with another" {
  with_farm(() => {
    use_up_first_pen()
    _ = record(sorting([(1, 2, 200)], empties: [1]))
    expect shown_pen(2).fish_and_kg() == (1000, 400) and shown_pen(2).has_uncounted_fish
    expect manager().get("/pens/2").json_at("groups.1") == `{"group_id":1,"fish":0,"kg":0.000}`
    expect manager().get("/groups/1").json_at("is_fully_harvested") == "false"
    expect shown_comparison().is_empty()

    _ = record(last_harvest(2, 1200, 600))
    expect shown_survivals() == [(1, 100), (2, 100)]
    expect shown_comparison().map(item => item.gain_kg) == [200, 100]
    expect shown_comparison().map(item => item.mixed_groups) == [1, 1]
    group = manager().get("/groups/1")
    expect [2, 3].map(at => group.int_at("history.{at}.pen_id")) == [3, 2]
    expect group.json_at("history.2.corrected.came_from")
      == `[{"pen_id":1,"fish":800,"counted":false}]`
    expect group.json_at("history.3.corrected.came_from")
      == `[{"pen_id":1,"fish":200,"counted":false}]`
  })
}

test "uncounted fish make up for their pen-mates' losses before their group gets any credit" {
  with_farm(() => {
    use_up_first_pen()
    _ = record(sorting([(1, 2, 200)], empties: [1]))
    _ = record(last_harvest(2, 950, 475))
    expect shown_survivals() == [(2, 95), (1, 90)]
  })
}

test "fish that outlast their estimate keep their group when another is moved in with them" {
  with_farm(() => {
    use_up_first_pen()
    _ = record(sorting([(2, 1, 1000)], empties: [2]))
    expect shown_pen(1).fish_and_kg() == (1000, 400) and shown_pen(1).has_uncounted_fish
    _ = record(last_harvest(1, 1200, 600))
    expect shown_survivals() == [(1, 100), (2, 100)]
  })
}

test "no proposal sends fish to a pen that uncounted ones were moved to" {
  with_farm(() => {
    use_up_first_pen()
    _ = record(sorting([(1, 2, 200)], empties: [1]))
    for pen_id in [1, 3] {
      expect manager().put("/pens/{pen_id}/limit", `{"limit_kg":0.001}`).status() == 200
    }

    _ = record(stocking(scenes.add_pen("East", 300), 1000, 400))
    expect manager().get("/proposal").body == `{"moves":[],"still_crowded":[4]}`
  })
}

test "uncounted fish stay behind when part of their pen is moved, and leave when it's emptied" {
  with_farm(() => {
    use_up_first_pen()
    _ = record(sorting([(1, 2, 200)], empties: [1]))
    _ = record(sorting([(2, 3, 400)]))
    _ = record(sorting([(2, 1, 800)], empties: [2]))
    expect shown_pen(3).fish_and_kg() == (400, 160) and not shown_pen(3).has_uncounted_fish
    expect shown_pen(1).fish_and_kg() == (600, 240) and shown_pen(1).has_uncounted_fish
    expect shown_pen(2).fish_and_kg() == (0, 0) and not shown_pen(2).has_uncounted_fish
    expect manager().get("/pens/2").json_at("groups") == "[]"
  })
}
