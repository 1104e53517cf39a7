// Sortings whose fish were counted.
import keys
import server/scenarios
import ./testing/events {
  counting, deaths, grading, haul, last_harvest, part_harvest, sorting, stocking,
}
import ./testing/farms { farm_after, fish_and_kg, fish_by_group, grams_by_group }
import ./testing/replies { shown_pen, shown_survivals }
import ./testing/scenes { add_hand, entry, manager, record, send, with_farm }
import ./testing/seasons { Few, Job, PenId }
import ./testing/times { day }
import ./units

with Keys, keys.KeyChecks = scenes.fake_keys()

test "each counted move gets the same mix, at its own weight" {
  farm = farm_after([
    stocking(1, 1000, 100),
    stocking(1, 1000, 200),
    counting([(1, 2, 1000, 300), (1, 3, 600, 60)]),
  ])
  expect fish_by_group(farm, 2) == [(1, 500), (2, 500)]
  expect fish_by_group(farm, 3) == [(1, 300), (2, 300)]
  expect [1, 2, 3].map(pen_id => grams_by_group(farm, pen_id))
    == [[10_000, 20_000], [100_000, 200_000], [20_000, 40_000]]
}

test "part of a pen with no estimate can be counted out, and weighs as a harvest would" {
  farm = farm_after([
    stocking(1, 300, 30),
    stocking(1, 100, 30),
    deaths(1, 400),
    counting([(1, 2, 40, 8)]),
  ])
  expect fish_by_group(farm, 2) == [(1, 30), (2, 10)] and grams_by_group(farm, 2) == [4000, 4000]
  expect farm.stock_of(1).has_uncounted_fish() and not farm.stock_of(2).has_uncounted_fish()
}

test "a group that gets no fish of a count gets none of its weight" {
  farm =
    farm_after([stocking(1, 99, 1), stocking(1, 1, 9), deaths(1, 100), counting([(1, 2, 1, 2)])])
  expect fish_and_kg(farm, 2) == (1, 2)
}

test "after any jobs, a pen's counted moves are shared among its groups as one harvest would be" (
  jobs: List<Job>,
  pen_id: PenId,
  first: Few,
  more: List<Few>,
) {
  var farm = farm_after(seasons.accepted(seasons.planned(jobs))), harvested = copy farm
  if farm.stock_of(pen_id).is_empty() { return }

  // Each move goes to a new pen, with fish of 20 g.
  sizes = ([first] + copy more.first_items(20)).map(fish => units.PositiveFish(fish))
  whole = sizes.sum()
  parts = harvested.apply(part_harvest(pen_id, whole, units.Kg.units(20 * whole)), day(0), 0)
  moves = List.filled_by(sizes.size, at => {
    (Int(pen_id), 4 + at, sizes[at], units.PositiveKg(units.Kg.units(20 * sizes[at])))
  })

  _ = farm.apply(counting(moves), day(0), 0)
  expect fish_by_group(farm, pen_id) == fish_by_group(harvested, pen_id)
  for part in parts {
    got = moves.map(move => farm.stock_of(move.1).lots.filter(lot => lot.group_id == part.group_id))
    expect got.sum(lots => lots.sum(lot => lot.fish)) == part.fish
    for at, lots in got {
      expect (lots.sum(lot => lot.fish) * whole - part.fish * sizes[at]).abs() <= whole
      expect lots.all(lot => not lot.has_uncounted())
    }

    // A harvest gives weight even to a group with no fish in it, and rounds twice.
    if more.is_empty() and parts.all(other => other.fish > 0 or other.mg == 0) {
      expect (got[0].sum(lot => lot.mg) - part.mg).abs() <= 3
    }
  }
}

// ## Through the routes

test "each move of a counted sorting needs a weight" with scenarios {
  with_farm(() => {
    _ = record(stocking(1, 10_000, 2500))
    moves =
      `[{"from_pen_id":1,"to_pen_id":2,"fish":10,"kg":5},{"from_pen_id":1,"to_pen_id":3,"fish":9}]`
    for (counted, status) in [(true, 400), (false, 201)] {
      body = "\{\"kind\":\"sorting\",\"counted\":{counted},\"moves\":{moves}}"
      expect manager().post("/entries", body).status() == status
    }
  })
}

test "groups that are counted as they're combined keep their own survival" with scenarios {
  with_farm(() => {
    _ = record(stocking(1, 10_000, 5000), day(0))
    _ = record(stocking(2, 10_000, 5000, hatchery_id: 2), day(0))
    combined = counting([(1, 1, 9500, 4750), (2, 1, 8000, 4000)], [1, 2])
    expect add_hand("ann").post("/entries", entry(combined, day(290))).status() == 201
    expect shown_pen(1).fish_and_kg() == (17_500, 8750)
    _ = record(deaths(2, 300), day(200))
    expect shown_pen(1).fish_and_kg() == (17_500, 8750)

    _ = record(last_harvest(1, 17_500, 8750), day(300))
    expect shown_survivals() == [(1, 95), (2, 80)]
  })
}

test "a count may be over the estimate, and a recount finds the fish that were uncounted"
    with scenarios {
  with_farm(() => {
    for event in [stocking(1, 1000, 400), stocking(2, 1000, 400, hatchery_id: 2)] {
      _ = record(event)
    }

    expect send(grading([haul(1, 3, 1100, 550)])).status() == 409
    expect send(counting([(3, 1, 10, 5)])).text_at("code") == "pen_is_empty"
    _ = record(counting([(1, 3, 1100, 550)]))
    expect shown_pen(3).fish_and_kg() == (1100, 550) and not shown_pen(3).has_uncounted_fish
    expect shown_pen(1).fish_and_kg() == (0, 0) and shown_pen(1).has_uncounted_fish

    _ = record(sorting([(1, 2, 50)], [1]))
    _ = record(counting([(2, 2, 1060, 530)], [2]))
    expect manager().get("/pens/2").json_at("groups")
      == `[{"group_id":2,"fish":1000,"kg":500.000},{"group_id":1,"fish":60,"kg":30.000}]`
    expect not shown_pen(2).has_uncounted_fish
  })
}
