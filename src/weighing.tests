// The weights after a sorting whose moves were weighed.
import keys
import server/scenarios
import ./farm { Farm }
import ./testing/events { counting, deaths, grading, haul, part_harvest, stocking }
import ./testing/farms { farm_after, fish_and_kg, fish_by_group, grams_by_group }
import ./testing/head_count { expected_mg }
import ./testing/replies { shown_pen, shown_warnings }
import ./testing/scenes { add_hand, entry, manager, record, with_farm }
import ./testing/seasons { Job }
import ./testing/times { day, on }

with Keys, keys.KeyChecks = scenes.fake_keys()

test "a weighed move's groups share its weight as they would a harvest's" {
  farm =
    farm_after([stocking(1, 3000, 300), stocking(1, 1000, 200), grading([haul(1, 2, 400, 100)])])
  expect fish_by_group(farm, 2) == [(1, 300), (2, 100)]
  expect grams_by_group(farm, 2) == [60_000, 40_000]
  expect grams_by_group(farm, 1) == [240_000, 160_000]
}

test "a weighed move changes no other pen's fish, even those that are sent to its own pen" {
  moves = [haul(2, 1, 100), haul(1, 3, 500, 60), haul(2, 3, 100)]
  farm = farm_after([stocking(1, 1000, 100), stocking(2, 1000, 300), grading(moves)])
  expect [1, 2, 3].map(pen_id => fish_and_kg(farm, pen_id)) == [(600, 70), (800, 240), (600, 90)]
}

test "an emptied pen's other moves share what its weighed ones leave, whichever comes first" {
  moves = [haul(1, 2, 100), haul(1, 3, 200, 28), haul(1, 4, 200)]
  farm = farm_after([stocking(1, 1000, 110), grading(each(copy moves, moves.reversed()), [1])])
  expect [2, 3, 4].map(pen_id => fish_and_kg(farm, pen_id)) == [(200, 18), (400, 56), (400, 36)]
}

test "a weighed move of fish that have no estimate brings no weight" {
  farm = farm_after([
    stocking(1, 100, 10),
    deaths(1, 100),
    grading([haul(1, 2, 20, 3), haul(1, 3, 5)], [1]),
  ])
  expect fish_and_kg(farm, 2) == (0, 0) and farm.stock_of(2).has_uncounted_fish()
}

test "after any jobs, weighed fish have their own mean, and a pen's others share the rest" (
  jobs: List<Job>,
) {
  var farm = Farm {}
  for at, event in seasons.accepted(seasons.planned(jobs)) {
    before = copy farm
    _ = farm.apply(event, day(0), at)
    :sorting(sorted) = event else continue

    // A pen that has no weighed move sends whole fish of each group, at their own weights.
    weighed = sorted.moves.filter(move => move.kg is not none).map(move => move.from_pen_id)
    if not sorted.moves.all(move => weighed.has(move.from_pen_id)) { continue }

    expected = expected_mg(before, sorted)

    // Each of the five moves, and each pen's rest, is rounded to the milligram.
    for pen_id in 1..=3 {
      expect (F64(farm.stock_of(pen_id).mg()) - (expected.get(pen_id) else 0.0)).abs() < 8.0
    }
  }
}

// ## Through the routes

test "after a weighed grading, the warning is for the pen that got the big fish" with scenarios {
  with_farm(() => {
    for pen_id in 2..=3 {
      expect manager().put("/pens/{pen_id}/limit", `{"limit_kg":1400}`).status() == 200
    }

    _ = record(stocking(1, 10_000, 2500))
    graded = each(
      grading([haul(1, 2, 4000, 1480), haul(1, 3, 6000, 1020)], [1]),
      grading([haul(1, 2, 2000, 740), haul(1, 3, 3000, 510)], [1]),
    )
    expect add_hand("ann").post("/entries", entry(graded)).status() == 201
    expect shown_pen(2).fish_and_kg() == (4000, 1480) and shown_pen(3).fish_and_kg() == (6000, 1020)
    expect shown_warnings(30) == [(2, 0)]
  })
}

test "the fish that weren't weighed share the rest of their pen's weight" with scenarios {
  with_farm(() => {
    _ = record(stocking(1, 10_000, 2500))
    _ = record(grading([haul(1, 2, 4000, 1480), haul(1, 3, 1000)]))
    expect shown_pen(1).fish_and_kg() == (5000, 850)
      and shown_pen(2).fish_and_kg() == (4000, 1480)
      and shown_pen(3).fish_and_kg() == (1000, 170)
  })
}

test "the fish that weren't weighed keep at least half of their mean weight" with scenarios {
  with_farm(() => {
    _ = record(stocking(1, 10_000, 2500))
    _ = record(grading([haul(1, 2, 4000, 2400)]))
    expect shown_pen(1).fish_and_kg() == (6000, 750) and shown_pen(2).fish_and_kg() == (4000, 2400)
  })
}

test "the fish that weren't weighed get at most twice their mean weight" with scenarios {
  with_farm(() => {
    _ = record(stocking(1, 10_000, 2500))
    _ = record(grading([haul(1, 2, 9000, 900)]))
    expect shown_pen(1).fish_and_kg() == (1000, 500) and shown_pen(2).fish_and_kg() == (9000, 900)
  })
}

test "a move's weight has a stocking's limits" with scenarios {
  with_farm(() => {
    _ = record(stocking(1, 10_000, 2500))
    for (fish, kg, status) in [
      (1, "51", 400),
      (1, "0", 400),
      (101, "0.001", 400),
      (10_000_000, "1000000.001", 400),
      (1, "50", 201),
      (100, "0.001", 201),
    ] {
      move = "\{\"from_pen_id\":1,\"to_pen_id\":2,\"fish\":{fish},\"kg\":{kg}}"
      expect manager().post("/entries", `{"kind":"sorting","moves":[` + move + "]}").status()
        == status
    }
  })
}

test "a weighed move shrinks to what's left of its emptied pen's estimate, unless it's counted"
    with scenarios {
  is_counted = each(false, true)
  with_farm(() => {
    _ = record(stocking(1, 1000, 400), on("2026-03-01"))
    _ = record(part_harvest(1, 990, 495), on("2026-03-02"))
    (weighed, counted) = (grading([haul(1, 2, 800, 400)], [1]), counting([(1, 2, 800, 400)], [1]))
    _ = record(if is_counted { counted } else { weighed }, on("2026-03-03"))
    expect shown_pen(2).fish_and_kg() == if is_counted { (800, 400) } else { (10, 5) }
    expect not shown_pen(2).has_uncounted_fish
  })
}
