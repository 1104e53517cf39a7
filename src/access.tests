// What strangers and hands are refused. A manager's other routes are checked in their own tests.
import keys
import server/scenarios { anonymous }
import ./testing/events { deaths, last_harvest, part_harvest, stocking }
import ./testing/replies { shown_pen }
import ./testing/scenes { add_hand, entry, readable_paths, record, with_farm, with_token }

with scenarios, Keys, keys.KeyChecks = scenes.fake_keys()

test "a stranger can neither read nor write anything" {
  with_farm(() => {
    _ = record(stocking(1, 1000, 50))
    stranger = each(anonymous(), with_token("eve", "a token that was never issued"))
    for path in readable_paths { expect stranger.get(path).status() == 401 }

    expect stranger.post("/entries", entry(deaths(1, 1))).status() == 401
  })
}

test "a hand can't record a harvest" {
  with_farm(() => {
    _ = record(stocking(1, 1000, 50))
    ann = add_hand("ann")
    for event in [part_harvest(1, 100, 5), last_harvest(1, 0, 0)] {
      expect ann.post("/entries", entry(event)).status() == 403
    }

    expect shown_pen(1).fish == 1000
  })
}
