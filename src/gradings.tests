// What the routes show of sortings that were weighed or counted.
import json
import keys
import server/scenarios
import ./events { grading, haul, stocking }
import ./scenes { add_hand, entry, manager, record, with_two_hatcheries }
import ./units { Kg }

with scenarios, Keys, keys.KeyChecks = scenes.fake_keys()

fn shown(pen_id: Int) -> (Int, Kg) {
  pen = manager().get("/pens/{pen_id}")
  (pen.int_at("fish"), json.decode<Kg>(pen.json_at("kg")))
}

test "after a weighed grading, the warning is for the pen that got the big fish" {
  with_two_hatcheries(() => {
    for pen_id in 2..=3 {
      expect manager().put("/pens/{pen_id}/limit", `{"limit_kg":1400}`).status() == 200
    }

    _ = record(stocking(1, 10_000, 2500))
    graded = each(
      grading([haul(1, 2, 4000, 1480), haul(1, 3, 6000, 1020)], [1]),
      grading([haul(1, 2, 2000, 740), haul(1, 3, 3000, 510)], [1]),
    )
    expect add_hand("ann").post("/entries", entry(graded)).status() == 201
    expect shown(2) == (4000, 1480) and shown(3) == (6000, 1020)

    warnings = manager().get("/warnings?days=30")
    expect warnings.int_at("items.size") == 1
    expect (warnings.int_at("items.0.pen_id"), warnings.int_at("items.0.days_left")) == (2, 0)
  })
}

test "the fish that weren't weighed share the rest of their pen's weight" {
  with_two_hatcheries(() => {
    _ = record(stocking(1, 10_000, 2500))
    _ = record(grading([haul(1, 2, 4000, 1480), haul(1, 3, 1000)]))
    expect shown(1) == (5000, 850) and shown(2) == (4000, 1480) and shown(3) == (1000, 170)
  })
}

test "the fish that weren't weighed keep at least half of their mean weight" {
  with_two_hatcheries(() => {
    _ = record(stocking(1, 10_000, 2500))
    _ = record(grading([haul(1, 2, 4000, 2400)]))
    expect shown(1) == (6000, 750) and shown(2) == (4000, 2400)
  })
}

test "the fish that weren't weighed get at most twice their mean weight" {
  with_two_hatcheries(() => {
    _ = record(stocking(1, 10_000, 2500))
    _ = record(grading([haul(1, 2, 9000, 900)]))
    expect shown(1) == (1000, 500) and shown(2) == (9000, 900)
  })
}

test "a move's weight has a stocking's limits" {
  with_two_hatcheries(() => {
    _ = record(stocking(1, 10_000, 2500))
    for (fish, kg, status) in [
      (1, "51", 400),
      (1, "0", 400),
      (101, "0.001", 400),
      (10_000_000, "1000000.001", 400),
      (1, "50", 201),
      (100, "0.001", 201),
    ] {
      move = "\{\"from_pen_id\":1,\"to_pen_id\":2,\"fish\":{fish},\"kg\":{kg}}"
      expect manager().post("/entries", `{"kind":"sorting","moves":[` + move + "]}").status()
        == status
    }
  })
}
