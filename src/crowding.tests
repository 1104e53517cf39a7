import json
import keys
import server/scenarios
import ./event { Sorting }
import ./testing/events { feed, part_harvest, stocking }
import ./testing/replies { shown_pen, shown_proposal, shown_warnings }
import ./testing/scenes { add_hand, add_pen, manager, record, with_farm }
import ./testing/seasons { Headroom, Job, PenId, SmallLoad }
import ./testing/times { on }

with scenarios, Keys, keys.KeyChecks = scenes.fake_keys()

test "a warning says when growth will take a pen over its limit" {
  with_farm(() => {
    _ = record(stocking(1, 10_000, 4000), on("2027-02-28"))
    _ = record(feed(1, 66), on("2027-02-28"))
    _ = record(stocking(2, 10_000, 5000.001))
    _ = record(stocking(3, 10_000, 1000))
    expect manager().get("/pens/1").json_at("daily_growth_percent") == "1.50"

    // 4,060 kg at 1.5% a day is 4,974 kg after 14 days, and 5,044 kg after 15.
    warnings = add_hand("ann").get("/warnings")
    expect warnings.int_at("items.size") == 2
    expect (warnings.int_at("items.0.pen_id"), warnings.int_at("items.0.days_left")) == (2, 0)
    expect warnings.text_at("items.1.over_limit_on") == "2027-03-16"
    expect manager().get("/warnings?days=14").int_at("items.size") == 1
    expect manager().get("/warnings?days=365").int_at("items.size") == 3
  })
}

test "a proposal can be recorded as it is, and that ends the warning" {
  with_farm(() => {
    for event in [stocking(2, 10_000, 4500), stocking(1, 100, 45), part_harvest(1, 100, 45)] {
      _ = record(event)
    }

    ann = add_hand("ann")
    expect ann.get("/pens/1").json_at("has_uncounted_fish") == "true"
    expect ann.get("/proposal?days=5").body == `{"moves":[],"still_crowded":[]}`
    expect ann.get("/proposal?days=100").json_at("still_crowded") == "[2]"

    moves = ann.get("/proposal").json_at("moves")
    expect moves == `[{"from_pen_id":2,"to_pen_id":3,"fish":5000}]`
    expect ann.post("/entries", `{"kind":"sorting","moves":` + moves + "}").status() == 201
    expect ann.get("/warnings").int_at("items.size") == 0
  })
}

type SomeJobs = List<Job> where it.size <= 12

test "after any jobs, recording a proposal leaves each receiver within its limit, with no warning" (
  jobs: SomeJobs,
  sampled: [PenId; 2],
  headroom: [Headroom; 5],
  days: Days,
  load: SmallLoad,
) {
  query = each("days={days}", "days={days}&load={load}")
  with_farm(() => {
    // A refused name uses up an id, so the pens' ids don't follow from their positions.
    expect manager().post("/pens", `{"name":"Pen 1","limit_kg":1}`).status() == 409
    pen_ids = [1, 2, 3, add_pen("East"), add_pen("West")]
    expect pen_ids[4] > 5

    for event in seasons.accepted(seasons.planned(jobs) + seasons.evened(sampled)) {
      _ = record(event)
    }

    var limits_kg = Map<Int, Kg>()
    for at, pen_id in pen_ids {
      limit_kg = to_kg(seasons.limit_mg(to_mg(shown_pen(pen_id).kg), headroom[at]))
      expect manager().put("/pens/{pen_id}/limit", "\{\"limit_kg\":{limit_kg}}").status() == 200
      limits_kg[pen_id] = limit_kg
    }

    crowded = shown_warnings(days).map(((pen_id, _)) => pen_id)
    proposed = json.decode<Plan>(manager().get("/proposal?{query}").body)
    if not proposed.moves.is_empty() { _ = record(:sorting(Sorting { moves: proposed.moves })) }

    still_warned = shown_warnings(days).map(((pen_id, _)) => pen_id)
    expect still_warned.all(pen_id => proposed.still_crowded.has(pen_id))
    expect proposed.still_crowded.all(pen_id => crowded.has(pen_id))
    for move in proposed.moves {
      expect crowded.has(move.from_pen_id) and not still_warned.has(move.to_pen_id)
      expect shown_pen(move.to_pen_id).kg <= limits_kg[move.to_pen_id]
    }
  })
}

// ## Tank loads

test "a move is rounded up to whole loads, unless it's whole loads already" {
  with_farm([3000, 2000], () => {
    _ = record(stocking(1, 10_000, 3200))
    for query in ["days=0", "days=0&load=1", "days=0&load=500"] {
      expect shown_proposal(query) == ([(1, 2, 4000)], [])
    }

    expect shown_proposal("days=0&load=1300") == ([(1, 2, 5200)], [])
  })
}

test "a hand asks for whole loads, and records the moves as they are" {
  with_farm([3000, 2000], () => {
    _ = record(stocking(1, 10_000, 3200))
    ann = add_hand("ann")
    reply = ann.get("/proposal?days=0&load=300")
    expect reply.body
      == `{"moves":[{"from_pen_id":1,"to_pen_id":2,"fish":4200}],"still_crowded":[]}`

    body = `{"kind":"sorting","moves":` + reply.json_at("moves") + "}"
    expect ann.post("/entries", body).status() == 201
    expect shown_pen(1).fish_and_kg() == (5800, 1856)
    expect shown_pen(2).fish_and_kg() == (4200, 1344)
  })
}

test "a move is rounded down if it would leave no fish, and left out if it then has none" {
  with_farm([3000, 10_000], () => {
    _ = record(stocking(1, 10_000, 3200))
    expect shown_proposal("days=0") == ([(1, 2, 7693)], [])
    expect shown_proposal("days=0&load=500") == ([(1, 2, 8000)], [])
    expect shown_proposal("days=0&load=5000") == ([(1, 2, 5000)], [])
    expect shown_proposal("days=0&load=10000") == ([], [1])
  })
}

test "a pen is still crowded if its move was rounded down to too few" {
  with_farm([1000, 10_000], () => {
    _ = record(stocking(1, 10_000, 3200))
    expect shown_proposal("days=0") == ([(1, 2, 9091)], [])
    expect shown_proposal("days=0&load=6000") == ([(1, 2, 6000)], [1])
  })
}

test "a later move is worked out from the rounded one before it" {
  with_farm([3000, 10_000], () => {
    _ = record(stocking(1, 10_000, 3200))
    _ = record(stocking(add_pen("S", 3000), 10_000, 3200))
    expect shown_proposal("days=0") == ([(1, 2, 7693), (3, 2, 5917)], [])
    expect shown_proposal("days=0&load=450") == ([(1, 2, 8100), (3, 2, 5850)], [])
  })
}

test "a load works with any days" {
  with_farm([3000, 3000], () => {
    _ = record(stocking(1, 10_000, 2500))
    expect shown_proposal("load=400") == ([(1, 2, 5200)], [])
    expect shown_proposal("days=7&load=400") == ([], [])
  })
}

test "a load has to be a whole number from 1 to 10,000, and only a proposal reads it" {
  with_farm([3000, 2000], () => {
    _ = record(stocking(1, 10_000, 3200))
    for load in ["0", "-1", "2.5", "many", "10001", ""] {
      expect manager().get("/proposal?days=0&load={load}").status() == 400
      expect manager().get("/warnings?load={load}").status() == 200
    }
  })
}

// ## Urgency

test "a pen at twice its limit chooses before one that's 1 kg over" {
  with_farm([3000, 3000, 4000], () => {
    for event in [stocking(1, 30_000, 3001), stocking(2, 12_000, 6000)] { _ = record(event) }
    expect shown_warnings(0) == [(2, 0), (1, 0)]
    expect shown_proposal("days=0") == ([(2, 3, 6858)], [1])
  })
}

test "pens with as many days left are listed by the part of their limit, and then as they were added" {
  with_farm([10_000, 300, 600], () => {
    for event in [stocking(1, 22_000, 11_000), stocking(2, 1200, 600), stocking(3, 2400, 1200)] {
      _ = record(event)
    }

    expect shown_warnings(30) == [(2, 0), (3, 0), (1, 0)]
  })
}

// There are so few of these that pens often tie, in their days left or in their part of the limit.
type Hundreds = Int where 1 <= it <= 4
type Tenths = Int where 7 <= it <= 12

test "no pen is listed, or chooses, before a more urgent one" (
  pens: [(Hundreds, Tenths, Bool); 5],
) {
  stocked = pens.map(((limit, full, is_gram_more)) => {
    kg = Kg.units(limit * full * 10_000 + if is_gram_more { 1 } else { 0 })
    (100 * limit, units.CountedFish(limit * full * 100), units.CountedKg(kg))
  })

  with_farm(stocked.map(((limit_kg, _, _)) => limit_kg) + [400], () => {
    for at, (_, fish, kg) in stocked { _ = record(stocking(at + 1, fish, kg)) }
    warnings = shown_warnings()
    listed = warnings.map(((pen_id, _)) => pen_id)
    ranks = warnings.map(((pen_id, days_left)) => {
      (limit_kg, _, kg) = stocked[pen_id - 1]

      // Every limit divides 1,200 kg.
      (days_left, -kg.units * (1200 / limit_kg), pen_id)
    })

    expect ranks.is_sorted()
    (moves, still_crowded) = shown_proposal("days=30")
    choosers = Set.of(moves.map(((from, _, _)) => from)).keys()
    expect choosers == listed.filter(pen_id => choosers.has(pen_id))
    expect still_crowded == listed.filter(pen_id => still_crowded.has(pen_id))
    expect choosers.first() == listed.first()
  })
}
