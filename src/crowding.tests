import json
import keys
import server/scenarios
import ./event { Sorting }
import ./scenes { add_pen, manager, record, with_two_hatcheries }
import ./seasons { Headroom, Job, PenId }

with scenarios, Keys, keys.KeyChecks = scenes.fake_keys()

type SomeJobs = List<Job> where it.size <= 12

fn kg_in(pen_id: Int) -> Kg {
  json.decode<Kg>(manager().get("/pens/{pen_id}").json_at("kg"))
}

fn warned_pens(days: Days) -> List<Int> {
  warnings = manager().get("/warnings?days={days}")
  List.filled_by(warnings.int_at("items.size"), at => warnings.int_at("items.{at}.pen_id"))
}

test "after any jobs, recording a proposal leaves each receiver within its limit, with no warning" (
  jobs: SomeJobs,
  sampled: [PenId; 2],
  headroom: [Headroom; 5],
  days: Days,
) {
  with_two_hatcheries(() => {
    // A refused name uses up an id, so the pens' ids don't follow from their positions.
    expect manager().post("/pens", `{"name":"North","limit_kg":1}`).status() == 409
    pen_ids = [1, 2, 3, add_pen("East"), add_pen("West")]
    expect pen_ids[4] > 5

    for event in seasons.accepted(seasons.planned(jobs) + seasons.evened(sampled)) {
      _ = record(event)
    }

    var limits_kg = Map<Int, Kg>()
    for at, pen_id in pen_ids {
      limit_kg = to_kg(seasons.limit_mg(to_mg(kg_in(pen_id)), headroom[at]))
      expect manager().put("/pens/{pen_id}/limit", "\{\"limit_kg\":{limit_kg}}").status() == 200
      limits_kg[pen_id] = limit_kg
    }

    crowded = warned_pens(days)
    proposed = json.decode<Plan>(manager().get("/proposal?days={days}").body)
    if not proposed.moves.is_empty() { _ = record(:sorting(Sorting { moves: proposed.moves })) }

    still_warned = warned_pens(days)
    expect still_warned.all(pen_id => proposed.still_crowded.has(pen_id))
    expect proposed.still_crowded.all(pen_id => crowded.has(pen_id))
    for move in proposed.moves {
      expect crowded.has(move.from_pen_id) and not still_warned.has(move.to_pen_id)
      expect kg_in(move.to_pen_id) <= limits_kg[move.to_pen_id]
    }
  })
}
