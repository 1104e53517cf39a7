// The routes that look ahead to pens that will be too full.
import json { Json }
import time { Date }
import server/db { Tx }
import server/http { SignedIn }
import server/verbs { Verbs }
import ./access
import ./estimates
import ./farm { Farm }
import ./growth { Days }
import ./pens { Pen }
import ./planner { Limits, Plan, TankLoad }
import ./units { Kg, to_kg, to_mg }

pub fn add_routes(edit router: http.Router<Text>) {
  router.with(http.Options { cpu: 10s }, slow => {
    slow.query("GET /warnings", list_warnings)
    slow.query("GET /proposal", propose)
  })
}

const default_days = 30

data Horizon is http.Query { days: Days = default_days }
data ProposalQuery is http.Query { days: Days = default_days, load: TankLoad = 1 }

fn load_farm(edit tx: Tx) -> (Map<Int, Pen>, Farm) {
  pens =
    Map.of(tx.all<Pen>("select * from {access.pens()} order by id"), pen => (pen.id.value, pen))
  farm = estimates.load(edit tx, pens.keys())
  (pens, farm)
}

fn limits_of(pens: Map<Int, Pen>) -> Limits {
  Map.of(pens.values(), pen => (pen.id.value, to_mg(pen.limit_kg)))
}

data Warning is Json {
  pen_id: Int,
  name: Text,
  kg: Kg,
  limit_kg: Kg,
  days_left: Int,
  over_limit_on: Date,
}

data Warnings is Json { items: List<Warning> }

// The most urgent come first.
fn list_warnings(_: SignedIn<Text>, edit tx: Tx, horizon: Horizon) -> Warnings {
  (pens, farm) = load_farm(edit tx)
  today = time.date(Clock.now())
  Warnings {
    items: planner.by_urgency(farm, limits_of(pens), horizon.days).map(crowded => Warning {
      pen_id: crowded.pen_id,
      name: pens[crowded.pen_id].name,
      kg: to_kg(crowded.mg),
      limit_kg: pens[crowded.pen_id].limit_kg,
      days_left: crowded.days_left,
      over_limit_on: today.plus_days(crowded.days_left) else panic("next year is a date"),
    }),
  }
}

fn propose(_: SignedIn<Text>, edit tx: Tx, query: ProposalQuery) -> Plan {
  (pens, farm) = load_farm(edit tx)
  planner.plan(farm, limits_of(pens), query.days, query.load)
}
