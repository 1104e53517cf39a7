// The routes that look ahead to pens that will be too full.
import json { Json }
import time { Date }
import server/db { Tx }
import server/http { SignedIn }
import server/verbs { Verbs }
import ./access
import ./estimates
import ./farm { Farm }
import ./growth { Days }
import ./pens { Pen }
import ./planner { Plan, TankLoad }
import ./units { Kg, to_kg, to_mg }

pub fn add_routes(edit router: http.Router<Text>) {
  router.with(http.Options { cpu: 10s }, slow => {
    slow.query("GET /warnings", list_warnings)
    slow.query("GET /proposal", propose)
  })
}

const default_days = 30

data Horizon is http.Query { days: Days = default_days }
data ProposalQuery is http.Query { days: Days = default_days, load: TankLoad = 1 }

fn load_farm(edit tx: Tx) -> (List<Pen>, Farm) {
  pens = tx.all<Pen>("select * from {access.pens()} order by id")
  farm = estimates.load(edit tx, pens.map(pen => pen.id.value))
  (pens, farm)
}

data Warning is Json {
  pen_id: Int,
  name: Text,
  kg: Kg,
  limit_kg: Kg,
  days_left: Int,
  over_limit_on: Date,
}

data Warnings is Json { items: List<Warning> }

// The most urgent come first.
fn list_warnings(_: SignedIn<Text>, edit tx: Tx, horizon: Horizon) -> Warnings {
  (pens, farm) = load_farm(edit tx)
  today = time.date(Clock.now())
  warnings = pens.filter_map(pen => {
    stock = farm.stock_of(pen.id.value)
    days_left =
      try growth.days_until_over(stock.mg(), to_mg(pen.limit_kg), stock.rate(), horizon.days)
    Warning {
      pen_id: pen.id.value,
      name: pen.name,
      kg: to_kg(stock.mg()),
      limit_kg: pen.limit_kg,
      days_left,
      over_limit_on: today.plus_days(days_left) else panic("next year is a date"),
    }
  })

  Warnings { items: warnings.sorted_by(warning => warning.days_left) }
}

fn propose(_: SignedIn<Text>, edit tx: Tx, query: ProposalQuery) -> Plan {
  (pens, farm) = load_farm(edit tx)
  limits_mg = Map.of(pens, pen => (pen.id.value, to_mg(pen.limit_kg)))
  planner.plan(farm, limits_mg, query.days, query.load)
}
