// The routes for pens.
import error
import format { Flat }
import json { Json }
import sql { Row }
import server/db { Page, Tx }
import server/http { Created, SignedIn, Staff }
import server/owned
import server/row_ids { Id }
import server/verbs { Verbs }
import ./access { Pens }
import ./estimates
import ./stock { Stock }
import ./units { Grams, Kg, Name, Percent, PositiveKg, to_kg }

pub fn add_routes(edit router: http.Router<Text>) {
  router.change("POST /pens", add_pen)
  router.change("PUT /pens/:id/limit", set_limit)
  router.query("GET /pens", list_pens)
  router.query("GET /pens/:id", show_pen)
}

data NewPen is Json { name: Name, limit_kg: PositiveKg }
pub data Pen is Json, Row { id: Id<Pens>, name: Text, limit_kg: PositiveKg }

fn add_pen(manager: Staff<Text>, edit tx: Tx, new: NewPen) -> Created<Pen> {
  Created(
    tx.execute_one<Pen>("""
      insert into {access.pens_to_manage(manager)} (name, limit_kg)
      values ({new.name}, {new.limit_kg}) on conflict (name) do nothing returning *
      """)
      else fail error.conflict("Another pen has that name.", code: "name_taken")
  )
}

data NewLimit is Json { limit_kg: PositiveKg }

// A pen carries less when the water is warm or low.
fn set_limit(manager: Staff<Text>, edit tx: Tx, id: Int, new: NewLimit) -> Pen {
  error.found(tx.execute_one<Pen>("""
    update {access.pens_to_manage(manager)} set limit_kg = {new.limit_kg} where id = {id}
    returning *
    """))
}

data GroupInPen is Json { group_id: Int, fish: Int, kg: Kg }

data Estimate is Json {
  pen: Flat<Pen>,
  fish: Int,
  kg: Kg,
  mean_grams: Grams?,
  daily_growth_percent: Percent?,
  has_uncounted_fish: Bool,
  groups: List<GroupInPen>,
}

fn estimate(pen: Pen, stock: Stock) -> Estimate {
  Estimate {
    pen: Flat(pen),
    fish: stock.fish(),
    kg: to_kg(stock.mg()),
    mean_grams: stock.mean_mg().map(mg => Grams.units(mg)),
    daily_growth_percent: if stock.is_empty() { none } else { Percent.units(stock.rate() / 100) },
    has_uncounted_fish: stock.has_uncounted_fish(),
    groups: stock.lots.map(lot => GroupInPen {
      group_id: lot.group_id,
      fish: lot.fish,
      kg: to_kg(lot.mg),
    }),
  }
}

fn list_pens(_: SignedIn<Text>, edit tx: Tx, paging: owned.Wanted<100>) -> Page<Estimate> {
  page = tx.page<Pen>(access.pens(), "id", paging.page())
  farm = estimates.load(edit tx, page.items.map(pen => pen.id.value))
  Page { items: page.items.map(pen => estimate(pen, farm.stock_of(pen.id.value))), next: page.next }
}

fn show_pen(_: SignedIn<Text>, edit tx: Tx, id: Int) -> Estimate {
  pen = error.found(tx.find<Pen>(access.pens(), id))
  estimate(pen, estimates.load(edit tx, [id]).stock_of(id))
}
