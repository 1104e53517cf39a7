// The routes for pens.
import error
import json { Json }
import sql { Row }
import server/db { Tx }
import server/http { Created, Staff }
import server/row_ids { Id }
import server/verbs { Verbs }
import ./access { Pens }
import ./units { Name, PositiveKg }

pub fn add_routes(edit router: http.Router<Text>) { router.change("POST /pens", add_pen) }

data NewPen is Json { name: Name, limit_kg: PositiveKg }
data Pen is Json, Row { id: Id<Pens>, name: Text, limit_kg: PositiveKg }

fn add_pen(manager: Staff<Text>, edit tx: Tx, new: NewPen) -> Created<Pen> {
  Created(
    tx.execute_one<Pen>("""
      insert into {access.pens_to_manage(manager)} (name, limit_kg)
      values ({new.name}, {new.limit_kg}) on conflict (name) do nothing returning *
      """)
      else fail error.conflict("Another pen has that name.", code: "name_taken")
  )
}
