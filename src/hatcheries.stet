// The routes for the hatcheries that fish come from.
import error
import json { Json }
import sql { Row }
import server/db { Page, Tx }
import server/http { Created, SignedIn, Staff }
import server/owned
import server/row_ids { Id }
import server/verbs { Verbs }
import ./access { Hatcheries }
import ./units { Name }

pub fn add_routes(edit router: http.Router<Text>) {
  router.change("POST /hatcheries", add_hatchery)
  router.read("GET /hatcheries", list_hatcheries)
}

data NewHatchery is Json { name: Name }
data Hatchery is Json, Row { id: Id<Hatcheries>, name: Text }

fn add_hatchery(manager: Staff<Text>, edit tx: Tx, new: NewHatchery) -> Created<Hatchery> {
  Created(
    tx.execute_one<Hatchery>("""
      insert into {access.hatcheries_to_manage(manager)} (name) values ({new.name})
      on conflict (name) do nothing returning *
      """)
      else fail error.conflict("Another hatchery has that name.", code: "name_taken")
  )
}

fn list_hatcheries(_: SignedIn<Text>, paging: owned.Wanted<100>) -> Page<Hatchery> {
  db.page<Hatchery>(access.hatcheries(), "id", paging.page())
}
