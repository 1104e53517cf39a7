// The routes for groups. A group is the fish of one stocking, wherever they've gone since, and its
// id is that of the stocking's entry.
import error
import format { Flat }
import json { Json }
import sql { Row }
import server/db { Page, Tx }
import server/http { SignedIn }
import server/owned
import server/verbs { Verbs }
import ./access
import ./corrections { Corrected }
import ./estimates
import ./history { Origin, Source, Stay }
import ./units { Kg }

pub fn add_routes(edit router: http.Router<Text>) {
  router.query("GET /groups", list_groups)
  router.with(http.Options { cpu: 10s }, slow => slow.query("GET /groups/:id", show_group))
}

pub data Group is Json, Row {
  id: Int,
  hatchery_id: Int,
  stocked_at: Moment,
  stocked: Int,
  stocked_kg: Kg,
}

pub data Stocked is Row { group: Group, pen_id: Int }

pub fn all() -> sql.Rows<Stocked> {
  """
    select id, (event ->> 'hatchery_id')::bigint as hatchery_id, at as stocked_at,
      (event ->> 'fish')::bigint as stocked, (event ->> 'kg')::numeric as stocked_kg,
      (event ->> 'pen_id')::bigint as pen_id
    from {access.entries()} where event ->> 'kind' = 'stocking' and not is_void
    """
}

// The newest come first.
fn list_groups(_: SignedIn<Text>, edit tx: Tx, paging: owned.Wanted<100>) -> Page<Group> {
  tx.page<Group>(all(), "stocked_at desc, id desc", paging.page())
}

data Arrival is Json { pen_id: Int, fish: Int, counted: Bool }
data Counts is Json { came_from: List<Arrival>, opening: Int, closing: Int }

data StayShown is Json {
  pen_id: Int,
  from: Moment,
  until: Moment?,
  died: Int,
  harvested: Int,
  estimated: Counts,
  correction: Int?,
  corrected: Counts?,
}

data GroupInFull is Json {
  group: Flat<Group>,
  died: Int,
  harvested: Int,
  is_fully_harvested: Bool,
  difference: Int?,
  history: List<StayShown>,
}

fn show_group(_: SignedIn<Text>, edit tx: Tx, id: Int) -> GroupInFull {
  Stocked { group, pen_id } = error.found(tx.find<Stocked>(all(), id))
  origin = Origin { pen_id, at: group.stocked_at, fish: group.stocked }
  stays = history.trace_stays(origin, estimates.steps_of(edit tx, id))
  is_fully_harvested = stays.all(stay => stay.is_over)
  corrected: List<Corrected> = if is_fully_harvested { corrections.correct(stays) } else { [] }
  GroupInFull {
    group: Flat(group),
    died: stays.sum(stay => stay.died),
    harvested: stays.sum(stay => stay.harvested),
    is_fully_harvested,
    difference: if is_fully_harvested { corrections.difference(stays) } else { none },
    history: List.filled_by(stays.size, at => show_stay(stays, stays[at], corrected.get(at))),
  }
}

fn show_stay(stays: [Stay], stay: Stay, corrected: Corrected?) -> StayShown {
  StayShown {
    pen_id: stay.pen_id,
    from: stay.from,
    until: if stay.is_over { stay.until } else { none },
    died: stay.died,
    harvested: stay.harvested,
    estimated: counts(stays, stay.sources, stay.opening, stay.closing),
    correction: corrected?.correction,
    corrected: corrected.map(fixed => counts(stays, fixed.sources, fixed.opening, fixed.closing)),
  }
}

fn counts(stays: [Stay], sources: [Source], opening: Int, closing: Int) -> Counts {
  came_from = sources.map(source => Arrival {
    pen_id: stays[source.stay].pen_id,
    fish: source.fish,
    counted: source.is_counted,
  })

  Counts { came_from, opening, closing }
}
