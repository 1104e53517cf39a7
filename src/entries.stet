// The routes for the farm's journal. An entry is an event, with its time and who recorded it.
import error
import format { Flat }
import json { Json }
import sql { Row }
import server/db { Page, Tx }
import server/http { Created, MaybeStaff, SignedIn }
import server/owned
import server/row
import server/row_ids { Id }
import server/verbs { Verbs }
import ./access { Entries }
import ./estimates
import ./event { Event, Stocking }

pub fn add_routes(edit router: http.Router<Text>) {
  router.read("GET /entries", list_entries)

  // A late entry has all the later ones worked out again.
  router.with(http.Options { cpu: 60s, time_limit: 5m }, slow => {
    slow.change("POST /entries", add_entry)
  })
}

data NewEntry is Json { at: Moment?, event: Flat<Event> }

data SavedEntry is Row {
  id: Id<Entries>,
  at: Moment,
  event: json.AsText<Event>,
  recorded_by: Int,
  recorded_at: Moment,
}

data Entry is Json {
  id: Id<Entries>,
  at: Moment,
  event: Flat<Event>,
  recorded_by: Int,
  recorded_at: Moment,
}

fn SavedEntry.view(self) -> Entry {
  Entry {
    id: @id,
    at: @at,
    event: Flat(@event.value),
    recorded_by: @recorded_by,
    recorded_at: @recorded_at,
  }
}

fn add_entry(user: MaybeStaff<Text>, edit tx: Tx, new: NewEntry) -> Created<Entry> {
  event = new.event.value
  entries = access.entries_to_record(user, event)
  turn = estimates.wait_for_turn(edit tx)

  // The clock is read after the wait, so that an entry with no time comes after all the others.
  now = Clock.now()
  at = new.at else now.round_down(1ms)
  check_entry(edit tx, at, event, now)
  saved = row.required(tx.execute_one<SavedEntry>("""
    insert into {entries} (at, event, pen_ids, recorded_by, recorded_at)
    values ({at}, {json.AsText(event)}, {event.pen_ids()}::bigint[],
      {access.account_id(user.caller)}, {now})
    returning *
    """))
  estimates.replay(edit tx, turn, at, saved.id.value)
  Created(saved.view())
}

fn check_entry(edit tx: Tx, at: Moment, event: Event, now: Moment) {
  if not (Moment.epoch() <= at <= now) {
    fail error.bad_request("The time has to be between 1970 and now.", code: "bad_time")
  }

  known = tx.all<Int>("select id from {access.pens()} where id = any({event.pen_ids()})")
  if event.pen_ids().first_where(pen_id => not known.has(pen_id)) is some(pen_id) {
    fail error.new(404, "There's no pen {pen_id}.", code: "no_such_pen")
  }

  :stocking(Stocking { hatchery_id, .. }) = event else return
  if tx.one<Int>("select id from {access.hatcheries()} where id = {hatchery_id}") is none {
    fail error.new(404, "There's no hatchery {hatchery_id}.", code: "no_such_hatchery")
  }
}

data Filter is http.Query { pen_id: Int? = none }

// The newest come first.
fn list_entries(_: SignedIn<Text>, filter: Filter, paging: owned.Wanted<100>) -> Page<Entry> {
  var rows = access.entries()
  if filter.pen_id is some(pen_id) { rows = rows.where("{pen_id} = any(pen_ids)") }
  page = db.page<SavedEntry>(rows, "at desc, id desc", paging.page())
  Page { items: page.items.map(entry => entry.view()), next: page.next }
}
