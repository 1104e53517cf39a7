// The routes for the farm's journal. An entry is an event, with its time and who recorded it.
import error
import format { Flat }
import json { Json }
import sql { Row }
import server/db { Page, Tx }
import server/http { Created, MaybeStaff, SignedIn, Staff }
import server/owned
import server/row
import server/row_ids { Id }
import server/verbs { Verbs }
import ./access { Entries }
import ./estimates { Turn }
import ./event { Event, Stocking }
import ./queueing

pub fn add_routes(edit router: http.Router<Text>) {
  router.read("GET /entries", list_entries)
  router.query("GET /entries/:id", show_entry)

  // A late or a changed entry has all the later ones worked out again.
  router.with(http.Options { cpu: 60s, time_limit: 5m }, slow => {
    queueing.change(edit slow, "POST /entries", add_entry)
    queueing.change(edit slow, "PUT /entries/:id", amend_entry)
    queueing.change(edit slow, "POST /entries/:id/void", void_entry)
  })
}

data NewEntry is Json { at: Moment?, event: Flat<Event> }

data SavedEntry is Row {
  id: Id<Entries>,
  at: Moment,
  event: json.AsText<Event>,
  is_void: Bool,
  revisions: Int,
  recorded_by: Int,
  recorded_at: Moment,
}

data Entry is Json {
  id: Id<Entries>,
  at: Moment,
  event: Flat<Event>,
  is_void: Bool,
  revisions: Int,
  recorded_by: Int,
  recorded_at: Moment,
}

fn SavedEntry.view(self) -> Entry {
  Entry {
    id: @id,
    at: @at,
    event: Flat(@event.value),
    is_void: @is_void,
    revisions: @revisions,
    recorded_by: @recorded_by,
    recorded_at: @recorded_at,
  }
}

fn add_entry(user: MaybeStaff<Text>, edit tx: Tx, new: NewEntry) -> Created<Entry> {
  // The estimates are worked out again, from the entry's own time if it's late.
  claim if succeeds {
    any estimates.replay(_, _, since, _) returned _ { new.at is none or new.at == some(since) }
  }

  event = new.event.value
  entries = access.entries_to_record(user, event)
  turn = estimates.wait_for_turn(edit tx)

  // The clock is read after the wait, so that an entry with no time comes after all the others.
  now = Clock.now()
  at = new.at else now.round_down(1ms)
  check_entry(edit tx, at, event, now)
  saved = row.required(tx.execute_one<SavedEntry>("""
    insert into {entries} (at, event, pen_ids, recorded_by, recorded_at)
    values ({at}, {json.AsText(event)}, {event.pen_ids()}::bigint[],
      {access.account_id(user.caller.id)}, {now})
    returning *
    """))
  estimates.replay(edit tx, turn, at, saved.id.value)
  Created(saved.view())
}

type Reason = Text where 1 <= it.char_count() <= 1000

data Amendment is Json { reason: Reason, at: Moment?, event: Flat<Event> }

// Puts right a slip in an entry, or brings back one that was voided. It keeps its id, and its time
// unless the amendment gives another.
fn amend_entry(manager: Staff<Text>, edit tx: Tx, id: Int, new: Amendment) -> Entry {
  turn = estimates.wait_for_turn(edit tx)
  before = error.found(tx.find<SavedEntry>(access.entries(), id))
  at = new.at else before.at
  check_entry(edit tx, at, new.event.value, Clock.now())
  after = SavedEntry { ..copy before, at, event: json.AsText(new.event.value), is_void: false }
  revise(edit tx, turn, manager, before, after, new.reason)
}

data Voiding is Json { reason: Reason }

// A void entry stays in the journal, but counts for nothing.
fn void_entry(manager: Staff<Text>, edit tx: Tx, id: Int, voiding: Voiding) -> Entry {
  turn = estimates.wait_for_turn(edit tx)
  before = error.found(tx.find<SavedEntry>(access.entries(), id))
  if before.is_void {
    fail error.conflict("That entry is void already.", code: "already_void")
  }

  revise(
    edit tx,
    turn,
    manager,
    before,
    SavedEntry { ..copy before, is_void: true },
    voiding.reason,
  )
}

// The database refuses any change to an entry that doesn't keep what it said before.
fn revise(
  edit tx: Tx,
  turn: Turn,
  manager: Staff<Text>,
  before: SavedEntry,
  after: SavedEntry,
  reason: Reason,
) -> Entry {
  // The estimates are worked out again from both where the entry was and where it now is.
  claim if succeeds {
    any estimates.replay(_, _, since, _) returned _ { since <= before.at and since <= after.at }
  }

  tx.execute("""
    insert into {access.revisions_to_add(manager)}
      (entry_id, number, at, event, is_void, reason, changed_by, changed_at)
    values ({before.id}, {before.revisions + 1}, {before.at}, {before.event}, {before.is_void},
      {reason}, {access.account_id(manager.id)}, {Clock.now()})
    """)
  saved = row.required(tx.execute_one<SavedEntry>("""
    update {access.entries_to_amend(manager)}
    set at = {after.at}, event = {after.event}, pen_ids = {after.event.value.pen_ids()}::bigint[],
      is_void = {after.is_void}, revisions = revisions + 1
    where id = {before.id} returning *
    """))
  estimates.replay(edit tx, turn, min(before.at, after.at), before.id.value)
  saved.view()
}

fn check_entry(edit tx: Tx, at: Moment, event: Event, now: Moment) {
  if not (Moment.epoch() <= at <= now) {
    fail error.bad_request("The time has to be between 1970 and now.", code: "bad_time")
  }

  known = tx.all<Int>("select id from {access.pens()} where id = any({event.pen_ids()})")
  if event.pen_ids().first_where(pen_id => not known.has(pen_id)) is some(pen_id) {
    fail error.new(404, "There's no pen {pen_id}.", code: "no_such_pen")
  }

  :stocking(Stocking { hatchery_id, .. }) = event else return
  if tx.one<Int>("select id from {access.hatcheries()} where id = {hatchery_id}") is none {
    fail error.new(404, "There's no hatchery {hatchery_id}.", code: "no_such_hatchery")
  }
}

data Filter is http.Query { pen_id: Int? = none }

// The newest come first.
fn list_entries(_: SignedIn<Text>, filter: Filter, paging: owned.Wanted<100>) -> Page<Entry> {
  var rows = access.entries()
  if filter.pen_id is some(pen_id) { rows = rows.where("{pen_id} = any(pen_ids)") }
  page = db.page<SavedEntry>(rows, "at desc, id desc", paging.page())
  Page { items: page.items.map(entry => entry.view()), next: page.next }
}

// What an entry said until a manager changed it.
data Revision is Json, Row {
  at: Moment,
  event: json.AsText<Event>,
  is_void: Bool,
  reason: Text,
  changed_by: Int,
  changed_at: Moment,
}

data EntryInFull is Json { entry: Flat<Entry>, earlier: List<Revision> }

fn show_entry(_: SignedIn<Text>, edit tx: Tx, id: Int) -> EntryInFull {
  EntryInFull {
    entry: Flat(error.found(tx.find<SavedEntry>(access.entries(), id)).view()),
    earlier: tx.all<Revision>(
      "select * from {access.revisions()} where entry_id = {id} order by number"
    ),
  }
}
