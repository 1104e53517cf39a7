// Keeps the estimates in the database. They're worked out from the entries, and can be thrown away
// and worked out again: each entry leaves its postings, and the state of each pen that it touched.
import error
import json
import sql { Row }
import server/db { Tx }
import server/row
import ./access
import ./event { Event }
import ./farm { Farm, Posting, Refusal }
import ./history { Step }
import ./stock { Stock }

// Shows that no other transaction can change the entries or the estimates until this one ends.
pub check Turn {}

// Every write to the entries waits here before it reads anything, so they happen one at a time.
pub fn wait_for_turn(edit tx: Tx) -> Turn {
  _ = row.required(tx.one<Int>("select id from {access.farm_lock()} for update"))
  Turn {}
}

data PenState is Row { pen_id: Int, at: Moment, entry_id: Int, stock: json.AsText<Stock> }
data SavedPosting is Row { at: Moment, entry_id: Int, posting: Posting }
data Recorded is Row { id: Int, at: Moment, event: json.AsText<Event> }

// These pens, as their latest entries left them.
pub fn load(edit tx: Tx, pen_ids: [Int]) -> Farm {
  states = tx.all<PenState>("""
    select latest.* from unnest({pen_ids}::bigint[]) as wanted (id), lateral (
      select * from {access.pen_states()} where pen_id = wanted.id
      order by at desc, entry_id desc limit 1) latest
    """)
  Farm { pens: Map.of(states, state => (state.pen_id, state.stock.value.without_stale_rates())) }
}

// What each entry did to the group's count, in order of time.
pub fn steps_of(edit tx: Tx, group_id: Int) -> List<Step> {
  rows = tx.all<SavedPosting>("""
    select * from {access.postings()} where group_id = {group_id} and kind <> 'fed'
    order by at, entry_id, pen_id, to_pen_id, fish
    """)
  rows.chunks_by(saved => saved.entry_id).map(same_entry => Step {
    at: same_entry[0].at,
    postings: same_entry.map(saved => saved.posting),
  })
}

pub const batch_size = 100

// Works out the estimates again from `since` on, now that the entry `changed_id` has changed. Fails
// with 409 if that entry or a later one no longer makes sense.
pub fn replay(edit tx: Tx, _: Turn, since: Moment, changed_id: Int) {
  // A load has to step over every state that's been deleted, so it mustn't be repeated.
  claim load.calls.size <= 1

  tx.execute("delete from {access.pen_states_to_replay()} where at >= {since}")
  tx.execute("delete from {access.postings_to_replay()} where at >= {since}")

  pen_ids = tx.all<Int>("""
    select distinct unnest(pen_ids) from {access.entries()} where at >= {since} and not is_void
    """)
  var farm = load(edit tx, pen_ids), done_at = since, done_id = 0
  loop {
    batch = tx.all<Recorded>("""
      select id, at, event from {access.entries()}
      where (at, id) > ({done_at}, {done_id}) and not is_void order by at, id limit {batch_size}
      """)
    last = batch.last() else return
    apply_batch(edit tx, edit farm, batch, changed_id)
    if batch.size < batch_size { return }
    done_at = last.at
    done_id = last.id
  }
}

fn apply_batch(edit tx: Tx, edit farm: Farm, batch: [Recorded], changed_id: Int) {
  var states = List<PenState>(), postings = List<SavedPosting>()
  for Recorded { id, at, event } in batch {
    applied = farm.apply(event.value, at, id) catch refusal {
      fail explain(refusal, id, changed_id)
    }

    postings += applied.map(posting => SavedPosting { at, entry_id: id, posting })
    for pen_id in event.value.pen_ids() {
      states.push(PenState { pen_id, at, entry_id: id, stock: json.AsText(farm.stock_of(pen_id)) })
    }
  }

  _ = tx.insert_all(access.pen_states_to_replay(), states)
  _ = tx.insert_all(access.postings_to_replay(), postings)
}

fn explain(refusal: Refusal, entry_id: Int, changed_id: Int) -> error.Error {
  own: (error.Sentence, error.Sentence) = match refusal {
    :pen_is_empty(pen_id) => ("pen_is_empty", "Pen {pen_id} has no fish at that time.")
    :too_few_fish(pen_id) =>
      ("too_few_fish", "That would leave no fish in pen {pen_id}, which isn't listed in empties.")
    :too_many_groups(pen_id) => ("too_many_groups", "Pen {pen_id} would hold too many groups.")
    :too_heavy(pen_id) => ("too_heavy", "Pen {pen_id} would be too heavy for the service to hold.")
  }

  (code, reason) = own
  if entry_id == changed_id { return error.conflict(reason, code) }
  error.conflict("That would break entry {entry_id}. {reason}", code: "breaks_entry")
}
