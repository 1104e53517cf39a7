// Applies events to a farm's estimates, with no server.
import ../event { Event, Move, Stocking }
import ../farm { Farm, Posting }
import ../history { Origin, Stay, Step }
import ../units { to_kg }
import ./times { day }

// Returns the farm as the event would leave it, and the event's postings, or fails with its
// refusal. That's tried on a copy, since a refusal can leave a farm half changed.
pub fn tried(farm: Farm, event: Event, at: Moment, entry_id: Int) -> (Farm, List<Posting>) {
  var after = copy farm
  postings = after.apply(event, at, entry_id)
  (after, postings)
}

// A group's id is the position of its stocking, from 1.
pub fn farm_after(events: [Event]) -> Farm {
  var farm = Farm {}
  for at, event in events { _ = farm.apply(event, day(0), at + 1) }
  farm
}

// Each event comes with the number of its day. There are no stays if that id isn't a stocking's.
pub fn stays_after(group_id: Int, events: [(Int, Event)]) -> List<Stay> {
  (first_day, first) = events[group_id - 1]
  :stocking(Stocking { pen_id, fish, .. }) = first else return []
  var farm = Farm {}, steps = List<Step>()
  for index, (number, event) in events {
    at = day(number)
    postings = farm.apply(event, at, index + 1).filter(posting => posting.group_id == group_id)
    steps.push(Step { at, postings })
  }

  history.trace_stays(Origin { pen_id, at: day(first_day), fish }, steps)
}

// The postings are those of the move's sorting.
pub fn brings_estimate(move: Move, postings: [Posting]) -> Bool {
  postings.any(posting => {
    (posting.pen_id, posting.to_pen_id) == (move.from_pen_id, move.to_pen_id) and posting.fish > 0
  })
}

pub fn fish_and_kg(farm: Farm, pen_id: Int) -> (Int, Int) {
  (farm.stock_of(pen_id).fish(), farm.stock_of(pen_id).mg() / 1_000_000)
}

pub fn fish_by_group(farm: Farm, pen_id: Int) -> List<(Int, Int)> {
  farm.stock_of(pen_id).lots.map(lot => (lot.group_id, Int(lot.fish)))
}

pub fn grams_by_group(farm: Farm, pen_id: Int) -> List<Int> {
  farm.stock_of(pen_id).lots.map(lot => to_kg(lot.mg).units)
}
