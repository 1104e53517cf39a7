// A plain model of growth rates, with a diary for each side that has joined a pen. A diary keeps
// every day, and is never merged with another.
import ../event { Event, Move, Sorting }
import ../farm { Farm, Posting }
import ../units { to_mg }
import ./events { counted_from }
import ./farms { brings_estimate }

// A side that has run out becomes uncounted once a sorting names its pen.
pub type Standing = estimated | run_out | uncounted

pub data Side {
  stocked_on: Int,
  standing: Standing = :estimated,
  gains: Map<Int, Int> = Map(),    // In millionths, for each day that it was fed with an estimate.
  days_without: Set<Int> = Set(),  // On these it was without an estimate, if only for a while.
  held: Int = 0,                   // Its rate without the latest fed day.
}

fn Side.rate(self) -> Int {
  last = @gains.keys().max() else return 10_000
  var days = List<Int>()
  for day in @stocked_on..=last {
    if @gains.has(day) or not @days_without.has(day) { days.push(day) }
  }

  window = days.last_items(14)
  min(window.sum(day => @gains.get(day) else 0) / window.size, 100_000)
}

pub data Diaries { pens: Map<Int, List<Side>> = Map() }

fn Diaries.sides_in(self, pen_id: Int) -> List<Side> { @pens.get(pen_id) else [] }

// Sides with no estimate only count where none has one.
pub fn Diaries.rate_in(self, pen_id: Int) -> Int? {
  sides = @sides_in(pen_id)
  estimated = sides.filter(side => side.standing is :estimated)
  (if estimated.is_empty() { sides } else { estimated })
    .map(side => max(side.rate(), side.held))
    .max()
}

fn Diaries.add(edit self, pen_id: Int, side: Side) {
  @pens.get_or_insert(pen_id, []).push_unique(side)
}

fn Diaries.feed(edit self, pen_id: Int, day: Int, millionths: Int) {
  is_new_day =
    not @sides_in(pen_id).any(side => side.standing is :estimated and side.gains.has(day))
  for edit side in @pens[pen_id] {
    if side.standing is not :estimated { continue }
    if is_new_day { side.held = 0 }
    if not side.gains.has(day) { side.held = max(side.held, side.rate()) }
    side.gains.get_or_insert(day, 0) += millionths
  }
}

fn standing_as(standing: Standing, sides: [Side]) -> List<Side> {
  sides.map(side => Side { ..side, standing })
}

// The sides that a move takes with it.
fn Diaries.sent(
  self,
  before: Farm,
  sorted: Sorting,
  move: Move,
  postings: [Posting],
) -> List<Side> {
  from = move.from_pen_id
  estimate = before.stock_of(from).fish()
  own = @sides_in(from).filter(side => side.standing is not :uncounted)
  uncounted = @sides_in(from).filter(side => side.standing is :uncounted)
  if sorted.is_counted() {
    return standing_as(
      :estimated,
      if counted_from(from, sorted) > estimate { own + uncounted } else { own },
    )
  }

  if not sorted.empties.has(from) { return own }
  if estimate == 0 { return standing_as(:uncounted, own + uncounted) }

  // An emptied pen's moves are scaled to its estimate, so one may bring none of it.
  has_fish = brings_estimate(move, postings)
  standing_as(if has_fish { :estimated } else { :run_out }, own) + uncounted
}

fn Diaries.sort(edit self, before: Farm, sorted: Sorting, postings: [Posting]) {
  arrivals = sorted.moves.map(move => (move.to_pen_id, @sent(before, sorted, move, postings)))
  for pen_id in Event.sorting(sorted).pen_ids() {
    if sorted.empties.has(pen_id) {
      @pens[pen_id] = []
    } else if before.stock_of(pen_id).fish() <= counted_from(pen_id, sorted) {
      @pens[pen_id] = standing_as(:uncounted, @sides_in(pen_id))
    }
  }

  for (pen_id, sides) in arrivals {
    for side in sides { @add(pen_id, side) }
  }
}

pub fn Diaries.follow(edit self, before: Farm, event: Event, day: Int, postings: [Posting]) {
  match event {
    :stocking(new) => {
      if before.stock_of(new.pen_id).fish() == 0 { @pens[new.pen_id] = [] }
      @add(new.pen_id, Side { stocked_on: day })
    }
    :feed(fed) => {
      mg = before.stock_of(fed.pen_id).mg()
      if mg > 0 {
        @feed(fed.pen_id, day, to_mg(fed.kg) * 10 / 11 * 1_000_000 / mg)
      }
    }
    :harvest(taken) => if taken.empties_pen { @pens[taken.pen_id] = [] }
    :sorting(sorted) => @sort(before, sorted, postings)
    :deaths(_) | :sample(_) => {}
  }
}

// A pen's sides run out with its estimate, and end if it gets another before they're uncounted.
pub fn Diaries.settle(edit self, farm: Farm) {
  for pen_id in @pens.keys() {
    edit sides = @pens[pen_id]
    if farm.stock_of(pen_id).fish() > 0 {
      sides.retain(side => side.standing is not :run_out)
    } else {
      for edit side in sides {
        if side.standing is :estimated { side.standing = :run_out }
      }
    }
  }
}

pub fn Diaries.note_who_has_no_estimate(edit self, day: Int) {
  for pen_id in @pens.keys() {
    for edit side in @pens[pen_id] {
      if side.standing is not :estimated { side.days_without.add(day) }
    }
  }
}
