// What a sorting has to do, for the claims to check the code against. None of this runs.
part of farm

// The number that these moves say they take from a pen.
spec fn asked_of(pen_id: Int, moves: [Move]) -> Int {
  moves.sum(move => if move.from_pen_id == pen_id { move.fish } else { 0 })
}

// The number that they say they bring to it.
spec fn sent_to(pen_id: Int, moves: [Move]) -> Int {
  moves.sum(move => if move.to_pen_id == pen_id { move.fish } else { 0 })
}

spec fn kept(before: Farm, sorting: Sorting, pen_id: Int) -> Int {
  if sorting.empties.has(pen_id) {
    0
  } else if sorting.is_counted() {
    max(before.fish_in(pen_id) - asked_of(pen_id, sorting.moves), 0)
  } else {
    before.fish_in(pen_id) - asked_of(pen_id, sorting.moves)
  }
}

// No count shows a pen to have had more fish than its estimate, or fewer.
spec fn bears_out(before: Farm, sorting: Sorting) -> Bool {
  not sorting.is_counted() or every move in sorting.moves {
    before.fish_in(move.from_pen_id)
      == asked_of(move.from_pen_id, sorting.moves) + kept(before, sorting, move.from_pen_id)
  }
}

// Each pen that fish are moved from is in use. Unless they're counted, it's either emptied or keeps
// at least one.
spec fn has_the_fish(before: Farm, sorting: Sorting) -> Bool {
  every move in sorting.moves {
    before.lots_in(move.from_pen_id).size > 0
      and (sorting.is_counted()
        or sorting.empties.has(move.from_pen_id)
        or kept(before, sorting, move.from_pen_id) > 0)
  }
}

// What the move number `at` takes from a pen that has `left` fish by then.
spec fn taken(sorting: Sorting, at: Int, left: Int) -> Int {
  Move { from_pen_id, fish, .. } = sorting.moves.get(at) else return 0
  if not sorting.empties.has(from_pen_id) { return fish }
  shares.nearest(left * fish, fish + asked_of(from_pen_id, sorting.moves[at + 1..]))
}

// The fish in a pen once the first `done` moves have been netted out.
spec fn left_in(before: Farm, sorting: Sorting, pen_id: Int, done: Int) -> Int {
  if not (0 < done <= sorting.moves.size) { return before.fish_in(pen_id) }
  left = left_in(before, sorting, pen_id, done - 1)
  if sorting.moves[done - 1].from_pen_id == pen_id {
    left - taken(sorting, done - 1, left)
  } else {
    left
  }
}

// The fish that the first `done` moves bring to a pen.
spec fn arrived(before: Farm, sorting: Sorting, pen_id: Int, done: Int) -> Int {
  if not (0 < done <= sorting.moves.size) { return 0 }
  Move { from_pen_id, to_pen_id, .. } = sorting.moves[done - 1]
  fish = taken(sorting, done - 1, left_in(before, sorting, from_pen_id, done - 1))
  arrived(before, sorting, pen_id, done - 1) + if to_pen_id == pen_id { fish } else { 0 }
}

proof fn left_is_kept(before: Farm, sorting: Sorting, pen_id: Int, done: Int) {
  require 0 <= done <= sorting.moves.size
  claim if not sorting.empties.has(pen_id) {
    left_in(before, sorting, pen_id, done)
      == before.fish_in(pen_id) - asked_of(pen_id, sorting.moves[..done])
  }

  claim if sorting.empties.has(pen_id) and asked_of(pen_id, sorting.moves[done..]) == 0 {
    left_in(before, sorting, pen_id, done) == 0
      or every move in sorting.moves[..done] { move.from_pen_id != pen_id }
  }

  if done == 0 { return }
  left_is_kept(before, sorting, pen_id, done - 1)
  last = sorting.moves[done - 1]
  left = left_in(before, sorting, pen_id, done - 1)
  prove shares.nearest(left * last.fish, last.fish) == left
}

// The group is uncounted in the pen already, or is there with no estimate left in the pen.
spec fn Farm.has_outlasted(self, group_id: Int, pen_id: Int) -> Bool {
  has_outlasted(group_id, @lots_in(pen_id))
}

// One of the first `done` moves empties a pen that has such fish, into the pen `pen_id`.
spec fn brings_uncounted(
  before: Farm,
  sorting: Sorting,
  done: Int,
  group_id: Int,
  pen_id: Int,
) -> Bool {
  any at in 0..min(done, sorting.moves.size) {
    move = sorting.moves[at]
    move.to_pen_id == pen_id
      and sorting.empties.has(move.from_pen_id)
      and before.has_outlasted(group_id, move.from_pen_id)
  }
}

// The sorting names the pen, but doesn't empty it of such fish.
spec fn keeps_uncounted(before: Farm, sorting: Sorting, group_id: Int, pen_id: Int) -> Bool {
  Event.sorting(sorting).names(pen_id)
    and not sorting.empties.has(pen_id)
    and before.has_outlasted(group_id, pen_id)
}

spec fn ends_uncounted(before: Farm, sorting: Sorting, group_id: Int, pen_id: Int) -> Bool {
  keeps_uncounted(before, sorting, group_id, pen_id)
    or (not sorting.is_counted()
      and brings_uncounted(before, sorting, sorting.moves.size, group_id, pen_id))
}

// It's like a proposal, which empties no pen and neither counts nor weighs its fish.
spec fn is_plain(sorting: Sorting) -> Bool {
  not sorting.is_counted()
    and sorting.empties.is_empty()
    and every move in sorting.moves { move.kg is none }
}

// The weight that no fish from this pen averages more than.
spec fn Farm.heaviest_in(self, pen_id: Int) -> Int {
  if @pens.get(pen_id) is some(stock) { stock.heaviest_mg() } else { 0 }
}

// The most that these moves can add to a pen's weight.
pub spec fn added_mg(before: Farm, moves: [Move], pen_id: Int) -> Int {
  moves.sum(move => if move.to_pen_id == pen_id {
    move.fish * before.heaviest_in(move.from_pen_id)
  } else {
    0
  })
}
