// Takes fish out of their pens for a counted sorting.
part of farm

fn Farm.count_out(edit self, sorting: Sorting, sorted_at: Moment, entry_id: Int) -> List<Transfer> {
  require sorting.is_counted()
  claim succeeds == has_the_fish(old self, sorting)
  claim if succeeds { @is_midway(result, old self, sorting) }
  claim every pen_id: Int {
    Event.sorting(sorting).names(pen_id) or identical(@pens.get(pen_id), (old @pens).get(pen_id))
  }

  var transfers = List<Transfer>()
  by_pen = sorting.moves.group_by(move => move.from_pen_id)
  for pen_id, moves in by_pen {
    invariant every other: Int {
      if by_pen.has(other) and not _rest.has(other) {
        (old self).lots_in(other).size > 0 and @fish_in(other) == kept(old self, sorting, other)
      } else {
        identical(@pens.get(other), (old @pens).get(other))
      }
    }

    invariant every transfer in transfers { Event.sorting(sorting).names(transfer.to_pen_id) }
    invariant every to: Int {
      fish_bound_for(to, transfers)
        == sorting.moves.sum(move => if move.to_pen_id == to and not _rest.has(move.from_pen_id) {
          move.fish
        } else {
          0
        })
    }

    invariant every group_id: Int {
      if bears_out(old self, sorting) {
        @total(group_id) + carried(group_id, transfers) == (old self).total(group_id)
      }
    }

    invariant every group_id: Int {
      every other: Int {
        if keeps_uncounted(old self, sorting, group_id, other) { @has_outlasted(group_id, other) }
      }
    }

    prove moves == sorting.moves.filter(move => move.from_pen_id == pen_id)
    prove moves.sum(move => move.fish) == asked_of(pen_id, sorting.moves)
    prove sorting.moves.has(moves[0]) and moves[0].from_pen_id == pen_id
    if @stock_of(pen_id).is_empty() { fail Refusal.pen_is_empty(pen_id) }
    transfers += count_transfers(edit @pen(pen_id), moves, sorting.empties.has(pen_id), sorted_at)
  }

  prove every pen_id: Int { @fish_in(pen_id) == kept(old self, sorting, pen_id) }
  prove every pen_id: Int {
    fish_bound_for(pen_id, transfers) == sent_to(pen_id, sorting.moves)
  }

  // This comes last, since a count may be what uses up an estimate.
  @mark_uncounted(Event.sorting(sorting).pen_ids(), sorted_at, entry_id)
  transfers
}

// Each move has its own weight, so until it's weighed, only its groups' proportions matter. They're
// parts of this, which is large enough for rounding not to show.
const nominal_mg = 1_000_000_000_000_000

// Draws all of a pen's moves as one harvest, and gives each the same mix of that.
fn count_transfers(
  edit source: Stock,
  moves: [Move],
  is_emptied: Bool,
  sorted_at: Moment,
) -> List<Transfer> {
  require not source.is_empty(), not moves.is_empty()
  claim result.size == moves.size
  claim every at, transfer in result {
    transfer.to_pen_id == moves[at].to_pen_id and total_fish(transfer.lots) == moves[at].fish
  }

  claim every pen_id: Int { fish_bound_for(pen_id, result) == sent_to(pen_id, moves) }

  spec asked = moves.sum(move => move.fish)
  spec left = total_fish((old source).lots) - asked
  claim total_fish(source.lots) == if is_emptied { 0 } else { max(left, 0) }
  claim every group_id: Int {
    if left == total_fish(source.lots) {
      fish_of(group_id, source.lots) + carried(group_id, result)
        == fish_of(group_id, (old source).lots)
    }
  }

  claim every group_id: Int {
    if not is_emptied and has_outlasted(group_id, (old source).lots) {
      has_outlasted(group_id, source.lots)
    }
  }

  before = copy source
  sizes = moves.map(move => Size(move.fish))
  drawn = source.draw(sizes.sum(), sorted_at)
  if is_emptied { _ = source.draw_all() }

  // If the count bears out the estimate, emptying the pen has dropped no fish.
  prove every group_id: Int {
    if left == total_fish(source.lots) {
      fish_of(group_id, source.lots) + fish_of(group_id, drawn) == fish_of(group_id, before.lots)
    }
  }

  weights = share_weight(Amount { fish: sizes.sum(), mg: nominal_mg }, before.lots, drawn)
  hands = shares.deal(drawn.map(lot => lot.fish), sizes)
  growth = before.growth_of_count(sizes.sum(), sorted_at)
  transfers = List.filled_by(moves.size, at => {
    lots = only_with_estimate(part_of(drawn, weights, hands[at]))
    Transfer { ..Transfer(moves[at], before), lots, growth }
  })

  prove every group_id: Int { carried(group_id, transfers) == fish_of(group_id, drawn) } by {
    prove every at, transfer in transfers {
      fish_of(group_id, transfer.lots) == in_hand(group_id, drawn, hands[at])
    }

    prove carried(group_id, transfers) == hands.sum(hand => in_hand(group_id, drawn, hand))
    hands_add_up(group_id, drawn, hands)
  }

  transfers
}

// A group's fish among these `counts` of each lot.
spec fn in_hand(group_id: Int, lots: [Lot], counts: [Size]) -> Int {
  last = lots.last() else return 0
  in_hand(group_id, lots[..lots.size - 1], counts)
    + if last.group_id == group_id { counts.get(lots.size - 1) else 0 } else { 0 }
}

proof fn hands_add_up(group_id: Int, lots: [Lot], hands: [List<Size>]) {
  require every at, lot in lots { hands.sum(hand => hand.get(at) else 0) == lot.fish }
  claim hands.sum(hand => in_hand(group_id, lots, hand)) == fish_of(group_id, lots)

  if not lots.is_empty() { hands_add_up(group_id, lots[..lots.size - 1], hands) }
}

// These `counts` of the drawn fish, whose groups weigh `weights` in all.
fn part_of(drawn: [Lot], weights: [Size], counts: [Size]) -> List<Lot> {
  require counts.size == drawn.size
  claim result.size == drawn.size and total_fish(result) == counts.sum()
  claim every group_id: Int {
    fish_of(group_id, result) == in_hand(group_id, drawn, counts)
  }

  var parts = List<Lot>()
  for at, fish in counts {
    mg = if fish == 0 { 0 } else { Size(i128(weights[at]) * fish / drawn[at].fish) }
    parts.push(Lot { ..drawn[at], fish, mg })
  }

  parts
}

// A posting for each group in the pens that a counted sorting is about to empty.
fn Farm.emptied_by(self, sorting: Sorting) -> List<Posting> {
  claim every posting in result { posting.kind is :emptied }

  if not sorting.is_counted() { return [] }
  Set.of(sorting.empties).keys().flat_map(pen_id => {
    @stock_of(pen_id).lots.map(lot => Posting { kind: :emptied, group_id: lot.group_id, pen_id })
  })
}
