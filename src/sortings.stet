// Moves fish between pens.
part of farm

// The fish of one move, once they've left their pen and before they've arrived.
data Transfer {
  from_pen_id: Int,
  to_pen_id: Int,
  lots: List<Lot>,
  growth: Growth,
  uncounted_growth: Growth?,
  is_shared: Bool,
  weighed: Amount?,
}

// A transfer of no fish yet, which grows as the fish in `source` do.
fn Transfer.new(move: Move, source: Stock) -> Transfer {
  Transfer {
    from_pen_id: move.from_pen_id,
    to_pen_id: move.to_pen_id,
    lots: [],
    growth: source.growth,
    uncounted_growth: source.uncounted_growth,
    is_shared: source.lots.size > 1,
    weighed: weight_of(move),
  }
}

spec fn carried(group_id: Int, transfers: [Transfer]) -> Int {
  transfers.sum(transfer => fish_of(group_id, transfer.lots))
}

spec fn fish_bound_for(pen_id: Int, transfers: [Transfer]) -> Int {
  transfers.sum(transfer => if transfer.to_pen_id == pen_id {
    total_fish(transfer.lots)
  } else {
    0
  })
}

spec fn mg_bound_for(pen_id: Int, transfers: [Transfer]) -> Int {
  transfers.sum(transfer => if transfer.to_pen_id == pen_id { total_mg(transfer.lots) } else { 0 })
}

fn Farm.mark_uncounted(edit self, pen_ids: [Int], sorted_at: Moment, entry_id: Int) {
  claim every group_id: Int { @total(group_id) == (old self).total(group_id) }
  claim every pen_id: Int {
    is_same_estimate(@lots_in(pen_id), (old self).lots_in(pen_id))
  }

  claim every pen_id: Int {
    @fish_in(pen_id) == (old self).fish_in(pen_id) and @mg_in(pen_id) == (old self).mg_in(pen_id)
  }

  claim every pen_id: Int {
    pen_ids.has(pen_id) or identical(@pens.get(pen_id), (old @pens).get(pen_id))
  }

  claim every group_id: Int {
    every pen_id in pen_ids {
      if (old self).has_outlasted(group_id, pen_id) { is_uncounted(group_id, @lots_in(pen_id)) }
    }
  }

  for at, pen_id in pen_ids {
    invariant every group_id: Int {
      every other: Int {
        if (old self).has_outlasted(group_id, other) {
          @has_outlasted(group_id, other)
            and (is_uncounted(group_id, @lots_in(other)) or not pen_ids[..at].has(other))
        }
      }
    }

    if edit @pens.get(pen_id) is some(pen) { pen.mark_uncounted(sorted_at, entry_id, pen_id) }
  }
}

fn Farm.sort(edit self, sorting: Sorting, sorted_at: Moment, entry_id: Int) -> List<Posting> {
  claim if has_the_fish(old self, sorting) { succeeds or fails :too_heavy(_) } else { fails }
  claim if succeeds {
    every posting in result { posting.kind is :moved | :counted | :emptied }
  }

  claim every pen_id: Int {
    if not Event.sorting(sorting).names(pen_id) {
      identical(@pens.get(pen_id), (old @pens).get(pen_id))
    }
  }

  claim every pen_id: Int {
    if succeeds {
      @fish_in(pen_id) == fish_after(old self, :sorting(sorting), pen_id)
    }
  }

  claim every group_id: Int {
    if succeeds and bears_out(old self, sorting) { @total(group_id) == (old self).total(group_id) }
  }

  claim every pen_id: Int {
    if succeeds and is_plain(sorting) {
      @mg_in(pen_id) <= (old self).mg_in(pen_id) + added_mg(old self, sorting.moves, pen_id)
    }
  }

  claim every group_id: Int {
    every pen_id: Int {
      if succeeds and ends_uncounted(old self, sorting, group_id, pen_id) {
        is_uncounted(group_id, @lots_in(pen_id))
      }
    }
  }

  (weighed_pens, emptied) = (@weighed_pens(sorting.moves), @emptied_by(sorting))
  var transfers = if sorting.is_counted() {
    @count_out(sorting, sorted_at, entry_id)
  } else {
    @net_all(sorting, sorted_at, entry_id)
  }

  spec netted = transfers
  @weigh(edit transfers, weighed_pens)
  prove every pen_id: Int {
    fish_bound_for(pen_id, transfers) == fish_bound_for(pen_id, netted)
  }

  prove every group_id: Int { carried(group_id, transfers) == carried(group_id, netted) }
  prove if is_plain(sorting) { weighed_pens.is_empty() }
  @deliver(transfers, sorted_at)
  kind: PostingKind = if sorting.is_counted() { :counted } else { :moved }
  emptied + transfers.flat_map(transfer => transfer.postings(kind))
}

fn Farm.deliver(edit self, transfers: [Transfer], sorted_at: Moment) {
  claim succeeds or fails :too_heavy(_)
  claim every pen_id: Int {
    if succeeds {
      @fish_in(pen_id) == (old self).fish_in(pen_id) + fish_bound_for(pen_id, transfers)
        and @mg_in(pen_id) == (old self).mg_in(pen_id) + mg_bound_for(pen_id, transfers)
    }
  }

  claim every group_id: Int {
    if succeeds {
      @total(group_id) == (old self).total(group_id) + carried(group_id, transfers)
    }
  }

  claim every group_id: Int {
    every pen_id: Int {
      if succeeds and (old self).will_be_uncounted(transfers, group_id, pen_id) {
        is_uncounted(group_id, @lots_in(pen_id))
      }
    }
  }

  claim every pen_id: Int {
    transfers.any(transfer => transfer.to_pen_id == pen_id)
      or identical(@pens.get(pen_id), (old @pens).get(pen_id))
  }

  for transfer in transfers {
    edit pen = @pen(transfer.to_pen_id)
    check_weight(transfer.to_pen_id, pen.mg() + transfer.lots.sum(lot => lot.mg))
    pen.receive(transfer.lots, sorted_at, transfer.growth, transfer.uncounted_growth)
  }
}

// The group is uncounted in the pen, or in a transfer that's bound for it.
spec fn Farm.will_be_uncounted(self, transfers: [Transfer], group_id: Int, pen_id: Int) -> Bool {
  is_uncounted(group_id, @lots_in(pen_id))
    or transfers.any(
      transfer => transfer.to_pen_id == pen_id and is_uncounted(group_id, transfer.lots)
    )
}

// Delivering the transfers would finish the sorting, which began with the farm `before`.
spec fn Farm.is_midway(self, transfers: [Transfer], before: Farm, sorting: Sorting) -> Bool {
  (every transfer in transfers { Event.sorting(sorting).names(transfer.to_pen_id) })
    and (every pen_id: Int {
      @fish_in(pen_id) + fish_bound_for(pen_id, transfers)
        == fish_after(before, :sorting(sorting), pen_id)
    })
    and (every group_id: Int {
      if bears_out(before, sorting) {
        @total(group_id) + carried(group_id, transfers) == before.total(group_id)
      }
    })
    and every group_id: Int {
      every pen_id: Int {
        if ends_uncounted(before, sorting, group_id, pen_id) {
          @will_be_uncounted(transfers, group_id, pen_id)
        }
      }
    }
}

// Takes fish out of their pens for a sorting that isn't counted.
fn Farm.net_all(edit self, sorting: Sorting, sorted_at: Moment, entry_id: Int) -> List<Transfer> {
  require not sorting.is_counted()
  claim succeeds == has_the_fish(old self, sorting)
  claim if succeeds { @is_midway(result, old self, sorting) }
  claim every pen_id: Int {
    Event.sorting(sorting).names(pen_id) or identical(@pens.get(pen_id), (old @pens).get(pen_id))
  }

  claim every pen_id: Int {
    if succeeds and sorting.empties.is_empty() {
      @mg_in(pen_id) <= (old self).mg_in(pen_id)
        and mg_bound_for(pen_id, result) <= added_mg(old self, sorting.moves, pen_id)
    }
  }

  @mark_uncounted(Event.sorting(sorting).pen_ids(), sorted_at, entry_id)
  var transfers = List<Transfer>()
  for at, move in sorting.moves {
    invariant transfers.size == at
    invariant every group_id: Int {
      every pen_id: Int {
        if keeps_uncounted(old self, sorting, group_id, pen_id) {
          is_uncounted(group_id, @lots_in(pen_id))
        }
      }
    }

    invariant every group_id: Int {
      every later in sorting.moves[at..] {
        if (old self).has_outlasted(group_id, later.from_pen_id) {
          is_uncounted(group_id, @lots_in(later.from_pen_id))
        }
      }
    }

    invariant every i in 0..at { transfers[i].to_pen_id == sorting.moves[i].to_pen_id }
    invariant every group_id: Int {
      every i in 0..at {
        from = sorting.moves[i].from_pen_id
        if sorting.empties.has(from) and (old self).has_outlasted(group_id, from) {
          is_uncounted(group_id, transfers[i].lots)
        }
      }
    }

    invariant every group_id: Int {
      @total(group_id) + carried(group_id, transfers) == (old self).total(group_id)
    }

    invariant every pen_id: Int { @fish_in(pen_id) == left_in(old self, sorting, pen_id, at) }
    invariant every pen_id: Int {
      fish_bound_for(pen_id, transfers) == arrived(old self, sorting, pen_id, at)
    }

    invariant every pen_id: Int {
      if not sorting.empties.has(pen_id) {
        @fish_in(pen_id) == (old self).fish_in(pen_id) - asked_of(pen_id, sorting.moves[..at])
      }
    }

    invariant every later in sorting.moves[at..] {
      @lots_in(later.from_pen_id).size == (old self).lots_in(later.from_pen_id).size
    }

    invariant every made in sorting.moves[..at] {
      (old self).lots_in(made.from_pen_id).size > 0
        and (sorting.empties.has(made.from_pen_id) or @fish_in(made.from_pen_id) > 0)
    }

    invariant every pen_id: Int {
      Event.sorting(sorting).names(pen_id) or identical(@pens.get(pen_id), (old @pens).get(pen_id))
    }

    invariant every transfer in transfers { Event.sorting(sorting).names(transfer.to_pen_id) }

    invariant every pen_id: Int {
      if sorting.empties.is_empty() {
        averages_at_most(@lots_in(pen_id), (old self).heaviest_in(pen_id))
          and @mg_in(pen_id) <= (old self).mg_in(pen_id)
          and mg_bound_for(pen_id, transfers) <= added_mg(old self, sorting.moves[..at], pen_id)
      }
    }

    transfers.push(net_out(edit @pen(move.from_pen_id), sorting, at, sorted_at))
  }

  prove every pen_id: Int { @fish_in(pen_id) == kept(old self, sorting, pen_id) } by {
    left_is_kept(old self, sorting, pen_id, sorting.moves.size)
  }

  transfers
}

// Takes the fish for the sorting's move number `at` out of their pen.
fn net_out(edit source: Stock, sorting: Sorting, at: Size, sorted_at: Moment) -> Transfer {
  claim every group_id: Int {
    if succeeds {
      fish_of(group_id, source.lots) + fish_of(group_id, result.lots)
        == fish_of(group_id, (old source).lots)
    }
  }

  claim if succeeds {
    result.to_pen_id == sorting.moves[at].to_pen_id
      and total_fish(result.lots) == taken(sorting, at, total_fish((old source).lots))
      and total_fish(source.lots) + total_fish(result.lots) == total_fish((old source).lots)
  }

  claim succeeds
    == ((old source).lots.size > 0
      and (sorting.empties.has(sorting.moves[at].from_pen_id)
        or sorting.moves[at].fish < total_fish((old source).lots)))
  claim if succeeds
      and sorting.moves[at + 1..].any(later => later.from_pen_id == sorting.moves[at].from_pen_id) {
    source.lots.size == (old source).lots.size
  }

  claim every group_id: Int {
    from = sorting.moves[at].from_pen_id
    if succeeds and is_uncounted(group_id, (old source).lots) {
      is_uncounted(group_id, result.lots) == sorting.empties.has(from)
        and (is_uncounted(group_id, source.lots)
          or (source.lots.is_empty() and sorting.empties.has(from)))
    }
  }

  claim total_mg(source.lots) <= total_mg((old source).lots)
  claim every each_mg: Int {
    if succeeds and sorting.empties.is_empty() and averages_at_most((old source).lots, each_mg) {
      total_mg(result.lots) <= sorting.moves[at].fish * each_mg
        and averages_at_most(source.lots, each_mg)
    }
  }

  Move { from_pen_id, fish, .. } = sorting.moves[at]
  if source.is_empty() { fail Refusal.pen_is_empty(from_pen_id) }
  transfer = Transfer(sorting.moves[at], source)
  if not sorting.empties.has(from_pen_id) {
    if fish >= source.fish() { fail Refusal.too_few_fish(from_pen_id) }
    return Transfer { ..transfer, lots: only_with_estimate(source.thin(fish)) }
  }

  // Any move out of an emptied pen may have its uncounted fish, so they go with each.
  lots = if share_of(source.fish(), sorting, at) is some(share) {
    source.draw(share, sorted_at)
  } else {
    source.draw_all()
  }

  Transfer { ..transfer, lots }
}

// What the move number `at` gets of the fish that are left in a pen that's being emptied. It's none
// for the pen's last move, which takes all that's there.
fn share_of(left: Size, sorting: Sorting, at: Size) -> Size? {
  require at < sorting.moves.size
  claim (result is none) == (asked_of(sorting.moves[at].from_pen_id, sorting.moves[at + 1..]) == 0)
  claim (result else left) <= left
  claim if sorting.empties.has(sorting.moves[at].from_pen_id) {
    (result else left) == taken(sorting, at, left)
  }

  Move { from_pen_id, fish, .. } = sorting.moves[at]
  later = sorting.moves[at + 1..].sum(move => if move.from_pen_id == from_pen_id {
    Int(move.fish)
  } else {
    0
  })

  if later == 0 { none } else { shares.split(left, [fish, later])[0] }
}

fn Transfer.postings(self, kind: PostingKind) -> List<Posting> {
  @lots.map(lot => Posting {
    kind,
    group_id: lot.group_id,
    pen_id: @from_pen_id,
    to_pen_id: @to_pen_id,
    fish: lot.fish,
    mg: lot.mg,
    is_shared: @is_shared,
  })
}
