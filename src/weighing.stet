// Gives sorted fish the weights that the crew found.
part of farm

// None unless the move was weighed.
fn weight_of(move: Move) -> Amount? { move.kg.map(kg => Amount { fish: move.fish, mg: to_mg(kg) }) }

// What each pen holds that a weighed move is about to leave.
fn Farm.weighed_pens(self, moves: [Move]) -> Map<Int, Amount> {
  claim every pen_id: Int {
    result.has(pen_id) == moves.any(move => move.from_pen_id == pen_id and move.kg is not none)
  }

  Map.of(
    moves.filter(move => move.kg is not none),
    move => (move.from_pen_id, @stock_of(move.from_pen_id).amount()),
  )
}

// `pens` is what `weighed_pens` gave before the transfers came out.
fn Farm.weigh(edit self, edit transfers: List<Transfer>, pens: Map<Int, Amount>) {
  claim succeeds or fails :too_heavy(_)
  claim if pens.is_empty() {
    identical(self, old self) and identical(transfers, old transfers)
  }

  claim is_same_cargo(transfers, old transfers)
  claim every pen_id: Int { is_same_fish(@lots_in(pen_id), (old self).lots_in(pen_id)) }
  claim every group_id: Int { @total(group_id) == (old self).total(group_id) }
  claim every pen_id: Int {
    pens.has(pen_id) or identical(@pens.get(pen_id), (old @pens).get(pen_id))
  }

  for pen_id, before in pens { weigh_out(edit @pen(pen_id), edit transfers, pen_id, before) }
}

// The same fish are bound for the same pens.
spec fn is_same_cargo(transfers: [Transfer], others: [Transfer]) -> Bool {
  transfers.size == others.size and every at, transfer in transfers {
    transfer.to_pen_id == others[at].to_pen_id and is_same_fish(transfer.lots, others[at].lots)
  }
}

// The transfers have come out of a pen that held `before`, or out of others. Those of its own that
// were weighed get that mean weight, and its other fish share the rest.
fn weigh_out(edit source: Stock, edit transfers: List<Transfer>, pen_id: Int, before: Amount) {
  claim succeeds or fails :too_heavy(_)
  claim is_same_cargo(transfers, old transfers) and is_same_fish(source.lots, (old source).lots)

  // The transfers may be bound for several pens, and weigh more in all than one could hold.
  var fish_out = Size(0), mg_out = 0
  for edit transfer in transfers {
    if transfer.from_pen_id == pen_id and transfer.weighed is some(weighed) {
      fish = transfer.lots.sum(lot => lot.fish)
      check_weight(transfer.to_pen_id, mg_at_mean(fish, weighed))
      reweigh_lots(edit transfer.lots, weighed.fish, weighed.mg)
      fish_out += fish
      mg_out += transfer.lots.sum(lot => lot.mg)
    }
  }

  if fish_out >= before.fish { return }
  rest = rest_of(before, fish_out, mg_out)
  for edit transfer in transfers {
    if transfer.from_pen_id == pen_id and transfer.weighed is none {
      reweigh_lots(edit transfer.lots, rest.fish, rest.mg)
    }
  }

  if not source.is_empty() { source.reweigh(rest.fish, rest.mg) }
}

// What's left of a pen once its weighed fish are out. The pen's weight was only an estimate, and
// all of its error falls on these fish, so their mean is kept within half to twice what it was.
fn rest_of(before: Amount, fish_out: Size, mg_out: Int) -> Amount {
  require fish_out < before.fish
  claim result.fish == before.fish - fish_out

  // To the milligram, their mean is at least half of what it was, and at most twice.
  claim 2 * (result.mg + 1) * before.fish > before.mg * result.fish
  claim result.mg * before.fish <= 2 * before.mg * result.fish

  // Within those limits, they have all the rest of the weight.
  spec rest = before.mg - mg_out
  claim if before.mg * result.fish <= 2 * rest * before.fish <= 4 * before.mg * result.fish {
    result.mg == rest
  }

  fish = before.fish - fish_out
  least = i128(before.mg) * fish / before.fish / 2
  most = i128(before.mg) * fish * 2 / before.fish
  Amount { fish, mg: Size(i128(before.mg - mg_out).clamp(least, most)) }
}
