// Gives sorted fish the weights that the crew found.
part of farm

// None unless the move was weighed.
fn weight_of(move: Move) -> Amount? { move.kg.map(kg => Amount { fish: move.fish, mg: to_mg(kg) }) }

// What each pen holds that a weighed move is about to leave.
fn Farm.weighed_pens(self, moves: [Move]) -> Map<Int, Amount> {
  Map.of(
    moves.filter(move => move.kg is not none),
    move => (move.from_pen_id, @stock_of(move.from_pen_id).amount()),
  )
}

// The loads have come out of a pen that held `before`, or out of others. Those of its own that were
// weighed get that mean weight, and its other fish share the rest.
fn weigh_out(edit source: Stock, edit loads: List<Load>, pen_id: Int, before: Amount) {
  var fish_out = Size(0), mg_out = Size(0)
  for edit load in loads {
    if load.from_pen_id == pen_id and load.weighed is some(weighed) {
      reweigh_lots(edit load.lots, weighed.fish, weighed.mg)
      fish_out += load.lots.sum(lot => lot.fish)
      mg_out += load.lots.sum(lot => lot.mg)
    }
  }

  if fish_out >= before.fish { return }
  rest = rest_of(before, Amount { fish: fish_out, mg: mg_out })
  for edit load in loads {
    if load.from_pen_id == pen_id and load.weighed is none {
      reweigh_lots(edit load.lots, rest.fish, rest.mg)
    }
  }

  if not source.is_empty() { source.reweigh(rest.fish, rest.mg) }
}

// What's left of a pen once `weighed` is out of it. The pen's weight was only an estimate, and all
// of its error falls on these fish, so their mean is kept within half to twice what it was.
fn rest_of(before: Amount, weighed: Amount) -> Amount {
  require weighed.fish < before.fish

  fish = before.fish - weighed.fish
  least = i128(before.mg) * fish / before.fish / 2
  most = i128(before.mg) * fish * 2 / before.fish
  Amount { fish, mg: Size(i128(before.mg - weighed.mg).clamp(least, most)) }
}
