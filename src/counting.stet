// Takes fish out of their pens for a counted sorting.
part of farm

fn Farm.count_out(edit self, sorting: Sorting, entry_id: Int) -> List<Load> {
  var loads = List<Load>()
  for pen_id, moves in sorting.moves.group_by(move => move.from_pen_id) {
    if @stock_of(pen_id).is_empty() { fail Refusal.pen_is_empty(pen_id) }
    loads += count_loads(edit @pen(pen_id), moves, sorting.empties.has(pen_id))
  }

  // This comes last, since a count may be what uses up an estimate.
  @mark_uncounted(Event.sorting(sorting).pen_ids(), entry_id)
  loads
}

// Each move has its own weight, so until it's weighed, only its groups' proportions matter. They're
// parts of this, which is large enough for rounding not to show.
const nominal_mg = 1_000_000_000_000_000

// Draws all of a pen's moves as one harvest, and gives each the same mix of that.
fn count_loads(edit source: Stock, moves: [Move], is_emptied: Bool) -> List<Load> {
  require not source.is_empty(), not moves.is_empty()

  before = copy source
  sizes = moves.map(move => Size(move.fish))
  drawn = source.draw(sizes.sum())
  if is_emptied { _ = source.draw_all() }
  weights = share_weight(Amount { fish: sizes.sum(), mg: nominal_mg }, before, drawn)
  hands = shares.deal(drawn.map(lot => lot.fish), sizes)
  List.filled_by(moves.size, at => {
    Load { ..Load(moves[at], before), lots: only_counted(part_of(drawn, weights, hands[at])) }
  })
}

// These `counts` of the drawn fish, whose groups weigh `weights` in all.
fn part_of(drawn: [Lot], weights: [Size], counts: [Size]) -> List<Lot> {
  List.filled_by(drawn.size, at => {
    fish = counts[at]
    mg = if fish == 0 { 0 } else { Size(i128(weights[at]) * fish / drawn[at].fish) }
    Lot { ..drawn[at], fish, mg }
  })
}

// A posting for each group in the pens that a counted sorting is about to empty.
fn Farm.emptied_by(self, sorting: Sorting) -> List<Posting> {
  if not sorting.is_counted() { return [] }
  Set.of(sorting.empties).keys().flat_map(pen_id => {
    @stock_of(pen_id).lots.map(lot => Posting { kind: :emptied, group_id: lot.group_id, pen_id })
  })
}
