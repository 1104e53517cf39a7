// A plain model of each pen's number, and of its weight after a sorting. It knows nothing of
// groups.
import ../event { Event, Feed, Sample, Sorting }
import ../farm { Farm, Refusal }
import ../units { to_mg }

// A pen that isn't in the map is empty.
pub data HeadCount { pens: Map<Int, Int> = Map() }

fn HeadCount.fish_in(self, pen_id: Int) -> Int {
  @pens.get(pen_id) else fail Refusal.pen_is_empty(pen_id)
}

fn HeadCount.take_out(edit self, pen_id: Int, fish: Int) {
  @pens[pen_id] = max(@fish_in(pen_id) - fish, 0)
}

pub fn HeadCount.apply(edit self, event: Event) {
  match event {
    :stocking(new) => @pens.get_or_insert(new.pen_id, 0) += new.fish
    :feed(Feed { pen_id, .. }) | :sample(Sample { pen_id, .. }) => @take_out(pen_id, 0)
    :deaths(dead) => @take_out(dead.pen_id, dead.fish)
    :harvest(taken) => {
      @take_out(taken.pen_id, taken.fish)
      if taken.empties_pen { _ = @pens.swap_remove(taken.pen_id) }
    }
    :sorting(sorted) => _ = @sort(sorted)
  }
}

// Returns the number that each move brought.
fn HeadCount.sort(edit self, sorted: Sorting) -> List<Int> {
  var arrivals = List<(Int, Int)>()
  for at, move in sorted.moves {
    left = @fish_in(move.from_pen_id)
    var fish = Int(move.fish)
    if sorted.is_counted() {
      // A count stands, whatever the estimate was.
    } else if sorted.empties.has(move.from_pen_id) {
      rest = sorted.moves[at..].filter(other => other.from_pen_id == move.from_pen_id)
      fish = left.mul_div(fish, rest.sum(other => Int(other.fish)), :half_up) else panic("small")
    } else if fish >= left {
      fail Refusal.too_few_fish(move.from_pen_id)
    }

    @take_out(move.from_pen_id, fish)
    arrivals.push((move.to_pen_id, fish))
  }

  for pen_id in sorted.empties { _ = @pens.swap_remove(pen_id) }
  for (pen_id, fish) in arrivals { @pens.get_or_insert(pen_id, 0) += fish }
  arrivals.map(((_, fish)) => fish)
}

// The weights of the pens 1 to 3 after a sorting, in floats.
pub fn expected_mg(before: Farm, sorted: Sorting) -> Map<Int, F64> {
  var heads = HeadCount { pens: Map.of([1, 2, 3], id => (id, Int(before.stock_of(id).fish()))) }
  brought = heads.sort(sorted)
  var mg = Map<Int, F64>()
  for pen_id in 1..=3 {
    stock = before.stock_of(pen_id)
    own = List
      .filled_by(brought.size, at => (sorted.moves[at], F64(brought[at])))
      .filter(((move, _)) => move.from_pen_id == pen_id)
    var others = F64(stock.fish()), rest = F64(stock.mg())
    for (move, fish) in own {
      weight = fish * F64(to_mg(move.kg else continue)) / F64(move.fish)
      mg.get_or_insert(move.to_pen_id, 0.0) += weight
      others -= fish
      rest -= weight
    }

    if others <= 0.0 { continue }
    was = F64(stock.mg()) / F64(stock.fish())
    mean = (rest / others).clamp(was / 2.0, was * 2.0)
    for (move, fish) in own.filter(((move, _)) => move.kg is none) {
      mg.get_or_insert(move.to_pen_id, 0.0) += fish * mean
      others -= fish
    }

    if not sorted.empties.has(pen_id) { mg.get_or_insert(pen_id, 0.0) += others * mean }
  }

  mg
}
