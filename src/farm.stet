// Applies events to the estimates, and says what each did to each group.
import sql { Row }
import ./event { Deaths, Event, Feed, Harvest, Move, Sample, Sorting, Stocking }
import ./growth { Pace }
import ./shares
import ./stock { Lot, Stock, fish_of, total_fish }
import ./units { to_mg }

// A pen that isn't in the map is empty.
pub data Farm { pens: Map<Int, Stock> = Map() }

// `gone` says that the group is no longer in the pen.
pub type PostingKind = stocked | fed | died | moved | harvested | gone
pub PostingKind is Row

// One group's part in an event.
pub data Posting is Row {
  kind: PostingKind,
  group_id: Int,
  pen_id: Int,
  to_pen_id: Int? = none,  // For a move.
  fish: Size = 0,
  mg: Size = 0,             // The weight of those fish, or of the feed.
  is_shared: Bool = false,  // The pen had other groups too, so this part is an estimate.
}

pub type Refusal = pen_is_empty(Int) | too_few_fish(Int) | too_many_groups(Int)

const max_groups_in_pen = 100

// A group's fish in all the pens.
spec fn Farm.total(self, group_id: Int) -> Int {
  @pens.values().sum(stock => fish_of(group_id, stock.lots))
}

spec fn Farm.lots_in(self, pen_id: Int) -> [Lot] {
  if @pens.get(pen_id) is some(stock) { stock.lots } else { [] }
}

spec fn Farm.fish_in(self, pen_id: Int) -> Int { total_fish(@lots_in(pen_id)) }

// Events have to be applied in order of time. A stocking's group gets `new_group_id`. After a
// refusal the estimates may be half changed.
pub fn Farm.apply(edit self, event: Event, at: Moment, new_group_id: Int) -> List<Posting> {
  // Sorting never creates or loses a fish, and never moves one to another group.
  claim every group_id: Int {
    if succeeds and event is :sorting(_) { @total(group_id) == (old self).total(group_id) }
  }

  // Each pen ends with the fish that it keeps, and those that are moved to it.
  claim every pen_id: Int {
    if succeeds and event is :sorting(sorting) {
      @fish_in(pen_id)
        == kept(old self, sorting, pen_id) + arrived(old self, sorting, pen_id, sorting.moves.size)
    }
  }

  // A sorting is refused if it takes fish that aren't there, and otherwise only for a pen's groups.
  claim if event is :sorting(sorting) {
    if has_the_fish(old self, sorting) { succeeds or fails :too_many_groups(_) } else { fails }
  }

  before = event.pen_ids().map(pen_id => (pen_id, @stock_of(pen_id).lots))
  var postings = match event {
    :stocking(stocking) => [stock_pen(edit @pen(stocking.pen_id), stocking, at, new_group_id)]
    :feed(feed) => feed_pen(edit @pen(feed.pen_id), feed, at)
    :deaths(deaths) => count_deaths(edit @pen(deaths.pen_id), deaths)
    :sample(sample) => weigh_pen(edit @pen(sample.pen_id), sample)
    :sorting(sorting) => @sort(sorting)
    :harvest(harvest) => count_harvest(edit @pen(harvest.pen_id), harvest)
  }

  for (pen_id, lots) in before { postings += @tidy(pen_id, lots) }

  postings
}

// Returns a posting for each group that has left the pen since it held `lots_before`.
fn Farm.tidy(edit self, pen_id: Int, lots_before: [Lot]) -> List<Posting> {
  claim every group_id: Int { @total(group_id) == (old self).total(group_id) }
  claim succeeds or fails :too_many_groups(_)
  claim every other: Int { @fish_in(other) == (old self).fish_in(other) }

  edit stock = @pen(pen_id)
  seen = Set.of(lots_before.map(lot => lot.group_id) + stock.lots.map(lot => lot.group_id))
  stock.drop_spent_lots()
  if stock.lots.size > max_groups_in_pen { fail Refusal.too_many_groups(pen_id) }
  seen.keys()
    .filter(group_id => not stock.has_group(group_id))
    .map(group_id => Posting { kind: :gone, group_id, pen_id })
}

pub fn Farm.stock_of(self, pen_id: Int) -> Stock { @pens.get(pen_id) else Stock() }

// The groups that aren't fully harvested.
pub fn Farm.group_ids(self) -> List<Int> {
  Set.of(@pens.values().flat_map(stock => stock.lots.map(lot => lot.group_id))).keys()
}

fn Farm.pen(edit self, pen_id: Int) -> edit Stock { @pens.get_or_insert(pen_id, Stock()) }

fn stock_pen(edit stock: Stock, stocking: Stocking, at: Moment, group_id: Int) -> Posting {
  claim result.fish == stocking.fish

  lot = Lot { group_id, fish: stocking.fish, mg: to_mg(stocking.kg) }
  stock.receive([lot], Pace.starting(at))
  Posting { kind: :stocked, group_id, pen_id: stocking.pen_id, fish: lot.fish, mg: lot.mg }
}

fn feed_pen(edit stock: Stock, feed: Feed, fed_at: Moment) -> List<Posting> {
  if stock.is_empty() { fail Refusal.pen_is_empty(feed.pen_id) }
  eaten = stock.feed(to_mg(feed.kg), fed_at)
  parts = List.filled_by(eaten.size, at => Lot { ..stock.lots[at], fish: 0, mg: eaten[at] })
  to_postings(:fed, feed.pen_id, parts)
}

fn weigh_pen(edit stock: Stock, sample: Sample) -> List<Posting> {
  if stock.is_empty() { fail Refusal.pen_is_empty(sample.pen_id) }
  stock.reweigh(sample.fish, to_mg(sample.kg))
  []
}

fn count_deaths(edit stock: Stock, deaths: Deaths) -> List<Posting> {
  // The count stands, whatever the estimate was.
  claim fails == (old stock).is_empty()
  claim if succeeds { result.sum(posting => posting.fish) == deaths.fish }

  if stock.is_empty() { fail Refusal.pen_is_empty(deaths.pen_id) }
  to_postings(:died, deaths.pen_id, stock.draw(deaths.fish))
}

fn count_harvest(edit stock: Stock, harvest: Harvest) -> List<Posting> {
  // The count stands, whatever the estimate was.
  claim fails == (old stock).is_empty()
  claim if succeeds { result.sum(posting => posting.fish) == harvest.fish }

  if stock.is_empty() { fail Refusal.pen_is_empty(harvest.pen_id) }
  drawn = stock.draw(harvest.fish)
  if harvest.empties_pen { _ = stock.draw_all() }
  weighed = shares.split(to_mg(harvest.kg), drawn.map(lot => lot.mg))
  to_postings(:harvested, harvest.pen_id, List.filled_by(drawn.size, at => Lot {
    ..drawn[at],
    mg: weighed[at],
  }))
}

// Fish that are on their way to another pen.
data Load { from_pen_id: Int, to_pen_id: Int, lots: List<Lot>, pace: Pace, is_shared: Bool }

spec fn carried(group_id: Int, loads: [Load]) -> Int {
  loads.sum(load => fish_of(group_id, load.lots))
}

// The number that these moves say they take from a pen.
spec fn asked_of(pen_id: Int, moves: [Move]) -> Int {
  moves.sum(move => if move.from_pen_id == pen_id { move.fish } else { 0 })
}

spec fn kept(before: Farm, sorting: Sorting, pen_id: Int) -> Int {
  if sorting.empties.has(pen_id) {
    0
  } else {
    before.fish_in(pen_id) - asked_of(pen_id, sorting.moves)
  }
}

// Each pen that fish are moved from is in use, and is either emptied or keeps at least one.
spec fn has_the_fish(before: Farm, sorting: Sorting) -> Bool {
  every move in sorting.moves {
    before.lots_in(move.from_pen_id).size > 0
      and (sorting.empties.has(move.from_pen_id) or kept(before, sorting, move.from_pen_id) > 0)
  }
}

// What the move number `at` takes from a pen that has `left` fish by then.
spec fn taken(sorting: Sorting, at: Int, left: Int) -> Int {
  Move { from_pen_id, fish, .. } = sorting.moves.get(at) else return 0
  if not sorting.empties.has(from_pen_id) { return fish }
  shares.nearest(left * fish, fish + asked_of(from_pen_id, sorting.moves[at + 1..]))
}

// The fish in a pen once the first `done` moves have been netted out.
spec fn left_in(before: Farm, sorting: Sorting, pen_id: Int, done: Int) -> Int {
  if not (0 < done <= sorting.moves.size) { return before.fish_in(pen_id) }
  left = left_in(before, sorting, pen_id, done - 1)
  if sorting.moves[done - 1].from_pen_id == pen_id {
    left - taken(sorting, done - 1, left)
  } else {
    left
  }
}

// The fish that the first `done` moves bring to a pen.
spec fn arrived(before: Farm, sorting: Sorting, pen_id: Int, done: Int) -> Int {
  if not (0 < done <= sorting.moves.size) { return 0 }
  Move { from_pen_id, to_pen_id, .. } = sorting.moves[done - 1]
  fish = taken(sorting, done - 1, left_in(before, sorting, from_pen_id, done - 1))
  arrived(before, sorting, pen_id, done - 1) + if to_pen_id == pen_id { fish } else { 0 }
}

spec fn bound_for(pen_id: Int, loads: [Load]) -> Int {
  loads.sum(load => if load.to_pen_id == pen_id { total_fish(load.lots) } else { 0 })
}

proof fn left_is_kept(before: Farm, sorting: Sorting, pen_id: Int, done: Int) {
  require 0 <= done <= sorting.moves.size
  claim if not sorting.empties.has(pen_id) {
    left_in(before, sorting, pen_id, done)
      == before.fish_in(pen_id) - asked_of(pen_id, sorting.moves[..done])
  }

  claim if sorting.empties.has(pen_id) and asked_of(pen_id, sorting.moves[done..]) == 0 {
    left_in(before, sorting, pen_id, done) == 0
      or every move in sorting.moves[..done] { move.from_pen_id != pen_id }
  }

  if done == 0 { return }
  left_is_kept(before, sorting, pen_id, done - 1)
  last = sorting.moves[done - 1]
  left = left_in(before, sorting, pen_id, done - 1)
  prove shares.nearest(left * last.fish, last.fish) == left
  prove sorting.moves[done - 1..] == [last] + sorting.moves[done..]
}

fn Farm.sort(edit self, sorting: Sorting) -> List<Posting> {
  claim succeeds == has_the_fish(old self, sorting)
  claim every pen_id: Int {
    if succeeds {
      @fish_in(pen_id)
        == kept(old self, sorting, pen_id) + arrived(old self, sorting, pen_id, sorting.moves.size)
    }
  }

  claim every group_id: Int {
    if succeeds { @total(group_id) == (old self).total(group_id) }
  }

  var loads = List<Load>()
  for at, move in sorting.moves {
    invariant every group_id: Int {
      @total(group_id) + carried(group_id, loads) == (old self).total(group_id)
    }

    invariant every pen_id: Int { @fish_in(pen_id) == left_in(old self, sorting, pen_id, at) }
    invariant every pen_id: Int {
      bound_for(pen_id, loads) == arrived(old self, sorting, pen_id, at)
    }

    invariant every pen_id: Int {
      if not sorting.empties.has(pen_id) {
        @fish_in(pen_id) == (old self).fish_in(pen_id) - asked_of(pen_id, sorting.moves[..at])
      }
    }

    invariant every later in sorting.moves[at..] {
      @lots_in(later.from_pen_id).size == (old self).lots_in(later.from_pen_id).size
    }

    invariant every made in sorting.moves[..at] {
      (old self).lots_in(made.from_pen_id).size > 0
        and (sorting.empties.has(made.from_pen_id) or @fish_in(made.from_pen_id) > 0)
    }

    loads.push(net_out(edit @pen(move.from_pen_id), sorting, at))
  }

  prove every pen_id: Int { @fish_in(pen_id) == kept(old self, sorting, pen_id) } by {
    left_is_kept(old self, sorting, pen_id, sorting.moves.size)
  }

  for at, load in loads {
    invariant every pen_id: Int {
      @fish_in(pen_id) == kept(old self, sorting, pen_id) + bound_for(pen_id, loads[..at])
    }

    invariant every group_id: Int {
      @total(group_id) + carried(group_id, loads[at..]) == (old self).total(group_id)
    }

    @pen(load.to_pen_id).receive(load.lots, load.pace)
  }

  loads.flat_map(load => load.postings())
}

// Takes the fish for the sorting's move number `at` out of their pen.
fn net_out(edit source: Stock, sorting: Sorting, at: Size) -> Load {
  claim every group_id: Int {
    if succeeds {
      fish_of(group_id, source.lots) + fish_of(group_id, result.lots)
        == fish_of(group_id, (old source).lots)
    }
  }

  claim if succeeds {
    result.to_pen_id == sorting.moves[at].to_pen_id
      and total_fish(result.lots) == taken(sorting, at, total_fish((old source).lots))
      and total_fish(source.lots) + total_fish(result.lots) == total_fish((old source).lots)
  }

  claim succeeds
    == ((old source).lots.size > 0
      and (sorting.empties.has(sorting.moves[at].from_pen_id)
        or sorting.moves[at].fish < total_fish((old source).lots)))
  claim if succeeds
      and sorting.moves[at + 1..].any(later => later.from_pen_id == sorting.moves[at].from_pen_id) {
    source.lots.size == (old source).lots.size
  }

  Move { from_pen_id, to_pen_id, fish } = sorting.moves[at]
  if source.is_empty() { fail Refusal.pen_is_empty(from_pen_id) }
  is_shared = source.lots.size > 1
  if not sorting.empties.has(from_pen_id) {
    if fish >= source.fish() { fail Refusal.too_few_fish(from_pen_id) }
    return Load { from_pen_id, to_pen_id, lots: source.draw(fish), pace: source.pace, is_shared }
  }

  later = sorting.moves[at + 1..].filter(move => move.from_pen_id == from_pen_id)
  lots = if later.is_empty() {
    source.draw_all()
  } else {
    source.draw(shares.split(source.fish(), [fish, later.sum(move => Int(move.fish))])[0])
  }

  Load { from_pen_id, to_pen_id, lots, pace: source.pace, is_shared }
}

fn Load.postings(self) -> List<Posting> {
  @lots.map(lot => Posting {
    kind: :moved,
    group_id: lot.group_id,
    pen_id: @from_pen_id,
    to_pen_id: @to_pen_id,
    fish: lot.fish,
    mg: lot.mg,
    is_shared: @is_shared,
  })
}

fn to_postings(kind: PostingKind, pen_id: Int, parts: [Lot]) -> List<Posting> {
  is_shared = parts.size > 1
  parts.map(part => Posting {
    kind,
    group_id: part.group_id,
    pen_id,
    fish: part.fish,
    mg: part.mg,
    is_shared,
  })
}
