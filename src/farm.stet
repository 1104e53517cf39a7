// Applies events to the estimates, and says what each did to each group.
import sql { Row }
import ./event { Deaths, Event, Feed, Harvest, Move, Sample, Sorting, Stocking }
import ./growth { Growth }
import ./lots {
  Amount, Lot, averages_at_most, fish_of, has_outlasted, is_same_estimate, is_same_fish,
  is_uncounted, only_with_estimate, reweigh_lots, total_fish, total_mg,
}
import ./portions { share_weight }
import ./shares
import ./stock { Stock }
import ./units { to_mg }

part sortings, counting, weighing, sorting_rules

// A pen that isn't in the map is empty.
pub data Farm { pens: Map<Int, Stock> = Map() }

// A move is `moved` if its number is an estimate, and otherwise `counted`. `emptied` says that a
// counted sorting left none of the group behind, and `gone` that the group is no longer in the pen.
pub type PostingKind = stocked | fed | died | moved | counted | emptied | harvested | gone
pub PostingKind is Row

// One group's part in an event.
pub data Posting is Row {
  kind: PostingKind,
  group_id: Int,
  pen_id: Int,
  to_pen_id: Int? = none,  // For a move.
  fish: Size = 0,
  mg: Size = 0,             // The weight of those fish, or of the feed.
  is_shared: Bool = false,  // The pen had other groups too, so this part is an estimate.
}

pub type Refusal = pen_is_empty(Int) | too_few_fish(Int) | too_many_groups(Int) | too_heavy(Int)

pub const max_groups_in_pen = 100

fn check_groups(pen_id: Int, stock: Stock) {
  if stock.lots.size > max_groups_in_pen { fail Refusal.too_many_groups(pen_id) }
}

// A pen's weight is kept in a Size, so this is the most that it can be.
const max_mg_in_pen = 1 << 56

// Call this before anything adds to a pen's weight, with what that would then be.
fn check_weight(pen_id: Int, mg: i128) {
  if mg > max_mg_in_pen { fail Refusal.too_heavy(pen_id) }
}

// What `fish` would weigh at the mean weight of `weighed`.
fn mg_at_mean(fish: Size, weighed: Amount) -> i128 { i128(fish) * weighed.mg / weighed.fish }

// A group's fish in all the pens.
spec fn Farm.total(self, group_id: Int) -> Int {
  @pens.values().sum(stock => fish_of(group_id, stock.lots))
}

spec fn Farm.lots_in(self, pen_id: Int) -> [Lot] {
  if @pens.get(pen_id) is some(stock) { stock.lots } else { [] }
}

spec fn Farm.fish_in(self, pen_id: Int) -> Int { total_fish(@lots_in(pen_id)) }

pub spec fn Farm.mg_in(self, pen_id: Int) -> Int { total_mg(@lots_in(pen_id)) }

pub spec fn fish_posted(kind: PostingKind, postings: [Posting]) -> Int {
  postings.sum(posting => if posting.kind == kind { posting.fish } else { 0 })
}

spec fn mg_posted(kind: PostingKind, postings: [Posting]) -> Int {
  postings.sum(posting => if posting.kind == kind { posting.mg } else { 0 })
}

// The groups' parts add up to just what the event says was counted or weighed.
spec fn posts_in_full(event: Event, postings: [Posting]) -> Bool {
  fish_posted(:stocked, postings) == (if event is :stocking(new) { new.fish } else { 0 })
    and fish_posted(:died, postings) == (if event is :deaths(dead) { dead.fish } else { 0 })
    and fish_posted(:harvested, postings) == (if event is :harvest(taken) { taken.fish } else { 0 })
    and mg_posted(:stocked, postings)
      == (if event is :stocking(new) { new.kg.units * 1000 } else { 0 })
    and mg_posted(:fed, postings) == (if event is :feed(feed) { feed.kg.units * 1000 } else { 0 })
    and mg_posted(:harvested, postings)
      == (if event is :harvest(taken) { taken.kg.units * 1000 } else { 0 })
}

// The number that a pen should have once the event has happened.
spec fn fish_after(before: Farm, event: Event, pen_id: Int) -> Int {
  fish = before.fish_in(pen_id)
  match event {
    :stocking(new) if new.pen_id == pen_id => fish + new.fish
    :deaths(dead) if dead.pen_id == pen_id => max(fish - dead.fish, 0)
    :harvest(out) if out.pen_id == pen_id => if out.empties_pen {
      0
    } else {
      max(fish - out.fish, 0)
    }
    :sorting(sorting) if sorting.is_counted() =>
      kept(before, sorting, pen_id) + sent_to(pen_id, sorting.moves)
    :sorting(sorting) =>
      kept(before, sorting, pen_id) + arrived(before, sorting, pen_id, sorting.moves.size)
    else => fish
  }
}

// Events have to be applied in order of time. A stocking's group gets its `entry_id`. After a
// refusal the estimates may be half changed.
pub fn Farm.apply(edit self, event: Event, at: Moment, entry_id: Int) -> List<Posting> {
  // Sorting never creates or loses a fish, and never moves one to another group. Only a count that
  // shows an estimate to be out changes a group's total.
  claim every group_id: Int {
    if succeeds and event is :sorting(sorting) and bears_out(old self, sorting) {
      @total(group_id) == (old self).total(group_id)
    }
  }

  // Fish that have outlasted an estimate keep their group, wherever a sorting leaves them.
  claim every group_id: Int {
    every pen_id: Int {
      if succeeds
          and event is :sorting(sorting)
          and ends_uncounted(old self, sorting, group_id, pen_id) {
        is_uncounted(group_id, @lots_in(pen_id))
      }
    }
  }

  // Only a stocking, a count or a sorting changes a pen's number, and by just that much.
  claim every pen_id: Int {
    if succeeds { @fish_in(pen_id) == fish_after(old self, event, pen_id) }
  }

  // What was counted or weighed stands, whatever the estimate was.
  claim if succeeds { posts_in_full(event, result) }

  // A sample sets its pen's mean weight, whatever the estimate was.
  claim if succeeds and event is :sample(Sample { pen_id, fish, kg }) {
    @mg_in(pen_id) == @fish_in(pen_id) * (kg.units * 1000) / fish
  }

  // A replay only saves the pens that its events name.
  claim every pen_id: Int {
    if not event.names(pen_id) { identical(@pens.get(pen_id), (old @pens).get(pen_id)) }
  }

  // A sorting is refused if it takes fish that aren't there, and otherwise only for a pen's groups
  // or its weight.
  claim if event is :sorting(sorting) {
    if has_the_fish(old self, sorting) {
      succeeds or fails :too_many_groups(_) or fails :too_heavy(_)
    } else {
      fails
    }
  }

  // If nothing was weighed, a pen gains no more than if each fish that it's sent were one of the
  // heaviest in its last pen.
  claim every pen_id: Int {
    if succeeds and event is :sorting(sorting) and is_plain(sorting) {
      @mg_in(pen_id) <= (old self).mg_in(pen_id) + added_mg(old self, sorting.moves, pen_id)
    }
  }

  before = event.pen_ids().map(pen_id => (pen_id, @stock_of(pen_id).lots))
  var postings = match event {
    :stocking(stocking) => [stock_pen(edit @pen(stocking.pen_id), stocking, at, entry_id)]
    :feed(feed) => feed_pen(edit @pen(feed.pen_id), feed, at)
    :deaths(deaths) => count_deaths(edit @pen(deaths.pen_id), deaths, at)
    :sample(sample) => weigh_pen(edit @pen(sample.pen_id), sample, at)
    :sorting(sorting) => @sort(sorting, at, entry_id)
    :harvest(harvest) => count_harvest(edit @pen(harvest.pen_id), harvest, at)
  }

  // Settling changes no pen's number.
  prove every pen_id: Int { @fish_in(pen_id) == fish_after(old self, event, pen_id) }

  // Only the event's own pens are settled.
  prove every i in 0..before.size { event.names(before[i].0) }
  for (pen_id, lots) in before {
    // So the others are still as they were.
    invariant every other: Int {
      event.names(other) or identical(@pens.get(other), (old @pens).get(other))
    }

    postings += @settle(pen_id, lots, event.brings_fish_to(pen_id))
    check_groups(pen_id, @pen(pen_id))
  }

  postings
}

// Works out the groups' parts again if the pen got fish. Returns a posting for each group that has
// left it since it held `lots_before`.
fn Farm.settle(edit self, pen_id: Int, lots_before: [Lot], got_fish: Bool) -> List<Posting> {
  claim every group_id: Int { @total(group_id) == (old self).total(group_id) }
  claim every posting in result { posting.kind is :gone }
  claim every other: Int {
    if other != pen_id { identical(@pens.get(other), (old @pens).get(other)) }
  }

  claim every group_id: Int {
    is_uncounted(group_id, @lots_in(pen_id)) == is_uncounted(group_id, (old self).lots_in(pen_id))
  }

  claim every other: Int { @fish_in(other) == (old self).fish_in(other) }
  claim every other: Int { @mg_in(other) <= (old self).mg_in(other) }
  claim every other: Int { got_fish or @mg_in(other) == (old self).mg_in(other) }

  edit stock = @pen(pen_id)
  seen = Set.of(lots_before.map(lot => lot.group_id) + stock.lots.map(lot => lot.group_id))
  if got_fish { stock.remix() }
  seen.keys()
    .filter(group_id => not stock.has_group(group_id))
    .map(group_id => Posting { kind: :gone, group_id, pen_id })
}

pub fn Farm.stock_of(self, pen_id: Int) -> Stock { @pens.get(pen_id) else Stock() }

// The groups that aren't fully harvested.
pub fn Farm.group_ids(self) -> List<Int> {
  Set.of(@pens.values().flat_map(stock => stock.lots.map(lot => lot.group_id))).keys()
}

fn Farm.pen(edit self, pen_id: Int) -> edit Stock { @pens.get_or_insert(pen_id, Stock()) }

fn stock_pen(edit stock: Stock, stocking: Stocking, at: Moment, group_id: Int) -> Posting {
  claim fails == (total_mg((old stock).lots) + stocking.kg.units * 1000 > max_mg_in_pen)
  claim if succeeds { posts_in_full(:stocking(stocking), [result]) }
  claim if succeeds {
    total_fish(stock.lots) == total_fish((old stock).lots) + stocking.fish
  }

  check_weight(stocking.pen_id, stock.mg() + to_mg(stocking.kg))

  // A stocking ends any fish that have outlasted the whole estimate.
  if stock.has_run_out() { stock.end_uncounted() }
  lot = Lot { group_id, fish: stocking.fish, mg: to_mg(stocking.kg) }
  stock.receive([lot], at, Growth.starting(at))
  Posting { kind: :stocked, group_id, pen_id: stocking.pen_id, fish: lot.fish, mg: lot.mg }
}

fn feed_pen(edit stock: Stock, feed: Feed, fed_at: Moment) -> List<Posting> {
  claim if succeeds { posts_in_full(:feed(feed), result) }
  claim total_fish(stock.lots) == total_fish((old stock).lots)

  if stock.is_empty() { fail Refusal.pen_is_empty(feed.pen_id) }
  check_weight(feed.pen_id, stock.mg() + growth.gain_from(to_mg(feed.kg)))
  eaten = stock.feed(to_mg(feed.kg), fed_at)
  parts = List.filled_by(eaten.size, at => Lot { ..stock.lots[at], fish: 0, mg: eaten[at] })
  to_postings(:fed, feed.pen_id, parts)
}

fn weigh_pen(edit stock: Stock, sample: Sample, at: Moment) -> List<Posting> {
  claim if succeeds { result.is_empty() }
  spec sampled_mg = total_fish((old stock).lots) * (sample.kg.units * 1000) / sample.fish
  claim fails == ((old stock).is_empty() or sampled_mg > max_mg_in_pen)
  claim if succeeds { total_mg(stock.lots) == sampled_mg }
  claim total_fish(stock.lots) == total_fish((old stock).lots)

  if stock.is_empty() { fail Refusal.pen_is_empty(sample.pen_id) }
  weighed = Amount { fish: sample.fish, mg: to_mg(sample.kg) }
  check_weight(sample.pen_id, mg_at_mean(stock.fish(), weighed))
  stock.sample(weighed, at)
  []
}

fn count_deaths(edit stock: Stock, deaths: Deaths, at: Moment) -> List<Posting> {
  // The count stands, whatever the estimate was.
  claim fails == (old stock).is_empty()
  claim if succeeds { posts_in_full(:deaths(deaths), result) }
  claim total_fish(stock.lots) == max(total_fish((old stock).lots) - deaths.fish, 0)

  if stock.is_empty() { fail Refusal.pen_is_empty(deaths.pen_id) }
  to_postings(:died, deaths.pen_id, stock.draw(deaths.fish, at))
}

fn count_harvest(edit stock: Stock, harvest: Harvest, harvested_at: Moment) -> List<Posting> {
  // The count stands, whatever the estimate was.
  claim fails == (old stock).is_empty()
  claim if succeeds { posts_in_full(:harvest(harvest), result) }
  claim total_fish(stock.lots)
    == if harvest.empties_pen { 0 } else { max(total_fish((old stock).lots) - harvest.fish, 0) }

  if stock.is_empty() { fail Refusal.pen_is_empty(harvest.pen_id) }
  before = copy stock.lots
  drawn = stock.draw(harvest.fish, harvested_at)
  if harvest.empties_pen { _ = stock.draw_all() }
  weighed = share_weight(Amount { fish: harvest.fish, mg: to_mg(harvest.kg) }, before, drawn)
  parts = List.filled_by(drawn.size, at => Lot { ..drawn[at], mg: weighed[at] })

  // The parts have the drawn fish, and the harvest's weight.
  prove total_fish(parts) == total_fish(drawn) and total_mg(parts) == weighed.sum()
  to_postings(:harvested, harvest.pen_id, parts)
}

fn to_postings(kind: PostingKind, pen_id: Int, parts: [Lot]) -> List<Posting> {
  claim every other: PostingKind {
    fish_posted(other, result) == (if other == kind { total_fish(parts) } else { 0 })
      and mg_posted(other, result) == (if other == kind { total_mg(parts) } else { 0 })
  }

  is_shared = parts.size > 1
  parts.map(part => Posting {
    kind,
    group_id: part.group_id,
    pen_id,
    fish: part.fish,
    mg: part.mg,
    is_shared,
  })
}
