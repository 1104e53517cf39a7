// Applies events to the estimates, and says what each did to each group.
import sql { Row }
import ./event { Deaths, Event, Feed, Harvest, Sample, Stocking }
import ./shares
import ./stock { Lot, Stock }
import ./units { to_mg }

// A pen that isn't in the map is empty.
pub data Farm { pens: Map<Int, Stock> = Map() }

// `gone` says that the group is no longer in the pen.
pub type PostingKind = stocked | fed | died | harvested | gone
pub PostingKind is Row

// One group's part in an event.
pub data Posting is Row {
  kind: PostingKind,
  group_id: Int,
  pen_id: Int,
  fish: Size = 0,
  mg: Size = 0,             // The weight of those fish, or of the feed.
  is_shared: Bool = false,  // The pen had other groups too, so this part is an estimate.
}

pub type Refusal = pen_is_empty(Int) | too_many_groups(Int)

const max_groups_in_pen = 100

// A stocking's group gets `new_group_id`. After a refusal the estimates may be half changed.
pub fn Farm.apply(edit self, event: Event, new_group_id: Int) -> List<Posting> {
  before = event.pen_ids().map(pen_id => (pen_id, @stock_of(pen_id).lots))
  var postings = match event {
    :stocking(stocking) => [stock_pen(edit @pen(stocking.pen_id), stocking, new_group_id)]
    :feed(feed) => feed_pen(edit @pen(feed.pen_id), feed)
    :deaths(deaths) => count_deaths(edit @pen(deaths.pen_id), deaths)
    :sample(sample) => weigh_pen(edit @pen(sample.pen_id), sample)
    :harvest(harvest) => count_harvest(edit @pen(harvest.pen_id), harvest)
  }

  for (pen_id, lots) in before {
    edit stock = @pen(pen_id)
    stock.drop_spent_lots()
    if stock.lots.size > max_groups_in_pen { fail Refusal.too_many_groups(pen_id) }
    for lot in lots.filter(lot => not stock.has_group(lot.group_id)) {
      postings.push(Posting { kind: :gone, group_id: lot.group_id, pen_id })
    }
  }

  postings
}

pub fn Farm.stock_of(self, pen_id: Int) -> Stock { @pens.get(pen_id) else Stock() }

fn Farm.pen(edit self, pen_id: Int) -> edit Stock { @pens.get_or_insert(pen_id, Stock()) }

fn stock_pen(edit stock: Stock, stocking: Stocking, group_id: Int) -> Posting {
  claim result.fish == stocking.fish

  lot = Lot { group_id, fish: stocking.fish, mg: to_mg(stocking.kg) }
  stock.add(lot)
  Posting { kind: :stocked, group_id, pen_id: stocking.pen_id, fish: lot.fish, mg: lot.mg }
}

fn feed_pen(edit stock: Stock, feed: Feed) -> List<Posting> {
  if stock.is_empty() { fail Refusal.pen_is_empty(feed.pen_id) }
  eaten = stock.feed(to_mg(feed.kg))
  parts = List.filled_by(eaten.size, at => Lot { ..stock.lots[at], fish: 0, mg: eaten[at] })
  to_postings(:fed, feed.pen_id, parts)
}

fn weigh_pen(edit stock: Stock, sample: Sample) -> List<Posting> {
  if stock.is_empty() { fail Refusal.pen_is_empty(sample.pen_id) }
  stock.reweigh(sample.fish, to_mg(sample.kg))
  []
}

fn count_deaths(edit stock: Stock, deaths: Deaths) -> List<Posting> {
  // The count stands, whatever the estimate was.
  claim fails == (old stock).is_empty()
  claim if succeeds { result.sum(posting => posting.fish) == deaths.fish }

  if stock.is_empty() { fail Refusal.pen_is_empty(deaths.pen_id) }
  to_postings(:died, deaths.pen_id, stock.draw(deaths.fish))
}

fn count_harvest(edit stock: Stock, harvest: Harvest) -> List<Posting> {
  // The count stands, whatever the estimate was.
  claim fails == (old stock).is_empty()
  claim if succeeds { result.sum(posting => posting.fish) == harvest.fish }

  if stock.is_empty() { fail Refusal.pen_is_empty(harvest.pen_id) }
  drawn = stock.draw(harvest.fish)
  if harvest.empties_pen { stock.clear() }
  weighed = shares.split(to_mg(harvest.kg), drawn.map(lot => lot.mg))
  to_postings(:harvested, harvest.pen_id, List.filled_by(drawn.size, at => Lot {
    ..drawn[at],
    mg: weighed[at],
  }))
}

fn to_postings(kind: PostingKind, pen_id: Int, parts: [Lot]) -> List<Posting> {
  is_shared = parts.size > 1
  parts.map(part => Posting {
    kind,
    group_id: part.group_id,
    pen_id,
    fish: part.fish,
    mg: part.mg,
    is_shared,
  })
}
