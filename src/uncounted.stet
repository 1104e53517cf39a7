// Fish that have no estimate. Once counts have used up a pen's estimate, it has *run out*, but its
// lots stay, since there may still be fish. The next sorting that names the pen makes those fish
// *uncounted*: each lot gets a remnant, which keeps its group among fish that have an estimate.
part of stock

pub fn Stock.has_run_out(self) -> Bool { not @is_empty() and not has_estimate(@lots) }

pub fn Stock.has_uncounted_fish(self) -> Bool {
  @has_run_out() or @lots.any(lot => lot.has_uncounted())
}

// If the estimate has run out, the pen's groups become uncounted, so that a sorting keeps them.
pub fn Stock.mark_uncounted(edit self, at: Moment, entry_id: Int, pen_id: Int) {
  claim every group_id: Int {
    is_uncounted(group_id, @lots) == has_outlasted(group_id, old @lots)
  }

  claim is_same_estimate(@lots, old @lots)

  if not @has_run_out() { return }
  @lots = @lots.map(lot => lot.as_uncounted(entry_id, pen_id))
  follow_estimate(edit @growth, @lots, at)
  @add_uncounted_growth(@growth)
}

pub fn Stock.end_uncounted(edit self) {
  @lots = @lots.map(lot => lot.without_uncounted())
  @uncounted_growth = none
}

// ## Their growth

// Tells the growth if its lots have no estimate at that time, so that it leaves the day out. Feed
// and samples can't use up an estimate, but a pen that was saved as version 1 learns it from them.
fn follow_estimate(edit growth: Growth, lots: [Lot], at: Moment) {
  if not has_estimate(lots) { growth = growth.with_estimate(false, at) }
}

fn Stock.add_uncounted_growth(edit self, growth: Growth) {
  @uncounted_growth = if @uncounted_growth is some(own) { own.joined(growth) } else { growth }
}

// The uncounted fish's rate only shows while the pen has no estimate.
pub fn Stock.rate(self) -> Rate {
  if @has_run_out() and @uncounted_growth is some(uncounted) {
    max(@growth.rate(), uncounted.rate())
  } else {
    @growth.rate()
  }
}

// The growth of the fish that a count of this many finds. Beyond the estimate, they may be any of
// the pen's fish.
pub fn Stock.growth_of_count(self, fish: Size, at: Moment) -> Growth {
  var found = @growth.with_estimate(true, at)
  if fish > @fish() and @uncounted_growth is some(uncounted) {
    found = found.joined(uncounted.with_estimate(true, at))
  }

  found
}
