// The estimate of what one pen holds.
import json { Json }
import ./growth { Gain, Growth, Rate, max_gain }
import ./lots {
  Amount, Lot, add_lot, averages_at_most, fish_of, has_outlasted, is_same_estimate, is_same_fish,
  is_uncounted, reweigh_lots, total_fish, total_mg,
}
import ./portions
import ./shares { Phase, Weight, is_share }

part saved_pens

pub type Stock {
  // There's one for each group, and none in an empty pen. A lot whose estimate is used up stays,
  // with no fish, until the pen is emptied or gets more. Getting more doesn't end uncounted fish.
  pub readonly lots: List<Lot> = [],
  pub readonly growth: Growth = Growth(),
  // That of the uncounted fish is kept apart, for when they're counted.
  pub readonly uncounted_growth: Growth? = none,
  // Moves on at each count, so that a death a day isn't always charged to the same group.
  phase: Phase = 0,
}

pub fn Stock.new() -> Stock { Stock {} }

pub fn Stock.is_empty(self) -> Bool { @lots.is_empty() }
pub fn Stock.fish(self) -> Size { @lots.sum(lot => lot.fish) }
pub fn Stock.mg(self) -> Size { @lots.sum(lot => lot.mg) }

pub fn Stock.amount(self) -> Amount { Amount { fish: @fish(), mg: @mg() } }

pub fn Stock.mean_mg(self) -> Size? {
  if @fish() == 0 { none } else { @mg() / @fish() }
}

pub fn Stock.rate(self) -> Rate {
  if @has_run_out() and @uncounted_growth is some(uncounted) {
    max(@growth.rate(), uncounted.rate())
  } else {
    @growth.rate()
  }
}

// The growth of the fish that a count of this many finds. Beyond the estimate, they may be any of
// the pen's fish.
pub fn Stock.growth_of_count(self, fish: Size, at: Moment) -> Growth {
  var found = @growth.with_estimate(true, at)
  if fish > @fish() and @uncounted_growth is some(uncounted) {
    found = found.joined(uncounted.with_estimate(true, at))
  }

  found
}

// Call this after anything that may have used up the estimate.
pub fn Stock.note_run_out(edit self, at: Moment) {
  if @has_run_out() { @growth = @growth.with_estimate(false, at) }
}

fn Stock.add_uncounted_growth(edit self, growth: Growth) {
  @uncounted_growth = if @uncounted_growth is some(own) { own.joined(growth) } else { growth }
}

// Counts have used up the estimate, but the pen hasn't been emptied.
pub fn Stock.has_run_out(self) -> Bool { not @is_empty() and @fish() == 0 }

pub fn Stock.has_uncounted_fish(self) -> Bool {
  @has_run_out() or @lots.any(lot => lot.has_uncounted())
}

// If the estimate has run out, the pen's groups become uncounted, so that a sorting keeps them.
pub fn Stock.mark_uncounted(edit self, at: Moment, entry_id: Int, pen_id: Int) {
  claim every group_id: Int {
    is_uncounted(group_id, @lots) == has_outlasted(group_id, old @lots)
  }

  claim is_same_estimate(@lots, old @lots)

  if not @has_run_out() { return }
  @lots = @lots.map(lot => lot.as_uncounted(entry_id, pen_id))
  @note_run_out(at)
  @add_uncounted_growth(@growth)
}

pub fn Stock.end_uncounted(edit self) {
  @lots = @lots.map(lot => lot.without_uncounted())
  @uncounted_growth = none
}

// The mean weight of the heaviest group, rounded up. Fish that are drawn never average more.
pub fn Stock.heaviest_mg(self) -> Size {
  claim result >= 1
  claim averages_at_most(@lots, result)

  var heaviest = Size(1)
  for lot in @lots {
    if lot.fish > 0 { heaviest = max(heaviest, lot.mg.ceil_div(lot.fish)) }
  }

  heaviest
}

pub fn Stock.group_ids(self) -> Set<Int> { Set.of(@lots.map(lot => lot.group_id)) }

pub fn Stock.has_group(self, group_id: Int) -> Bool { @lots.any(lot => lot.group_id == group_id) }

// `uncounted_growth` is for any of the lots' fish that are uncounted.
pub fn Stock.receive(
  edit self,
  lots: [Lot],
  at: Moment,
  growth: Growth,
  uncounted_growth: Growth? = none,
) {
  claim every group_id: Int {
    fish_of(group_id, @lots) == fish_of(group_id, old @lots) + fish_of(group_id, lots)
  }

  claim every group_id: Int {
    is_uncounted(group_id, @lots)
      == (is_uncounted(group_id, old @lots) or is_uncounted(group_id, lots))
  }

  claim total_fish(@lots) == total_fish(old @lots) + total_fish(lots)
  claim total_mg(@lots) == total_mg(old @lots) + total_mg(lots)

  arriving = growth.with_estimate(lots.any(lot => lot.fish > 0), at)
  if @is_empty() {
    @growth = arriving
    @uncounted_growth = none
  } else {
    @growth = @growth.joined(arriving)
  }

  if lots.any(lot => lot.has_uncounted()) and uncounted_growth is some(more) {
    @add_uncounted_growth(more)
  }

  for lot in lots { add_lot(edit @lots, lot) }
}

// Takes out `fish`, which may be more than the estimate, and returns each group's part.
pub fn Stock.draw(edit self, fish: Size) -> List<Lot> {
  portions.draw(edit @lots, fish, edit @phase)
}

// Shares the feed among the groups by weight, and grows them. Returns what each one ate.
pub fn Stock.feed(edit self, feed_mg: Size, fed_at: Moment) -> List<Size> {
  require not @is_empty()
  claim result.size == @lots.size and result.sum() == feed_mg
  claim every at, lot in old @lots { is_share(result[at], feed_mg, lot.mg, total_mg(old @lots)) }
  claim total_fish(@lots) == total_fish(old @lots)

  eaten = portions.share_feed(@lots, feed_mg)
  if @mg() == 0 { return eaten }

  @growth.add_feeding(fed_at, feed_mg, @mg())
  for at, mg in eaten {
    if @lots[at].fish > 0 { @lots[at].mg += growth.gain_from(mg) }
  }

  eaten
}

// Makes the mean weight that of a sample.
pub fn Stock.reweigh(edit self, sample_fish: Size, sample_mg: Size) {
  require not @is_empty(), sample_fish > 0
  claim total_fish(@lots) == total_fish(old @lots)
  claim total_mg(@lots) == total_fish(@lots) * sample_mg / sample_fish
  claim is_same_fish(@lots, old @lots)

  reweigh_lots(edit @lots, sample_fish, sample_mg)
}

// Once fish have come in, each group's part is what it now has, and groups with none are forgotten,
// unless they're uncounted. If there's still no estimate, the old parts are all there is to go by.
pub fn Stock.remix(edit self) {
  claim every group_id: Int { fish_of(group_id, @lots) == fish_of(group_id, old @lots) }
  claim total_fish(@lots) == total_fish(old @lots)
  claim total_mg(@lots) <= total_mg(old @lots)
  claim every group_id: Int {
    is_uncounted(group_id, @lots) == is_uncounted(group_id, old @lots)
  }

  if @fish() == 0 { return }
  @lots = @lots
    .filter(lot => lot.fish > 0 or lot.has_uncounted())
    .map(lot => Lot { ..lot, undrawn: none })
}

pub fn Stock.draw_all(edit self) -> List<Lot> { replace(edit @lots, []) }
