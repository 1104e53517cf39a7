// The estimate of what one pen holds.
import json { Json }
import ./growth { Gain, Growth, Rate, max_gain }
import ./lots {
  Amount, Lot, add_lot, averages_at_most, fish_of, has_estimate, has_outlasted, is_same_estimate,
  is_same_fish, is_uncounted, reweigh_lots, total_fish, total_mg,
}
import ./portions
import ./shares { Phase, Weight, is_share }

part uncounted, saved_pens

pub type Stock {
  // There's one for each group, and none in an empty pen. A lot whose estimate is used up stays,
  // with no fish, until the pen is emptied or gets more. Getting more doesn't end uncounted fish.
  pub readonly lots: List<Lot> = [],
  pub readonly growth: Growth = Growth(),
  // That of the uncounted fish is kept apart, for when they're counted.
  pub readonly uncounted_growth: Growth? = none,
  // Moves on at each count, so that a death a day isn't always charged to the same group.
  phase: Phase = 0,
}
  claim every method {
    if (old self).is_consistent() { @is_consistent() }
  }

// The growth knows whether the estimate has run out. This is claimed of each method, and not of
// every value, since `reads_back` can't be proved of a type that has such a claim.
spec fn Stock.is_consistent(self) -> Bool {
  @lots.is_empty() or @growth.has_estimate == has_estimate(@lots)
}

pub fn Stock.new() -> Stock { Stock {} }

pub fn Stock.is_empty(self) -> Bool { @lots.is_empty() }
pub fn Stock.fish(self) -> Size { @lots.sum(lot => lot.fish) }
pub fn Stock.mg(self) -> Size { @lots.sum(lot => lot.mg) }

pub fn Stock.amount(self) -> Amount { Amount { fish: @fish(), mg: @mg() } }

pub fn Stock.mean_mg(self) -> Size? {
  if @fish() == 0 { none } else { @mg() / @fish() }
}

// The mean weight of the heaviest group, rounded up. Fish that are drawn never average more.
pub fn Stock.heaviest_mg(self) -> Size {
  claim result >= 1
  claim averages_at_most(@lots, result)

  var heaviest = Size(1)
  for lot in @lots {
    if lot.fish > 0 { heaviest = max(heaviest, lot.mg.ceil_div(lot.fish)) }
  }

  heaviest
}

pub fn Stock.group_ids(self) -> Set<Int> { Set.of(@lots.map(lot => lot.group_id)) }

pub fn Stock.has_group(self, group_id: Int) -> Bool { @lots.any(lot => lot.group_id == group_id) }

// `uncounted_growth` is for any of the lots' fish that are uncounted.
pub fn Stock.receive(
  edit self,
  lots: [Lot],
  at: Moment,
  growth: Growth,
  uncounted_growth: Growth? = none,
) {
  claim every group_id: Int {
    fish_of(group_id, @lots) == fish_of(group_id, old @lots) + fish_of(group_id, lots)
  }

  claim every group_id: Int {
    is_uncounted(group_id, @lots)
      == (is_uncounted(group_id, old @lots) or is_uncounted(group_id, lots))
  }

  claim total_fish(@lots) == total_fish(old @lots) + total_fish(lots)
  claim total_mg(@lots) == total_mg(old @lots) + total_mg(lots)

  if lots.any(lot => lot.has_uncounted()) and uncounted_growth is some(more) {
    @add_uncounted_growth(more)
  }

  arriving = growth.with_estimate(has_estimate(lots), at)
  @growth = if @is_empty() { arriving } else { @growth.joined(arriving) }
  for lot in lots { add_lot(edit @lots, lot) }
}

// Takes out `fish`, which may be more than the estimate, and returns each group's part.
pub fn Stock.draw(edit self, fish: Size, at: Moment) -> List<Lot> {
  drawn = portions.draw(edit @lots, fish, edit @phase)
  follow_estimate(edit @growth, @lots, at)
  drawn
}

// The same, where some of the estimate is left, so that the time doesn't matter.
pub fn Stock.thin(edit self, fish: Size) -> List<Lot> {
  require fish < @fish()

  portions.draw(edit @lots, fish, edit @phase)
}

// Shares the feed among the groups by weight, and grows them. Returns what each one ate.
pub fn Stock.feed(edit self, feed_mg: Size, fed_at: Moment) -> List<Size> {
  require not @is_empty()
  claim result.size == @lots.size and result.sum() == feed_mg
  claim every at, lot in old @lots { is_share(result[at], feed_mg, lot.mg, total_mg(old @lots)) }
  claim total_fish(@lots) == total_fish(old @lots)

  follow_estimate(edit @growth, @lots, fed_at)
  eaten = portions.share_feed(@lots, feed_mg)
  if @mg() == 0 { return eaten }

  @growth.add_feeding(fed_at, feed_mg, @mg())
  for at, mg in eaten {
    if @lots[at].fish > 0 { @lots[at].mg += growth.gain_from(mg) }
  }

  eaten
}

pub fn Stock.sample(edit self, weighed: Amount, at: Moment) {
  follow_estimate(edit @growth, @lots, at)
  @reweigh(weighed.fish, weighed.mg)
}

// Makes the mean weight that of a sample.
pub fn Stock.reweigh(edit self, sample_fish: Size, sample_mg: Size) {
  require not @is_empty(), sample_fish > 0
  claim total_fish(@lots) == total_fish(old @lots)
  claim total_mg(@lots) == total_fish(@lots) * sample_mg / sample_fish
  claim is_same_fish(@lots, old @lots)

  reweigh_lots(edit @lots, sample_fish, sample_mg)
}

// Once fish have come in, each group's part is what it now has, and groups with none are forgotten,
// unless they're uncounted. If there's still no estimate, the old parts are all there is to go by.
pub fn Stock.remix(edit self) {
  claim every group_id: Int { fish_of(group_id, @lots) == fish_of(group_id, old @lots) }
  claim total_fish(@lots) == total_fish(old @lots)
  claim total_mg(@lots) <= total_mg(old @lots)
  claim every group_id: Int {
    is_uncounted(group_id, @lots) == is_uncounted(group_id, old @lots)
  }

  if @fish() == 0 { return }
  @lots = @lots
    .filter(lot => lot.fish > 0 or lot.has_uncounted())
    .map(lot => Lot { ..lot, undrawn: none })
}

// Empties the pen. Its rates go with its fish.
pub fn Stock.draw_all(edit self) -> List<Lot> {
  @growth = Growth()
  @uncounted_growth = none
  replace(edit @lots, [])
}
