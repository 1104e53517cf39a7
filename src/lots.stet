// The fish of one group that are together, in a pen or in a move.
import ./shares { Weight }

pub data Amount { fish: Size, mg: Size }

// Fish that outlasted the estimate of the pen `pen_id`, as the sorting `entry_id` found them.
// Nobody knows how many they are, so counts go by the `part` that their group had in that pen. They
// can be sent to several pens at once, and the ids show that they're the same fish if they meet
// again.
pub data Remnant { entry_id: Int, pen_id: Int, part: Amount }

// The fish of one group that are together, and their total weight. `undrawn` is what it had before
// any were taken out, since the pen last got fish. It's none until then.
pub data Lot {
  group_id: Int,
  fish: Size,
  mg: Size,
  undrawn: Amount? = none,
  // These add nothing to the number or the weight, and each is listed once. It isn't a Set, since
  // `reads_back` can't be proved of one in a type that has a version.
  uncounted: List<Remnant> = [],
}

// Fish leave a pen in proportion, so this is still the group's part when the estimate has run out.
pub fn Lot.part(self) -> Amount { @undrawn else Amount { fish: @fish, mg: @mg } }

pub fn has_estimate(lots: [Lot]) -> Bool { lots.any(lot => lot.fish > 0) }

pub fn Lot.has_uncounted(self) -> Bool { not @uncounted.is_empty() }

pub fn Lot.is_all_uncounted(self) -> Bool { @fish == 0 and @has_uncounted() }

pub fn Lot.without_uncounted(self) -> Lot { Lot { ..self, uncounted: [] } }

pub fn Lot.uncounted_part(self) -> Size { @uncounted.sum(remnant => remnant.part.fish) }

pub fn Lot.as_uncounted(self, entry_id: Int, pen_id: Int) -> Lot {
  // A group that was only ever uncounted here has no new part.
  if @has_uncounted() and @part().fish == 0 { return self }
  remnant = Remnant { entry_id, pen_id, part: @part() }
  Lot { ..self, undrawn: none, uncounted: @uncounted_with([remnant]) }
}

fn Lot.uncounted_with(self, more: [Remnant]) -> List<Remnant> {
  claim result.is_empty() == (@uncounted.is_empty() and more.is_empty())

  Set.of(@uncounted + more).keys()
}

// Uncounted fish stay behind when part of their pen is moved, and none come through a count.
pub fn only_with_estimate(lots: [Lot]) -> List<Lot> {
  claim every group_id: Int { fish_of(group_id, result) == fish_of(group_id, lots) }
  claim total_fish(result) == total_fish(lots) and total_mg(result) <= total_mg(lots)
  claim every lot in result { not lot.has_uncounted() }

  lots.filter(lot => not lot.is_all_uncounted()).map(lot => lot.without_uncounted())
}

pub fn add_lot(edit lots: List<Lot>, new: Lot) {
  claim every group_id: Int {
    fish_of(group_id, lots) == fish_of(group_id, old lots) + fish_of(group_id, [new])
  }

  claim every group_id: Int {
    is_uncounted(group_id, lots)
      == (is_uncounted(group_id, old lots) or is_uncounted(group_id, [new]))
  }

  claim total_fish(lots) == total_fish(old lots) + new.fish
  claim total_mg(lots) == total_mg(old lots) + new.mg

  if lots.find_where(lot => lot.group_id == new.group_id) is some(at) {
    edit lot = lots[at]
    lot.fish += new.fish
    lot.mg += new.mg
    lot.undrawn = new.undrawn
    if new.has_uncounted() { lot.uncounted = lot.uncounted_with(new.uncounted) }
  } else {
    lots.push(new)
  }
}

pub fn Lot.draw(edit self, fish: Size) -> Lot {
  claim result.fish == fish and result.group_id == @group_id and @group_id == old @group_id
  claim @fish == max(old @fish - fish, 0) and @mg + result.mg == old @mg
  claim every each_mg: Int {
    if fish <= old @fish and (old self).averages_at_most(each_mg) {
      result.mg <= fish * each_mg and @averages_at_most(each_mg)
    }
  }

  mg = if @fish == 0 { 0 } else { Size(i128(@mg) * min(fish, @fish) / @fish) }
  @undrawn = @part()
  @fish = max(@fish - fish, 0)
  @mg -= mg
  Lot { ..self, fish, mg }
}

// Makes the mean weight that of a sample. The groups keep their sizes relative to each other.
pub fn reweigh_lots(edit lots: List<Lot>, sample_fish: Size, sample_mg: Size) {
  require not lots.is_empty(), sample_fish > 0
  claim total_fish(lots) == total_fish(old lots)
  claim total_mg(lots) == total_fish(lots) * sample_mg / sample_fish
  claim is_same_fish(lots, old lots)

  total = Size(i128(lots.sum(lot => lot.fish)) * sample_mg / sample_fish)
  weights: List<Weight> = if lots.any(lot => lot.mg > 0) {
    lots.map(lot => lot.mg)
  } else {
    lots.map(lot => lot.fish)
  }

  for at, mg in shares.split(total, weights) { lots[at].mg = mg }
}

// ## Terms for claims

pub spec fn fish_of(group_id: Int, lots: [Lot]) -> Int {
  lots.sum(lot => if lot.group_id == group_id { lot.fish } else { 0 })
}

pub spec fn total_fish(lots: [Lot]) -> Int { lots.sum(lot => lot.fish) }
pub spec fn total_mg(lots: [Lot]) -> Int { lots.sum(lot => lot.mg) }

pub spec fn is_uncounted(group_id: Int, lots: [Lot]) -> Bool {
  lots.any(lot => lot.group_id == group_id and lot.has_uncounted())
}

pub spec fn has_outlasted(group_id: Int, lots: [Lot]) -> Bool {
  lots.any(lot => lot.group_id == group_id and (lot.has_uncounted() or total_fish(lots) == 0))
}

pub spec fn averages_at_most(lots: [Lot], each_mg: Int) -> Bool {
  every lot in lots { lot.averages_at_most(each_mg) }
}

spec fn Lot.averages_at_most(self, each_mg: Int) -> Bool { @fish == 0 or @mg <= @fish * each_mg }

pub spec fn is_same_estimate(lots: [Lot], others: [Lot]) -> Bool {
  lots.size == others.size and every at, lot in lots {
    lot.group_id == others[at].group_id and lot.fish == others[at].fish and lot.mg == others[at].mg
  }
}

// They may differ in weight.
pub spec fn is_same_fish(lots: [Lot], others: [Lot]) -> Bool {
  total_fish(lots) == total_fish(others) and every group_id: Int {
    fish_of(group_id, lots) == fish_of(group_id, others)
      and is_uncounted(group_id, lots) == is_uncounted(group_id, others)
  }
}
