// How a pen's groups share a count, a harvest's weight and feed.
import ./lots { Amount, Lot, averages_at_most, fish_of, is_uncounted, total_fish, total_mg }
import ./shares { Phase, Weight, is_share }

// Each lot's part of whatever is beyond its pen's estimate.
data Owners { are_uncounted: Bool, by_number: List<Weight>, by_weight: List<Weight> }

// If some groups are uncounted, it's all theirs. Otherwise every group has its part.
fn owners_beyond(lots: [Lot]) -> Owners {
  if lots.any(lot => lot.has_uncounted()) {
    Owners {
      are_uncounted: true,
      by_number: lots.map(lot => lot.uncounted_part()),
      // A group's remnants may have had more in all than one pen can hold.
      by_weight: lots.map(lot => lot.uncounted.sum(remnant => Weight(remnant.part.mg))),
    }
  } else {
    Owners {
      are_uncounted: false,
      by_number: lots.map(lot => lot.part().fish),
      by_weight: lots.map(lot => lot.part().mg),
    }
  }
}

// A lot gives its share of a count, to within one fish. If the count is over the estimate, it gives
// all that it has, and its share of the rest. Where there are uncounted groups, only they share
// that.
spec fn is_due(given: Int, fish: Int, lot: Lot, lots: [Lot]) -> Bool {
  extra = fish - total_fish(lots)
  if extra <= 0 {
    is_share(given, fish, lot.fish, total_fish(lots)) and given <= lot.fish
  } else if lots.any(other => other.has_uncounted()) {
    whole = lots.sum(other => other.uncounted_part())
    is_share(given - lot.fish, extra, lot.uncounted_part(), whole) and given >= lot.fish
  } else {
    is_share(given - lot.fish, extra, lot.part().fish, lots.sum(other => other.part().fish))
      and given >= lot.fish
  }
}

fn share_count(lots: [Lot], fish: Size, phase: Phase) -> List<Size> {
  claim result.size == lots.size and result.sum() == fish
  claim every at, lot in lots { is_due(result[at], fish, lot, lots) }

  beyond = fish - lots.sum(lot => lot.fish)
  if beyond <= 0 { return shares.split(fish, lots.map(lot => lot.fish), phase) }

  owners = owners_beyond(lots)
  extra = shares.split(beyond, owners.by_number, phase)
  List.filled_by(lots.size, at => lots[at].fish + extra[at])
}

// Takes out `fish`, from each group in proportion, and returns each group's part. A count may be
// more than the estimate. The parts still add up to it, and they weigh what the pen had left.
pub fn draw(edit lots: List<Lot>, fish: Size, edit phase: Phase) -> List<Lot> {
  require not lots.is_empty()
  claim result.size == (old lots).size and result.sum(lot => lot.fish) == fish
  claim total_fish(lots) == max(total_fish(old lots) - fish, 0)
  claim total_mg(lots) + total_mg(result) == total_mg(old lots)

  claim every at, lot in old lots {
    result[at].group_id == lot.group_id and is_due(result[at].fish, fish, lot, old lots)
  }

  claim every group_id: Int {
    if fish <= total_fish(old lots) {
      fish_of(group_id, lots) + fish_of(group_id, result) == fish_of(group_id, old lots)
    }
  }

  // Uncounted fish may be among those that are drawn, and among those that are left.
  claim every group_id: Int {
    is_uncounted(group_id, result) == is_uncounted(group_id, old lots)
      and is_uncounted(group_id, lots) == is_uncounted(group_id, old lots)
  }

  claim lots.size == (old lots).size
    and every at, lot in old lots { lots[at].group_id == lot.group_id }

  // If no group averages more than `each_mg`, nor do the fish that are drawn.
  claim every each_mg: Int {
    if fish <= total_fish(old lots) and averages_at_most(old lots, each_mg) {
      result.sum(lot => lot.mg) <= fish * each_mg and averages_at_most(lots, each_mg)
    }
  }

  counts = share_count(lots, fish, phase)
  phase = shares.next_phase(phase)
  var drawn = List<Lot>()
  for at, count in counts {
    invariant drawn.size == at and drawn.sum(lot => lot.fish) == counts[..at].sum()
    invariant every i, lot in drawn {
      lot.group_id == (old lots)[i].group_id
        and lot.has_uncounted() == (old lots)[i].has_uncounted()
    }

    invariant every each_mg: Int {
      if fish <= total_fish(old lots) and averages_at_most(old lots, each_mg) {
        drawn.sum(lot => lot.mg) <= counts[..at].sum() * each_mg and averages_at_most(lots, each_mg)
      }
    }

    drawn.push(lots[at].draw(count))
  }

  drawn
}

// Each group's part of a harvest's weight. `drawn` is what the harvest took out of `before`.
pub fn share_weight(harvest: Amount, before: [Lot], drawn: [Lot]) -> List<Size> {
  require drawn.size == before.size
  claim result.size == drawn.size and result.sum() == harvest.mg

  mg = harvest.mg
  beyond = harvest.fish - before.sum(lot => lot.fish)
  if beyond <= 0 { return shares.split(mg, drawn.map(lot => lot.mg)) }
  owners = owners_beyond(before)
  if not owners.are_uncounted { return shares.split(mg, owners.by_weight) }

  // Uncounted fish get the harvest's mean weight.
  beyond_mg = Size(i128(mg) * beyond / harvest.fish)
  extra = List.filled_by(drawn.size, at => Weight(drawn[at].fish - before[at].fish))
  uncounted = shares.split(beyond_mg, extra)
  estimated = shares.split(mg - beyond_mg, drawn.map(lot => lot.mg))
  List.filled_by(drawn.size, at => estimated[at] + uncounted[at])
}

// What each group eats. If the pen has no estimated weight, all of it is beyond the estimate.
pub fn share_feed(lots: [Lot], feed_mg: Size) -> List<Size> {
  if lots.sum(lot => lot.mg) == 0 { return shares.split(feed_mg, owners_beyond(lots).by_weight) }
  shares.split(feed_mg, lots.map(lot => lot.mg))
}
