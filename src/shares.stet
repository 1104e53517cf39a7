// Divides a whole number, such as a count of fish, into whole shares.

const phases = 1_000_000

// Which shares get rounded up. Over phases that are spread evenly, each share averages its exact
// value.
pub type Phase = Int where 0 <= it < phases

// At this one, the first share is rounded to the nearest.
const middle_phase = phases / 2

// Steps by the golden ratio, which spreads any run of phases evenly.
pub fn next_phase(phase: Phase) -> Phase { (phase + 618_033) % phases }

// `part` is less than one away from what `weight` out of `whole` earns of `amount`. With no
// weights at all, any part will do.
pub spec fn is_share(part: Int, amount: Int, weight: Int, whole: Int) -> Bool {
  whole == 0 or (part * whole - amount * weight).abs() < whole
}

// The whole number that's nearest to a fraction.
pub spec fn nearest(top: Int, bottom: Int) -> Int {
  if bottom <= 0 { 0 } else { (top + bottom / 2).floor_div(bottom) }
}

// What a share goes by. It may not fit in a Size.
pub type Weight = i128 where it >= 0

// Divides `amount` in proportion to `weights`, or equally if they're all zero.
pub fn split(amount: Size, weights: [Weight], phase: Phase = middle_phase) -> List<Size> {
  require weights.size > 0
  claim result.size == weights.size and result.sum() == amount
  claim every i in 0..weights.size { is_share(result[i], amount, weights[i], weights.sum()) }
  claim if weights.sum() == 0 {
    every share in result { is_share(share, amount, 1, weights.size) }
  }

  // Rounding never takes a share past its own weight.
  claim if amount <= weights.sum() {
    every i in 0..weights.size { result[i] <= weights[i] }
  }

  claim if amount >= weights.sum() {
    every i in 0..weights.size { result[i] >= weights[i] }
  }

  claim if phase == middle_phase and weights.sum() > 0 {
    result[0] == nearest(amount * weights[0], weights.sum())
  }

  total = weights.sum()
  whole = if total == 0 { i128(weights.size) } else { total }
  head_start = whole * phase / phases
  var shares = List<Size>(), carry = head_start
  for at, weight in weights {
    invariant 0 <= carry < whole and shares.size == at
    invariant shares.sum() * whole + carry
      == amount * (if total == 0 { at } else { weights[..at].sum() }) + head_start
    invariant every i in 0..at {
      is_share(shares[i], amount, if total == 0 { 1 } else { weights[i] }, whole)
    }

    invariant if phase == middle_phase and total > 0 and at > 0 {
      shares[0] == nearest(amount * weights[0], whole)
    }

    due = i128(amount) * (if total == 0 { 1 } else { weight }) + carry
    shares.push(Size(due / whole))
    carry = due % whole
  }

  shares
}

expect split(100, [1, 1, 2]) == [25, 25, 50]
expect split(10, [1, 1, 1]) == [3, 4, 3]
expect split(7, [0, 5, 0]) == [0, 7, 0]
expect split(4, [0, 0]) == [2, 2]

test "single fish go to each side in proportion, and not always to the same one" {
  var phase: Phase = 0, to_smaller = 0
  for _ in 0..1000 {
    to_smaller += split(1, [3000, 7000], phase)[0]
    phase = next_phase(phase)
  }

  expect 298 <= to_smaller <= 302
}

// ## Dealing

// Deals out things of several kinds, `counts` of each, into hands of these `sizes`. Each hand gets
// its exact share of each kind, to within one.
pub fn deal(counts: [Size], sizes: [Size]) -> List<List<Size>> {
  require counts.sum() == sizes.sum(), counts.sum() > 0
  claim result.size == sizes.size
  claim every at, hand in result { hand.size == counts.size and hand.sum() == sizes[at] }
  claim every kind, count in counts { result.sum(hand => hand.get(kind) else 0) == count }

  // Every share is rounded down first, which leaves a few of each kind spare.
  whole = counts.sum()
  var hands = List<List<Size>>(), spare = copy counts
  for at, size in sizes {
    invariant hands.size == at and is_dealt(counts, hands, spare)

    hand = counts.map(count => Size(i128(count) * size / whole))
    spec had = spare
    for kind, count in hand {
      invariant spare.size == had.size and spare.sum() + hand[..kind].sum() == had.sum()
      invariant every i in 0..had.size {
        spare[i] == had[i] - if i < kind { hand[i] } else { 0 }
      }

      spare[kind] -= count
    }

    hands.push(hand)
  }

  // A hand that's short takes one each of the kinds with the most to spare. By the Gale-Ryser
  // theorem, that leaves enough different kinds for the later hands.
  for at, size in sizes {
    invariant hands.size == sizes.size and is_dealt(counts, hands, spare)
    invariant every i in 0..at { hands[i].sum() == sizes[i] }

    kinds = List
      .filled_by(counts.size, kind => kind)
      .sorted_by(kind => (-spare[kind], -(i128(counts[kind]) * size % whole)))
    short = size - hands[at].sum()
    for given, kind in kinds[..short] {
      invariant hands.size == sizes.size and is_dealt(counts, hands, spare)
      invariant every i in 0..at { hands[i].sum() == sizes[i] }
      invariant hands[at].sum() == size - short + given

      spare[kind] -= 1
      hands[at][kind] += 1
    }
  }

  prove hands.sum(hand => hand.sum()) == sizes.sum()
  prove spare.sum() == 0
  hands
}

// Each thing is in a hand, or else is spare.
spec fn is_dealt(counts: [Size], hands: [List<Size>], spare: [Size]) -> Bool {
  spare.size == counts.size
    and (every hand in hands { hand.size == counts.size })
    and hands.sum(hand => hand.sum()) + spare.sum() == counts.sum()
    and every kind, count in counts {
      hands.sum(hand => hand.get(kind) else 0) + spare[kind] == count
    }
}

expect deal([600, 0, 400], [250, 750]) == [[150, 0, 100], [450, 0, 300]]
expect deal([1, 9999], [1, 9999]) == [[0, 1], [1, 9998]]

test "the rounding of many small hands doesn't pile up in the last" {
  hands = deal([6000, 4000], List.filled(99, Size(1)) + [9901])
  expect hands[99] == [5940, 3961]  // Its exact shares are 5,940.6 and 3,960.4.
}

type Handful = Int where 0 <= it <= 30

test "any counts can be dealt into any hands, and each has the same mix to within one" (
  first: List<Handful>,
  cuts: List<Handful>,
) {
  counts = first.map(count => Size(count)) + [1]
  whole = counts.sum()
  sizes = split(whole, cuts.map(cut => Size(cut)) + [1])
  hands = deal(counts, sizes)
  expect hands.map(hand => Size(hand.sum())) == sizes
  for kind, count in counts {
    expect hands.sum(hand => hand[kind]) == count
    for at, hand in hands {
      expect (hand[kind] * whole - count * sizes[at]).abs() <= whole
    }
  }
}
