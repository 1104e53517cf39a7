import random
import ./testing/times { day }

// At 1% a day, weight is up by 33.1% after 30 days.
expect room_today(1331, 10_000, 30) == 1000
expect days_until_over(1000, 1331, 10_000, 60) == some(31)
expect days_until_over(1000, 1331, 10_000, 30) is none
expect days_until_over(1000, 1000, 0, 365) is none
expect days_until_over(1001, 1000, 0, 365) == some(0)

test "the rate is assumed until the first feeding, and then follows the last two weeks" {
  var growth = Growth.starting(day(100))
  expect growth.fastest == 10_000
  for number in 100..103 { growth.add_feeding(day(number), 2200, 100_000) }
  expect growth.fastest == 20_000
  for number in 103..117 {
    for _ in 0..2 { growth.add_feeding(day(number), 275, 100_000) }
  }

  expect growth.fastest == 5000
}

test "feed that's recorded once a week gives the same rate as daily feed" {
  var growth = Growth.starting(day(100))
  for number in [106, 113, 120] {
    growth.add_feeding(day(number), 7 * 1650, 100_000)
    expect growth.fastest == 15_000
  }
}

test "a day without an estimate is left out, unless it was fed while there was one" {
  var growth = Growth.starting(day(100))
  growth.add_feeding(day(100), 2200, 100_000)

  // Day 101 has an estimate and no feed, so it counts as no growth.
  growth = growth.with_estimate(false, day(102)).with_estimate(true, day(150))
  fed_on = each(150, 151)
  growth.add_feeding(day(fed_on), 1100, 100_000)
  expect growth.fastest == (20_000 + 10_000) / 3

  growth = growth.with_estimate(false, day(fed_on)).with_estimate(true, day(fed_on))
  growth.add_feeding(day(fed_on + 1), 1100, 100_000)
  expect growth.fastest == (20_000 + 10_000 + 10_000) / 4
}

test "an absurd feeding gives the highest rate" {
  var growth = Growth.starting(day(0))
  for _ in 0..20 { growth.add_feeding(day(50), 1_000_000_000_000, 1) }
  expect growth.fastest == 100_000
}

// Each pen is saved after every entry, and these have up to 2^60 sides.
test "pens that are mixed every day keep one pace for each age, and another if it's not yet fed" (
  seed: u32,
) {
  var rng = random.new(seed), pens = List.filled_by(8, _ => Growth.starting(day(0)))
  for number in 0..60 {
    for at in 0..pens.size {
      pens[at].add_feeding(day(number), 100 * rng.below(40), 100_000)
      expect pens[at].paces.size <= window_days
      pens[at] = pens[at].joined(pens[rng.below(pens.size)]).joined(Growth.starting(day(number)))
      expect pens[at].paces.size <= 2 * window_days
    }
  }
}
