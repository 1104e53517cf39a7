// How fast fish grow, and how much room that will take.
import json { Json }

// The weight that fish put on from this much feed. It takes 1.1 kg of feed to grow 1 kg of trout.
pub fn gain_from(feed_mg: Size) -> Size { feed_mg * 10 / 11 }

const million = 1_000_000
const window_days = 14

// Growth in a day, in millionths of the fish's weight. No trout grows by more than a tenth.
pub type Rate = Int where 0 <= it <= max_rate
const max_rate = 100_000
const rate_until_fed = 10_000

pub type Days = Int where 0 <= it <= 365

// Days are numbered in UTC.
fn day_of(at: Moment) -> Int { at.seconds().floor_div(86_400) }

// What feed added to the weight, in millionths. More than this couldn't raise a rate any further.
pub type Gain = Int where 0 <= it <= max_gain
pub const max_gain = max_rate * window_days

type Totals = List<Gain> where 1 <= it.size <= window_days

// Nobody knows how fast fish grew while they had no estimate. So a day on which they were ever
// without one is `left_out`, unless they're `fed` that day while they have one.
type Today = unfed | fed | left_out

// How one side has been fed in its last 14 days, or since its stocking if that's later. `totals[n]`
// is its gain over today and the `n` days before, not counting earlier days that were left out.
data Pace { totals: Totals, today: Today = :unfed }

fn Pace.average(self) -> Rate { min(@totals[@totals.size - 1] / @totals.size, max_rate) }

// A day that was left out gives its place to the next.
fn Pace.next_day(self, has_estimate: Bool) -> Pace {
  Pace {
    totals: if @today is :left_out {
      @totals
    } else {
      [Gain(0)] + copy @totals.first_items(window_days - 1)
    },
    today: if has_estimate { :unfed } else { :left_out },
  }
}

fn Pace.fed(self, gain: Gain) -> Pace {
  Pace { totals: @totals.map(total => Gain(min(total + gain, max_gain))), today: :fed }
}

// From now on, the same days would count for both.
fn Pace.is_in_step_with(self, other: Pace) -> Bool {
  @totals.size == other.totals.size and @today == other.today
}

// Sides that are together get the same feedings from now on. So for those that are in step, only
// the highest total over each span can ever set the rate, and one pace stands for them all. That
// keeps the list short, however many sides there have been.
fn merged(paces: [Pace]) -> List<Pace> {
  var kept = List<Pace>()
  for pace in paces {
    if edit kept.first_where(other => other.is_in_step_with(pace)) is some(alike) {
      for span, total in pace.totals { alike.totals[span] = max(alike.totals[span], total) }
    } else {
      kept.push(pace)
    }
  }

  kept
}

// The recent growth of fish that are together. Each side that has joined them goes on from its own
// feedings. It's relative to their weight, so it still holds for any number of them that are moved.
pub type Growth {
  paces: List<Pace> = [],
  day: Int = 0,  // The day that is today for the paces.
  fed_on: Int? = none,
  // The highest of the sides' averages, each up to its own last feeding.
  pub readonly fastest: Rate = rate_until_fed,
  // The same without the feedings of `fed_on`. That day may be only partly fed.
  floor: Rate = 0,
  pub readonly has_estimate: Bool = true,
}

pub Growth is Json

pub fn Growth.new() -> Growth { Growth {} }

pub fn Growth.starting(at: Moment) -> Growth { Growth.starting_on(day_of(at)) }

fn Growth.starting_on(day: Int) -> Growth { Growth { paces: [Pace { totals: [0] }], day } }

// One side, from its stocking's day, the gain of each day that it was fed, and its `floor`.
pub fn Growth.from_gains(stocked_on: Int, gains: [(Int, Gain)], floor: Rate) -> Growth {
  var growth = Growth.starting_on(stocked_on)
  for (day, gain) in gains { growth.add_gain(day, gain) }
  Growth { ..growth, floor }
}

// It's the highest that any side has, so that a warning isn't late.
pub fn Growth.rate(self) -> Rate { max(@fastest, @floor) }

// Feedings have to be added in order of time.
pub fn Growth.add_feeding(edit self, at: Moment, feed_mg: Size, fish_mg: Size) {
  require fish_mg > 0

  @add_gain(day_of(at), Gain(min(i128(gain_from(feed_mg)) * million / fish_mg, max_gain)))
}

fn Growth.add_gain(edit self, day: Int, gain: Gain) {
  @pass_to(day)
  if @fed_on != some(day) { @floor = @fastest }
  @fed_on = day
  @paces = merged(@paces.map(pace => pace.fed(gain)))
  @fastest = 0
  for pace in @paces { @fastest = max(@fastest, pace.average()) }
}

fn Growth.pass_to(edit self, day: Int) {
  for _ in 0..min(day.saturating_sub(@day), window_days) {
    @paces = @paces.map(pace => pace.next_day(@has_estimate))
  }

  @day = day
}

// The same fish, which from `at` on have an estimate, or have none.
pub fn Growth.with_estimate(take self, has_estimate: Bool, at: Moment) -> Growth {
  @pass_to(day_of(at))
  @has_estimate = has_estimate
  for edit pace in @paces {
    if not has_estimate and pace.today is :unfed { pace.today = :left_out }
  }

  self
}

// The same fish, which have had no estimate since the end of their latest day.
pub fn Growth.run_out_overnight(take self) -> Growth { Growth { ..self, has_estimate: false } }

// The growth of these fish and the `other` ones, once they're together. Fish that have no estimate
// give no rate to fish that have one.
pub fn Growth.joined(take self, take other: Growth) -> Growth {
  if @has_estimate != other.has_estimate {
    return if @has_estimate { self } else { other }
  }

  day = max(@day, other.day)
  @pass_to(day)
  other.pass_to(day)
  fed_on = [@fed_on, other.fed_on].filter_map(last => last).max()
  Growth {
    paces: merged(@paces + other.paces),
    day,
    fed_on,
    fastest: max(@fastest, other.fastest),
    floor: max(@rate_without(fed_on), other.rate_without(fed_on)),
    has_estimate: @has_estimate,
  }
}

// Their rate without the feedings of `day`, which is no earlier than their last.
fn Growth.rate_without(self, day: Int?) -> Rate {
  if day == @fed_on { @floor } else { @rate() }
}

// The most that fish may weigh today, and still be within `limit_mg` after `days`. A trout gains
// the same length each day, and its weight goes by the cube of that.
pub fn room_today(limit_mg: Size, rate: Rate, days: Days) -> Size {
  claim result <= limit_mg
  claim if days == 0 { result == limit_mg }

  start = i128(3 * million)
  length = start + rate * days
  Size(start * start * start * limit_mg / (length * length * length))
}

// In how many days fish of this weight will be over the limit, if that's within `horizon`.
pub fn days_until_over(mg: Size, limit_mg: Size, rate: Rate, horizon: Days) -> Days? {
  // A pen that's already over its limit always gets a warning.
  claim if mg > limit_mg { result == some(0) }

  for days in 0..=horizon {
    if mg > room_today(limit_mg, rate, days) { return days }
  }

  none
}
